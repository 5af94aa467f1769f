import ./camels { Camel }

// Ann is an inland broker who sells to Bo.
fn open_day_for_two() -> (PlayerId, PlayerId) {
  (ann, bo) = (join("burco", "ann"), join("burco", "bo"))
  for id in [ann, bo] { send(id, :ready) }
  for id in [ann, bo] { _ = collect(id) }
  (ann, bo)
}

fn send(id: PlayerId, move: Move) { play("burco", id, move) }

// Time passes, and the clock's task doesn't run.
fn wait(time: Duration) { _ = tasks.sleep(time) }

fn collect(id: PlayerId) -> Outbox {
  shared_state.change(Shared, (hall, _) => hall.take_outbox(id))
}

test "an offer at the closing call is too late, even if the call hasn't been made yet"
    with Shared = new(3m) {
  (ann, bo) = open_day_for_two()
  for camel in [Camel.dhudi, :cawlo] { send(ann, :offer(:sell, camel, "bo", 50)) }
  wait(3m - 1ms)
  send(bo, :offer(:buy, :dhudi, "ann", 50))
  expect collect(bo).text.contains("Handshake")
  wait(1ms)
  expect send(bo, :offer(:buy, :cawlo, "ann", 50)) fails :not_open
}

test "an offer that's refused as too late neither loses the closing call nor repeats it"
    with Shared = new(3m) {
  (ann, bo) = open_day_for_two()
  wait(3m)
  expect send(ann, :offer(:sell, :gool, "bo", 80)) fails :not_open
  for id in [ann, bo] { expect collect(id).text.count("== The closing call ==") == 1 }

  send(ann, :who)
  expect collect(ann).text == "Playing at burco: ann, bo.\n" and collect(bo).text == ""
}

test "who has a seat is settled when the day is due, whether or not a refused line comes first"
    with Shared = new(3m) {
  (ann, bo) = (join("burco", "ann"), join("burco", "bo"))
  send(ann, :ready)
  wait(30s)
  if each(false, true) { expect send(ann, :stop_pass(:gool)) fails :no_pass }
  if each(false, true) { leave("burco", bo) } else { _ = join("burco", "cy") }

  send(ann, :done)
  wait(3m)
  send(ann, :recap)
  heard = collect(ann).text
  expect heard.contains(". bo ") and not heard.contains(". cy ")
}

test "an outbox that overflows says so once, and holds nothing more" with Shared = new(3m) {
  (ann, bo) = open_day_for_two()
  for _ in 0..400 {
    send(ann, :say("bo", "x".repeat(240)))
    expect not collect(ann).is_last
  }

  outbox = collect(bo)
  expect outbox.is_last and 65_000 < outbox.text.size < 66_000
  expect outbox.text.ends_with("x\nYou have fallen too far behind.\n")
}

test "leaving twice is harmless, and a market ends when its last player quits"
    with Shared = new(3m) {
  (ann, bo) = open_day_for_two()
  for _ in 0..2 { leave("burco", ann) }
  expect collect(bo).text == "ann has left.\n"

  for _ in 0..2 { leave("burco", bo, has_quit: true) }
  expect not shared_state.read(Shared, hall => hall.markets.has("burco"))
  advance("burco", Clock.monotonic())  // The clock may have found it due just before.
}
