import ./commands { Move }

// Ann is an inland broker who sells to Bo.
fn open_day_for_two() -> (PlayerId, PlayerId) {
  ann = shared_state.change(Shared, (hall, tx) => hall.join(edit tx, "burco", "ann"))
  bo = shared_state.change(Shared, (hall, tx) => hall.join(edit tx, "burco", "bo"))
  for id in [ann, bo] { play(id, :ready) }
  for id in [ann, bo] { _ = collect(id) }
  (ann, bo)
}

fn play(id: PlayerId, move: Move, delay: Duration = 0s) {
  shared_state.change(Shared, (hall, tx) => {
    hall.update(edit tx, "burco", market => market.play(id, move, Clock.monotonic() + delay))
  })
}

fn collect(id: PlayerId) -> Outbox {
  shared_state.change(Shared, (hall, _) => hall.take_outbox(id))
}

test "an offer that's refused as too late neither loses the closing call nor repeats it"
    with Shared = new(3m) {
  (ann, bo) = open_day_for_two()
  expect play(ann, :offer(:sell, :gool, "bo", 80), delay: 3m) fails :not_open
  expect collect(ann).text == "" and collect(bo).text == ""

  play(ann, :who, delay: 3m)
  for id in [ann, bo] { expect collect(id).text.count("== The closing call ==") == 1 }
}

test "an outbox that overflows says so once, and holds nothing more" with Shared = new(3m) {
  (ann, bo) = open_day_for_two()
  for _ in 0..400 {
    play(ann, :say("bo", "x".repeat(240)))
    expect not collect(ann).is_last
  }

  outbox = collect(bo)
  expect outbox.is_last and 65_000 < outbox.text.size < 66_000
  expect outbox.text.ends_with("x\nYou have fallen too far behind.\n")
}

test "leaving twice is harmless, and a market ends with its last player" with Shared = new(3m) {
  (ann, bo) = open_day_for_two()
  for _ in 0..2 {
    shared_state.change(Shared, (hall, tx) => hall.leave(edit tx, "burco", ann))
  }

  expect collect(bo).text == "ann has left.\n"

  for _ in 0..2 {
    shared_state.change(Shared, (hall, tx) => hall.leave(edit tx, "burco", bo))
  }

  expect not shared_state.read(Shared, hall => hall.markets.has("burco"))
  advance("burco")  // The clock may have found it due just before.
}
