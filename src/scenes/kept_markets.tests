// A market whose last player has gone: when it carries on, for whom, and with what.
import random
import tasks
import server/scenarios { close, wait }
import ../camels { Camel }
import ../fixtures { Standing, read_standings }
import ../main { join, no_call_yet, receive, send, send_now, with_days_of, with_server }

const kept_line = "The market was kept for you. To see the last closing call, say: recap\n"

fn usual_welcome(name: Str) -> Text {
  "Welcome to the market at burco, {name}.\nRegulars take any empty seats. When your friends are here, say: ready\n"
}

fn go(name: Str, has_quit: Bool = false) {
  if has_quit { _ = send(name, "quit\n") }
  close(name)
  wait(1ms)
}

fn standing_of(name: Str, call: Str) -> Standing {
  read_standings(call).first_where(line => line.name == name) else panic("no {name}")
}

// Ann has played day 1 alone, and has shaken hands on day 2. Returns her total after day 1.
fn play_into_second_day() -> Int {
  join("ann")
  _ = send("ann", "ready\n")

  // At prices like these, her chains come first, and she makes a loss.
  trade_with_all("ann", "buy", "You buy from ", 900)
  trade_with_all("ann", "sell", "You sell to ", 1)
  total = standing_of("ann", send("ann", "done\n")).total
  expect total < 0

  _ = send("ann", "ready\n")
  trade_with_all("ann", "buy", "You buy from ", 900)
  total
}

// Offers a price for every camel to everyone on one side, and waits for a regular to take it.
fn trade_with_all(name: Str, side: Str, prefix: Str, price: Int) {
  screen = send(name, "look\n")
  line = screen.lines().first_where(line => line.starts_with(prefix)) else panic("nobody")
  others = line.trim_prefix(prefix).words().filter(word => not word.starts_with("("))
  offers = others.flat_map(other => Camel.all.map(it => "{side} {it.name} {other} {price}\n"))
  heard = send(name, offers.join(""))
  wait(8s)
  expect (heard + receive(name)).contains("* Handshake: you {side} ")
}

fn expect_new_market(name: Str) {
  expect join(name) == usual_welcome(name)
  expect send(name, "recap\n") == no_call_yet
}

test "a lone player who's cut off and comes back goes on with their fair" with scenarios {
  with_server(() => {
    first_total = play_into_second_day()
    go("ann")
    wait(each(0s, 9m + 55s))
    if each(false, true) {
      expect send("abdi", "join abdi\n").contains("No: someone in that")
    }

    expect join("ann") == usual_welcome("ann") + kept_line
    recap = send("ann", "recap\n")
    expect recap.starts_with("== The closing call of day 2, again ==\n")
    expect recap.contains("Your handshakes:\n  buy ") and not recap.contains(" for 900")

    expect send("ann", "ready\n").contains("== Day 3 of 4 is open ==\nYou are a buyer.")
    third = standing_of("ann", send("ann", "done\n"))
    expect third.total == first_total + standing_of("ann", recap).gain() + third.gain()
  })
}

test "a lone player who's cut off on the last day can learn who won, and start a new fair"
    with scenarios {
  with_server(() => {
    _ = send("ann", "join ann\n{"ready\ndone\n".repeat(3)}ready\n")
    go("ann")
    expect join("ann").ends_with(kept_line)
    expect send("ann", "recap\n").contains("\n== The fair is won by ")
    expect send("ann", "ready\n").contains("== Day 1 of 4 is open ==")
  })
}

test "a market isn't kept for someone who quit, or who's more than ten minutes late"
    with scenarios {
  with_server(() => {
    _ = play_into_second_day()
    has_quit = each(true, false)
    go("ann", has_quit)
    if not has_quit { wait(10m) }
    expect_new_market("ann")
    expect send("ann", "ready\n").contains("== Day 1 of 4 is open ==")
  })
}

test "a market that was kept ends if its player comes back and quits" with scenarios {
  with_server(() => {
    _ = send("ann", "join ann\nready\n")
    go("ann")
    expect join("ann") == usual_welcome("ann") + kept_line
    go("ann", has_quit: true)
    expect_new_market("ann")
  })
}

test "a market isn't kept if its first day never opened" with scenarios {
  with_server(() => {
    join("ann")
    go("ann")
    expect_new_market("ann")
    expect send("ann", "ready\n").contains("== Day 1 of 4 is open ==")
  })
}

test "a stranger who comes first gets a new market, and the kept one ends" with scenarios {
  with_server(() => {
    _ = play_into_second_day()
    go("ann")
    expect_new_market("di")
    expect_new_market("ann")
    expect send("ann", "who\n") == "Playing at burco: di, ann.\n"
  })
}

test "a market is kept for someone who was away at its last call, too" with scenarios {
  with_server(() => {
    for name in ["ann", "bo"] { join(name) }
    for line in ["ready\n", "done\n"] {
      for name in ["ann", "bo"] { _ = send(name, line) }
    }

    go("bo", has_quit: true)
    expect send("ann", "ready\n").contains("== Day 2 of 4 is open ==")
    go("ann")

    expect join("bo") == usual_welcome("bo") + kept_line
    expect join("ann") == usual_welcome("ann")
    _ = send("ann", "ready\n")
    expect send("bo", "ready\n").contains("== Day 3 of 4 is open ==\nYou are a herder.")
    expect receive("ann").contains("== Day 3 of 4 is open ==\nYou are a buyer.")
  })
}

test "of two who played from one place, the first back has it, and the second gets another"
    with scenarios {
  with_server(() => {
    var names = List.filled_by(12, i => "p{i}")
    for name in names { join(name) }
    for line in ["ready\n", "done\n"] {
      for name in names { _ = send(name, line) }
    }

    go("p3", has_quit: true)
    join("xx")
    names[3] = "xx"
    for line in ["ready\n", "done\n"] {
      for name in names { _ = send(name, line) }
    }

    for name in names { go(name) }
    expect join("p3") == usual_welcome("p3") + kept_line
    expect join("xx") == usual_welcome("xx")
    for (day, p3_job, xx_job) in [(3, "broker", "buyer"), (4, "buyer", "herder")] {
      _ = send("p3", "ready\n")
      expect send("xx", "ready\n").contains("== Day {day} of 4 is open ==\nYou are a {xx_job}.")
      expect receive("p3").contains("== Day {day} of 4 is open ==\nYou are a {p3_job}.")
      for name in ["p3", "xx"] { _ = send(name, "done\n") }
    }
  })
}

test "a countdown is called off when the last player is cut off" with scenarios {
  with_server(() => {
    join("ann")
    _ = send("ann", "ready\ndone\n")
    join("bo")
    expect send("ann", "ready\n").contains("The day opens in 30s")
    for name in ["ann", "bo"] { go(name) }
    wait(each(0s, 1m))

    expect join("ann") == usual_welcome("ann") + kept_line
    wait(1m)
    expect send("ann", "recap\n").starts_with("== The closing call of day 1, again ==\n")
  })
}

test "a market is kept for a lone player who's dropped for silence" with scenarios {
  with_server(() => {
    _ = send("ann", "join ann\nready\ndone\n")
    wait(31m)
    expect receive("ann").ends_with("You have been silent for too long. Goodbye.\n")
    close("ann")
    expect join("ann").ends_with(kept_line)
  })
}

test "of a player and a stranger who join a kept market at once, the first decides for both"
    with scenarios {
  with_server(() => {
    _ = send("ann", "join ann\nready\n")
    go("ann")
    heard = simulate(
      only: [],
      () => tasks.map(["ann", "di"], name => send(name, "join {name}\nrecap\n") + receive(name)),
    )
    is_ann_first = heard[0].contains("di has come to the market.")
    expect heard.map(text => text.contains(kept_line)) == [is_ann_first, false]
    expect heard.all(text => text.contains("of day 1, again ==") == is_ann_first)
  })
}

// ## Against a plain model

// A market as its rules describe it. `totals` and `jobs` are for the current fair, and `ranked`
// has the players who are named in the latest standings.
data PlainMarket {
  here: List<Text> = [],
  seated: List<Text> = [],
  last_day: Int = 0,
  ranked: List<Text> = [],
  totals: Map<Text, Int> = Map(),
  jobs: Map<Text, List<Text>> = Map(),
  is_call_unread: Bool = false,
}

fn PlainMarket.close_day(edit self) {
  @last_day = @last_day % 4 + 1
  @ranked = @totals.keys()
  @is_call_unread = true
}

// Checks a player's recap. Each total in a new call should be the one before it, and the day's
// gain.
fn PlainMarket.read_call(edit self, reader: Str) {
  recap = send(reader, "recap\n")
  if @last_day == 0 {
    expect recap.ends_with(no_call_yet)
    return
  }

  call = recap.cut_text("== The closing call of day {@last_day}, again ==").1 else panic("{recap}")
  if not replace(edit @is_call_unread, false) { return }
  for name in @ranked {
    line = standing_of(name, call)
    expect line.total == replace(edit @totals[name], line.total) + line.gain()
  }

  if @last_day == 4 {
    @totals.clear()
    @jobs.clear()
  }
}

// Everyone gets ready. Each should have the job that follows from those that they've had.
fn PlainMarket.open_day(edit self) {
  for name in @here { send_now(name, "ready\n") }
  @seated = @here
  order = ["herder", "broker", "broker", "buyer"]
  day = @last_day % 4
  for name in @here {
    screen = receive(name).cut_text("== Day {day + 1} of 4 is open ==\nYou are a ").1
    @totals.get_or_insert(name, 0) += 0
    edit jobs = @jobs.get_or_insert(name, ["", "", "", ""])
    jobs[day] = (screen else panic("the day didn't open")).cut('.').0
    expect [0, 1, 2, 3].any(
      shift => [0, 1, 2, 3].all(at => jobs[at] == "" or jobs[at] == order[(at + shift) % 4])
    )
  }
}

test "however people come, quit and are cut off, a fair goes on just when it should, and whole" (
  seed: Int,
) with scenarios {
  with_days_of("20m", () => {
    var market = PlainMarket {}, rng = random.new(seed)
    for _ in 0..25 {
      name = ["ann", "ann", "bo", "cy"][rng.below(4)]
      if not market.here.has(name) {
        is_kept = market.here.is_empty() and market.ranked.has(name)
        if market.here.is_empty() and not is_kept { market = PlainMarket {} }
        expect join(name).contains(kept_line) == is_kept
        market.here.push(name)
      } else if market.seated.is_empty() and rng.below(3) > 0 {
        market.open_day()
      } else {
        has_quit = rng.below(5) == 0
        go(name, has_quit)
        market.here.retain(other => other != name)
        was_seated = market.seated.has(name)
        market.seated.retain(other => other != name)
        if was_seated and market.seated.is_empty() { market.close_day() }

        if market.here.is_empty() {
          absence = [0s, 1s, 1s, 10m - 5s, 10m][rng.below(5)]
          wait(absence)
          if has_quit or absence == 10m { market = PlainMarket {} }
        }
      }

      if market.here.first() is some(reader) { market.read_call(reader) }
    }
  })
}
