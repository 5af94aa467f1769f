import random

test "the day opens when everyone is ready, and the first to come is a broker" {
  var market = market_of(2)
  market.send(0, "ready")
  expect market.transcript(1)
    .ends_with("p0 is ready.\nThe day opens in 30s, or once everyone has said: ready")
  expect market.send(0, "look") fails :not_open
  expect market.answers(1, "ready")
    .any(((to, text)) => to == 0 and text.contains("is open ==\nYou are a broker."))
  expect market.send(0, "ready") fails :already_open
}

test "the day opens if the only player who isn't ready leaves" {
  var market = market_of(2)
  market.send(0, "ready")
  market.depart(1)
  market.advance(Clock.monotonic())
  expect market.phase is :open(_)
}

test "someone who joins during the countdown is told how long is left, and nobody else is" {
  var market = market_of(2)
  market.send(0, "ready")
  _ = market.take_notices()
  market.join(PlayerId(2), "cy", Clock.monotonic() + 12.4s)
  expect market.transcript(2) == """
    Welcome to the market at burco, cy.
    Regulars take any empty seats. When your friends are here, say: ready
    The day opens in 18s, or once everyone has said: ready
    """
  expect market.transcript(each(0, 1)) == "cy has come to the market."
}

test "someone who joins before anyone is ready, or during a day, is told of no countdown" {
  var market = market_of(2)
  if each(false, true) { market.all_say("ready") }
  market.arrive(2, "cy")
  expect not market.transcript(2).contains("The day opens in")
}

test "however people come and go in a countdown, each is told once when it ends" (seed: Int) {
  var market = market_of(2), rng = random.new(seed)
  began_at = Clock.monotonic()
  market.send(1, "ready")
  if rng.below(2) == 0 { market.depart(1) }

  // Three come in each second, which is more than the news allows. Some come on the second or a
  // microsecond before it, and the last come when the day is due but hasn't yet been opened.
  for second in 0..=30 {
    for micros in [0, rng.between(1, 999_998), 999_999] {
      visitor = 2 + market.notices.size
      now = began_at + 1s * second + 1us * micros
      market.join(PlayerId(visitor), "visitor", now)
      market.leave(PlayerId(visitor), now)
      warnings =
        market.transcript(visitor).lines().filter(it => it.contains("opens in")).map(it => "{it}")
      expect warnings
        == ["The day opens in {max(30 - second, 1)}s, or once everyone has said: ready"]
    }
  }

  expect market.transcript(0).count("opens in") == 1
}

test "each camel's worths, and each seat's greed, are drawn anew every day" {
  var market = market_of(1)
  var appraisals = List<camels.Appraisal>()
  var greeds = List<List<regulars.Greed>>()
  for _ in 0..4 {
    market.all_say("ready")
    today = market.open_day()
    for appraisal in today.pen.appraisals {
      expect not appraisals.has(appraisal)
      appraisals.push(appraisal)
    }

    expect today.greeds.min() != today.greeds.max() and not greeds.has(today.greeds)
    greeds.push(today.greeds)
    market.all_say("done")
  }
}

test "a player who is done can still trade, and doesn't close the day for the others" {
  var market = full_market()
  for player in 0..11 { market.send(player, "done") }
  market.shake_hands(:dhudi, 0, 4, 50)
  market.shake_hands(:dhudi, 4, 9, 90)
  expect not market.transcript(0).contains("== The closing call ==")
  market.send(11, "done")
  expect market.transcript(0).contains("dhudi  p0 > p4 (+40) > p9")
}

test "however long a day is and however late the clock, it has one warning if it reaches its last sixth" (
  seed: Int,
) {
  var rng = random.new(seed)
  length = each(1s, 1300ms, 3m, 20m)
  var market = Market("burco", length)
  market.arrive(0, "ann")
  market.send(0, "ready")
  opened_at = market.open_day().opened_at

  // The clock looks in at any times at all, until the day ends or ann says that she's done.
  done_at = each(length * rng.below(1200) / 1000, length * 5 / 6, length * 5 / 6 - 1us, length * 3)
  var elapsed = 0s, warned_at: Duration? = none
  while market.phase is :open(_) {
    elapsed = min(elapsed + length * rng.below(1500) / 1000, done_at)
    if elapsed >= length * 5 / 6 and warned_at is none { warned_at = elapsed }
    market.advance(opened_at + elapsed)
    if elapsed == done_at and market.phase is :open(_) {
      market.make_move(PlayerId(0), :done, opened_at + elapsed)
      market.advance(opened_at + elapsed)
    }
  }

  expected = warned_at.map(at => {
    seconds = max((length - at).ms(), 0).ceil_div(1000)
    "! The closing call is in {seconds / 60}:{(seconds % 60).zero_pad(2)}."
  })

  heard = market.transcript(0)
  before_call = heard.cut_text("== The closing call ==").0
  expect before_call.lines().first_where(line => line.starts_with("! ")).map(it => "{it}")
    == expected
  expect heard.count("\n! ") <= 1
}
