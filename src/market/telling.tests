import random

test "whatever visitors do at one moment, a player hears little of it" (seed: Int) {
  var market = market_of(1), rng = random.new(seed)
  if each(false, true) { market.send(0, "ready") }
  _ = market.take_notices()

  lines = ["ready", "done", "who", "look", "say p0 hi", "buy gool p0 50", "withdraw gool p0"]
  for _ in 0..600 {
    visitor = rng.between(1, 11)
    market.come_or_go(visitor)
    if not market.is_here(visitor) { continue }
    for _ in 0..rng.below(4) {
      market.send(visitor, lines[rng.below(lines.size)]) catch Refusal(_) {}
    }
  }

  // One more may say when the day opens.
  expect market.transcript(0).lines().size <= 60 + 1
}

test "when twelve come, get ready and leave at once, the first hears all of it" {
  var market = market_of(12)
  for i in 1..12 { market.send(i, "ready") }
  for i in 1..12 { market.depart(i) }
  expect market.transcript(0).count(each("has come", "is ready", "has left")) == 11
}

test "a flood of news keeps nobody out, hides no seat's leaving, and passes" {
  var market = market_of(2)
  for _ in 0..100 { market.come_or_go(2) }
  expect market.answers(1, "ready")[0] == (1, "p1 is ready.")

  market.send(0, "ready")
  _ = market.take_notices()
  market.arrive(2, "p2")
  market.depart(1)
  market.join(PlayerId(3), "p3", Clock.monotonic() + 13s)
  expect market.transcript(2).starts_with("Welcome")
  expect market.transcript(0) == "p1 has left.\np3 has come to the market."
}
