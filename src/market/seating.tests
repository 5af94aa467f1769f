import random

test "a player can't have a regular's name" {
  var market = market_of(0)
  expect market.arrive(0, "hodan") fails :name_taken
}

test "however twelve people come and go, nobody has a job more often than a fair allows" (
  seed: Int,
) {
  var market = market_of(1), rng = random.new(seed)
  for _ in 0..2 {
    var jobs = Map<(Text, Text), Int>()
    for _ in 0..4 {
      for _ in 0..rng.below(12) { market.come_or_go(rng.between(1, 11)) }
      market.all_say("ready")
      for seat, name in market.open_day().names { jobs.increment((name, seats.role(seat).name)) }

      for _ in 0..rng.below(4) { market.come_or_go(rng.between(1, 11)) }
      market.advance(market.open_day().opened_at + 3m)
    }

    for (_, job), days in jobs {
      expect days <= if job == "broker" { 2 } else { 1 }
    }
  }
}

test "an absent player's place turns nobody away, and its owner can still come back to another" {
  var market = full_market()
  for absent in [4, 7] { market.depart(absent) }
  market.arrive(98, "other")
  market.arrive(99, "p4")
  expect [98, 99].map(id => market.player(PlayerId(id)).place) == [4, 7]
  expect market.arrive(100, "p7") fails :market_full
}

test "a newcomer gets the old place of someone who's back in another, and not an absent player's" {
  var market = market_of(12)
  for line in ["ready", "done"] { market.all_say(line) }
  market.depart(5)
  market.arrive(20, "xx")
  market.depart(7)
  market.arrive(5, "p5")
  market.depart(20)
  market.depart(3)
  market.arrive(21, "yy")
  market.arrive(3, "p3")

  var jobs = Map<Int, List<Text>>()
  for _ in 2..=4 {
    market.all_say("ready")
    for id in [3, 21, 5] {
      jobs.get_or_insert(id, []).push(seats.role(market.seat_of(PlayerId(id))).name)
    }

    market.all_say("done")
  }

  expect jobs[3] == ["broker", "broker", "buyer"]
  expect jobs[21] == ["buyer", "herder", "broker"]
  expect jobs[5] == ["broker", "broker", "buyer"]
}

test "a place is remembered only until the fair ends" {
  var market = market_of(2)
  for line in ["ready", "done"] { market.all_say(line) }
  market.depart(1)
  market.arrive(98, "early")
  market.all_say("ready")
  market.idle_through(2)
  market.arrive(99, "late")
  expect [98, 99].map(id => market.player(PlayerId(id)).place) == [2, 1]
}
