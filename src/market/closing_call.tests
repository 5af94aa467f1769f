import random
import ../cloth { Deal }
import ../fixtures { read_standings, varied_pen }

fn expected_chain_line(deals: [Deal]) -> Text {
  var line = "  {deals[0].link.camel.name.pad_end(6)} p{deals[0].link.seller}"
  for at, deal in deals {
    line.add(" > p{deal.link.buyer}")
    margin = (deals.get(at + 1) else continue).price - deal.price
    line.add(if margin > 0 { " (+{margin})" } else { " ({margin})" })
  }

  line
}

fn expected_missed_line(at: Size, pen: Pen, outcome: closing.Closing) -> Text? {
  (camel, appraisal) = (Camel.all[at], pen.appraisals[at])
  values = seats.buyers
    .filter(buyer => outcome.missed.has(closing.Trade { camel, buyer }))
    .map(buyer => "{appraisal.values[buyer - 9]} to p{buyer}")
  if values.is_empty() { return none }
  "  {camel.name.pad_end(6)} was worth {appraisal.worth} to p{at / 2}, but {values.join(", ")}"
}

// In order of name, since the order that they're announced in depends on the last day's seats.
fn Market.named_winners(self) -> List<Text> {
  heard = @transcript(0)
  names = heard.cut_text("The fair is won by ").1 else panic("the fair hasn't ended")
  names.cut_text(" ==").0.split_text(" and ").map(name => "{name}").sorted()
}

test "the closing call reveals margins, missed trades and what became of each handshake" {
  var market = full_market()
  market.shake_hands(:dhudi, 0, 4, 50)
  market.shake_hands(:dhudi, 4, 7, 70)
  market.shake_hands(:dhudi, 7, 10, 65)
  market.shake_hands(:dhudi, 4, 9, 90)
  market.shake_hands(:gool, 4, 9, 60)
  market.all_say("done")
  expect market.transcript(4).cut_text("== The closing call ==\n").1 == """
    Chains settled, first completed first, with each broker's margin:
      dhudi  p0 > p4 (+20) > p7 (-5) > p10
    Good trades that never found a path:
      cawlo  was worth 40 to p0, but 100 to p9, 120 to p10
      siigo  was worth 40 to p1, but 100 to p9, 120 to p10
      gool   was worth 40 to p1, but 100 to p9, 120 to p10
      xiito  was worth 40 to p2, but 100 to p9, 120 to p10
      idin   was worth 40 to p2, but 100 to p9, 120 to p10
    Your handshakes:
      buy dhudi from p0 for 50: SETTLED
      sell dhudi to p7 for 70: SETTLED
      sell dhudi to p9 for 90: void, earlier chains took the camel or filled its buyer
      sell gool to p9 for 60: void, its chain was never completed
    Shillings gained after day 1 of 4:
       1. p10             55   (+55 today as a buyer)
       2. p4              20   (+20 today as a broker)
       3. p0              10   (+10 today as a herder)
       4. p1               0   (0 today as a herder)
       4. p2               0   (0 today as a herder)
       4. p3               0   (0 today as a broker)
       4. p5               0   (0 today as a broker)
       4. p6               0   (0 today as a broker)
       4. p8               0   (0 today as a broker)
       4. p9               0   (0 today as a buyer)
       4. p11              0   (0 today as a buyer)
      12. p7              -5   (-5 today as a broker)
    For the next day, say: ready
    """
}

test "a handshake binds someone who has left" {
  var market = full_market()
  market.shake_hands(:dhudi, 0, 4, 50)
  market.shake_hands(:dhudi, 4, 9, 90)
  market.depart(4)
  market.all_say("done")
  expect market.transcript(0).contains("dhudi  p0 > p4 (+40) > p9")
}

test "on any day, the closing call's text says just what was worked out" {
  for seed in 0..360 {
    (me, deals, pen) = (Seat(seed % 12), draw_deals(seed), varied_pen(seed))
    outcome = closing.close(deals, pen)
    heard = closed_after((deals, pen)).transcript(me)
    lines = heard.lines().map(line => "{line}")
    expect lines.filter(line => line.contains(" > "))
      == outcome.settled.map(chain => expected_chain_line(chain.deals))
    expect lines.filter(line => line.contains(" was worth "))
      == Camel.all.filter_map(camel => expected_missed_line(Int(camel), pen, outcome))

    mine = deals.filter(deal => deal.link.involves(me))
    receipt = lines.filter(line => line.starts_with("  buy ") or line.starts_with("  sell "))
    expect receipt.size == mine.size
    for at, deal in mine {
      words = ["SETTLED", "void, earlier chains", "void, its chain was never"]
      expect receipt[at].contains(" for {deal.price}: {words[Int(outcome.fate(deal))]}")
    }

    gains = Map.of(read_standings(heard), line => (line.name, line.today))
    for seat in seats.all { expect gains["p{seat}"] == outcome.gain(seat, pen) }
  }
}

test "gains add up over four days, and then a new fair begins from nothing" {
  var market = full_market()
  market.shake_hands(:dhudi, 0, 4, 50)
  market.shake_hands(:dhudi, 4, 9, 90)
  for _ in 0..4 {
    market.all_say("done")
    market.all_say("ready")
  }

  expect market.transcript(0).contains("after day 4 of 4:\n   1. p4              40   (0 today")
  expect market.transcript(0).count("The fair is won by p4 ==") == 1
  expect market.open_day().number == 1 and market.fair_totals().is_empty()
}

test "players who tie for the most all win, and someone a shilling behind doesn't" {
  var market = full_market()
  market.open_day().pen.appraisals[0].values[0] = 99
  market.shake_hands(:dhudi, 0, 4, 60)
  market.shake_hands(:dhudi, 4, 9, 80)
  market.idle_through(3)
  expect market.transcript(1).contains("\n   3. p9              19 ")
  expect market.named_winners() == ["p0", "p4"]
}

test "if nobody gains anything, everyone wins" {
  var market = full_market()
  market.idle_through(3)
  expect market.named_winners() == seats.all.map(i => "p{i}").sorted()
}

test "a total stays with its name, while its player is away and when they come back" {
  var market = full_market()
  market.shake_hands(:dhudi, 0, 4, 50)
  market.shake_hands(:dhudi, 4, 9, 90)
  market.all_say("done")
  market.depart(4)
  market.arrive(98, "other")
  market.all_say("ready")
  market.all_say("done")
  second_day = market.transcript(0).cut_text("after day 2 of 4:").1 else panic("no standings")
  expect second_day.contains(". other            0 ")
  expect second_day.contains("1. p4              40   (away today)")

  market.depart(98)
  market.arrive(99, "p4")
  market.all_say("ready")
  market.idle_through(1)
  expect market.transcript(0).contains("after day 4 of 4:\n   1. p4              40 ")
  expect market.transcript(0).contains("== The fair is won by p4 ==")
}

test "among equal totals, those who are away come last, in alphabetical order" {
  var market = full_market()
  market.idle_through(2)
  for absent in [2, 11, 10] { market.depart(absent) }
  _ = market.take_notices()
  market.arrive(98, "zed")
  market.arrive(99, "yu")
  market.arrive(100, "xi")
  for line in ["ready", "done"] { market.all_say(line) }
  expect read_standings(market.transcript(0))[12..].map(line => (line.rank, line.name))
    == [(1, "p10"), (1, "p11"), (1, "p2")]
  expect market.transcript(0).contains(" and p10 and p11 and p2 ==")
}

test "a leader who misses the last day is still ranked and wins, but isn't in the next fair" {
  var market = full_market()
  market.shake_hands(:dhudi, 0, 4, 50)
  market.shake_hands(:dhudi, 4, 9, 90)
  market.idle_through(2)
  market.depart(4)
  _ = market.take_notices()
  for line in ["ready", "done"] { market.all_say(line) }
  lines = market.transcript(0).lines().filter(line => line.contains(" today")).map(it => "{it}")
  expect lines.size == 13 and lines[0] == "   1. p4              40   (away today)"
  expect market.named_winners() == ["p4"]

  _ = market.take_notices()
  for line in ["ready", "done"] { market.all_say(line) }
  expect market.transcript(0).contains("after day 1 of 4")
  expect not market.transcript(0).contains("p4")
}

test "in a busy fair, each total is the sum of its days, and the best come first" {
  var market = market_of(1)
  for _ in 0..5 {
    var sums = Map<Text, Int>()
    for _ in 0..4 {
      _ = market.take_notices()
      market.all_say("ready")
      market.all_say("done")
      standings = read_standings(market.transcript(0))
      expect standings.size == 12 and standings.map(line => -line.total).is_sorted()
      for line in standings {
        sums.get_or_insert(line.name, 0) += line.today else panic("nobody is away")
        expect line.total == sums[line.name]
        expect standings.find_where(other => other.total == line.total) == line.rank - 1
      }
    }

    most = sums.values().max()
    expect most != 0
    expect market.named_winners() == sums.keys().filter(name => sums[name] == most).sorted()
  }
}

test "however people come and go, all who had a seat are ranked, and the best win" (seed: Int) {
  var market = market_of(1), rng = random.new(seed)
  for _ in 0..2 {
    var sums = Map<Text, Int>()
    for _ in 0..4 {
      for _ in 0..rng.below(12) { market.come_or_go(rng.between(1, 11)) }
      market.all_say("ready")
      seated = copy market.open_day().names
      for _ in 0..rng.below(4) { market.come_or_go(rng.between(1, 11)) }
      _ = market.take_notices()
      market.advance(market.open_day().opened_at + 3m)

      standings = read_standings(market.transcript(0))
      for name in seated { sums.get_or_insert(name, 0) += 0 }
      expect standings.map(line => line.name).sorted() == sums.keys().sorted()
      for line in standings {
        expect (line.today is not none) == seated.has(line.name)
        if line.today is some(gain) { sums[line.name] += gain }
        expect line.total == sums[line.name]
        expect line.rank == 1 + standings.count(other => other.total > line.total)
      }

      // Among equals, the seated come first, and then the others by name.
      order = standings.map(line => (-line.total, seated.find(line.name) else 12, line.name))
      expect order.is_sorted()
    }

    most = sums.values().max()
    expect market.named_winners() == sums.keys().filter(name => sums[name] == most).sorted()
  }
}
