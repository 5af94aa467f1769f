// What's announced at the closing call. It names no price, except to the two who agreed on it.
part closing_secrecy

import ./camels { Camel, Pen, Price }
import ./chains { Chain }
import ./closing { Closing, Fate, Trade }
import ./cloth { Terms }
import ./day { Day }
import ./identity { Name }
import ./screens
import ./seats { Seat }

// What everyone hears.
pub fn announcement(today: Day, outcome: Closing) -> Text {
  settled = section(
    "Chains settled, first completed first, with each broker's margin:",
    outcome.settled.map(chain => describe_chain(today.names, chain)),
  )
  missed = section(
    "Good trades that never found a path:",
    describe_missed(today.names, outcome.missed.map(trade => disclose(trade, today.pen))),
  )
  "{settled}\n{missed}"
}

fn section(heading: Str, lines: [Text]) -> Text {
  body = if lines.is_empty() { "none" } else { lines.join("\n  ") }
  "{heading}\n  {body}"
}

fn signed(amount: Int) -> Text {
  if amount > 0 { "+{amount}" } else { "{amount}" }
}

fn describe_chain(names: [Name], chain: Chain) -> Text {
  brokers = chain.margins().map(margin => "{names[margin.seat]} ({signed(margin.amount)})")
  path = "{names[chain.herder()]} > {brokers.join(" > ")} > {names[chain.buyer()]}"
  "{chain.camel().name.pad_end(6)} {path}"
}

// A missed trade, with what the camel was worth to its herder and to that buyer.
data Disclosure { trade: Trade, worth: Price, value: Price }

// The camel wasn't sold, so its worth gives away no price.
fn disclose(trade: Trade, pen: Pen) -> Disclosure {
  Disclosure { trade, worth: pen.worth(trade.camel), value: pen.value(trade.camel, trade.buyer) }
}

// Returns a line for each camel that has a missed trade.
fn describe_missed(names: [Name], missed: [Disclosure]) -> List<Text> {
  Camel.all.filter_map(camel => {
    own = missed.filter(it => it.trade.camel == camel)
    worth = "{(try own.first()).worth} to {names[camel.herder]}"
    values = own.map(it => "{it.value} to {names[it.trade.buyer]}")
    "{camel.name.pad_end(6)} was worth {worth}, but {values.join(", ")}"
  })
}

// What became of one seat's own deals.
pub fn receipt(today: Day, outcome: Closing, seat: Seat) -> Text {
  list_fates(today, outcome, seat, deal => {
    screens.terms(today, deal.link, deal.link.side_of(seat), deal.price)
  })
}

// The same without prices, for a reader who may not be the one who agreed on them.
pub fn unpriced_receipt(today: Day, outcome: Closing, seat: Seat) -> Text {
  list_fates(today, outcome, seat, deal => {
    screens.unpriced_terms(today, deal.link, deal.link.side_of(seat))
  })
}

fn list_fates(today: Day, outcome: Closing, seat: Seat, describe: fn(Terms) -> Text) -> Text {
  fates = outcome.fates_of(today.trading.cloth.lift(), seat)
  section(
    "Your handshakes:",
    fates.map(((deal, fate)) => "{describe(deal)}: {describe_fate(fate)}"),
  )
}

table describe_fate(fate: Fate) -> Str {
  :settled         => "SETTLED"
  :beaten          => "void, earlier chains took the camel or filled its buyer"
  :never_completed => "void, its chain was never completed"
}

// Everyone who has had a seat in this fair: today's twelve, and then the others by name.
fn contenders(seated: [Name], totals: Map<Name, Int>) -> List<Name> {
  seated + totals.keys().filter(name => not seated.has(name)).sorted()
}

fn winners(seated: [Name], totals: Map<Name, Int>) -> List<Name> {
  // **Winners.** Everyone whom nobody has outdone wins, however many of them there are, and whether
  // or not they had a seat today.
  claim every name: Name {
    result.has(name) == (totals.has(name) and every _, total in totals { total <= totals[name] })
  }

  most = totals.values().max() else panic("a market has seats")
  contenders(seated, totals).filter(name => totals[name] == most)
}

// `gains` has what each seat gained today, and `totals` what each name has in this fair so far.
pub fn standings(today: Day, gains: [Int], totals: Map<Name, Int>) -> Text {
  ranked = contenders(today.names, totals).sorted_by(name => -totals[name])
  lines = ranked.map(name => {
    rank = 1 + totals.count((_, total) => total > totals[name])
    who = "{"{rank}.".pad_start(3)} {name.pad_end(12)}"
    "{who} {"{totals[name]}".pad_start(5)}   ({describe_gain(today.names, gains, name)})"
  })

  scoreboard = section("Shillings gained after day {today.number} of {day.days_per_fair}:", lines)
  if today.number < day.days_per_fair { return scoreboard }

  winner_names = winners(today.names, totals).join(" and ")
  "{scoreboard}\n== The fair is won by {winner_names} =="
}

pub fn advice(day_number: Size) -> Str {
  if day_number < day.days_per_fair {
    "For the next day, say: ready"
  } else {
    "For a new fair, say: ready"
  }
}

fn describe_gain(seated: [Name], gains: [Int], name: Name) -> Text {
  seat = seated.find(name) else return "away today"
  "{signed(gains[seat])} today as a {seats.role(seat).name}"
}
