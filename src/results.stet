// What's announced at the closing call. It names no price, except to the two who agreed on it.
import ./camels { Camel }
import ./chains { Chain }
import ./closing { Closing, Fate }
import ./commands { Name }
import ./day { Day }
import ./screens
import ./seats { Seat }

// What everyone hears.
pub fn announcement(today: Day, outcome: Closing) -> Text {
  settled = section(
    "Chains settled, first completed first, with each broker's margin:",
    outcome.settled.map(chain => describe_chain(today.names, chain)),
  )
  missed = section(
    "Good trades that never found a path:",
    Camel.all.filter_map(camel => describe_missed(today, outcome, camel)),
  )
  "\n== The closing call ==\n{settled}\n{missed}"
}

fn section(heading: Str, lines: [Text]) -> Text {
  body = if lines.is_empty() { "none" } else { lines.join("\n  ") }
  "{heading}\n  {body}"
}

fn signed(amount: Int) -> Text {
  if amount > 0 { "+{amount}" } else { "{amount}" }
}

fn describe_chain(names: [Name], chain: Chain) -> Text {
  brokers = chain.margins().map(margin => "{names[margin.seat]} ({signed(margin.amount)})")
  path = "{names[chain.herder()]} > {brokers.join(" > ")} > {names[chain.buyer()]}"
  "{chain.camel().name.pad_end(6)} {path}"
}

// The camel wasn't sold, so its worth gives away no price.
fn describe_missed(today: Day, outcome: Closing, camel: Camel) -> Text? {
  buyers = outcome.missed.filter(trade => trade.camel == camel).map(trade => trade.buyer)
  if buyers.is_empty() { return none }

  values = buyers.map(buyer => "{today.pen.value(camel, buyer)} to {today.names[buyer]}")
  worth = "{today.pen.worth(camel)} to {today.names[camel.herder]}"
  "{camel.name.pad_end(6)} was worth {worth}, but {values.join(", ")}"
}

// What became of one seat's own deals.
pub fn receipt(today: Day, outcome: Closing, seat: Seat) -> Text {
  lines = today.cloth.lift().filter(deal => deal.link.involves(seat)).map(deal => {
    terms = screens.terms(today, deal.link, deal.link.side_of(seat), deal.price)
    "{terms}: {describe_fate(outcome.fate(deal))}"
  })

  section("Your handshakes:", lines)
}

table describe_fate(fate: Fate) -> Str {
  :settled         => "SETTLED"
  :beaten          => "void, earlier chains took the camel or filled its buyer"
  :never_completed => "void, its chain was never completed"
}

// `totals` has one for each seat.
fn winners(totals: [Int]) -> List<Seat> {
  require totals.size == seats.count

  // **Winners.** Everyone whom nobody has outdone wins, however many of them there are.
  claim every seat: Seat {
    result.has(seat) == totals.all(total => total <= totals[seat])
  }

  prove every seat: Seat { seats.all.has(seat) }
  most = totals.max() else panic("a market has seats")
  seats.all.filter(seat => totals[seat] == most)
}

// `totals` has what each name has gained in this fair, including today.
pub fn standings(today: Day, outcome: Closing, totals: Map<Name, Int>) -> Text {
  total_by_seat = today.names.map(name => totals[name])
  ranked = seats.all.sorted_by(seat => -total_by_seat[seat])
  lines = ranked.map(seat => {
    rank = 1 + total_by_seat.count(total => total > total_by_seat[seat])
    who = "{"{rank}.".pad_start(3)} {today.names[seat].pad_end(12)}"
    gain = "{signed(outcome.gain(seat, today.pen))} today as a {seats.role(seat).name}"
    "{who} {"{total_by_seat[seat]}".pad_start(5)}   ({gain})"
  })

  scoreboard = section("Shillings gained after day {today.number} of {day.days_per_fair}:", lines)
  if today.number < day.days_per_fair { return "{scoreboard}\nFor the next day, say: ready" }

  winner_names = winners(total_by_seat).map(seat => today.names[seat]).join(" and ")
  "{scoreboard}\n== The fair is won by {winner_names} ==\nFor a new fair, say: ready"
}
