// What one seat is shown during the day.
import ./camels { Camel, Price }
import ./cloth { Link, Offer, Side, View }
import ./commands { Name }
import ./day { Day }
import ./seats { Role, Seat }

table job(role: Role) -> Str {
  :herder => "Sell your two camels for more than they're worth to you."
  :broker => "Buy camels and sell them on, in either order, and keep the difference."
  :buyer  => "Buy up to two camels, for less than they're worth to you."
}

pub fn opening(today: Day, seat: Seat) -> Text {
  "\n== Day {today.number} of {day.days_per_fair} is open ==\n{look(today, seat, today.opened_at)}"
}

pub fn countdown(today: Day, now: MonotonicTime) -> Text {
  seconds = today.time_left(now).ms().ceil_div(1000)
  "The closing call is in {seconds / 60}:{(seconds % 60).zero_pad(2)}."
}

// The seat's job, its acquaintances, and each camel with the offers and deals that the seat has.
pub fn look(today: Day, seat: Seat, now: MonotonicTime) -> Text {
  role = seats.role(seat)
  var lines: List<Text> = ["You are a {role.name}. {job(role)}"]
  if role != :herder {
    lines.push("You buy from {list_people(today, seats.suppliers(seat))}.")
  }

  if role != :buyer {
    lines.push("You sell to {list_people(today, seats.customers(seat))}.")
  }

  view = today.cloth.seen_by(seat)
  for camel in Camel.all {
    if role == :herder and camel.herder != seat { continue }
    lines.push(describe_camel(today, seat, camel))
    states = cloth.links_of(seat, camel).filter_map(link => describe_link(today.names, view, link))
    if not states.is_empty() { lines.push("           {states.join(" | ")}") }
  }

  lines.push(countdown(today, now))
  lines.join("\n")
}

fn list_people(today: Day, people: [Seat]) -> Text {
  people.map(seat => "{today.names[seat]} ({seats.role(seat).name})").join(", ")
}

fn describe_camel(today: Day, seat: Seat, camel: Camel) -> Text {
  grade = today.pen.grade(camel).name
  line = "  {camel.name.pad_end(6)} {grade}, from {today.names[camel.herder]}'s herd"
  if today.pen.secret(camel, seat) is some(worth) { "{line}, worth {worth} to you" } else { line }
}

// Returns none if nothing is standing or agreed there.
fn describe_link(names: [Name], view: View, link: Link) -> Text? {
  side = link.side_of(view.seat)
  other = names[link.party(side.opposite())]
  if view.agreed(link) is some(price) {
    return "agreed: you {side.name} {side.preposition} {other} for {price}"
  }

  var parts = List<Text>()
  if view.standing(link, side.opposite()) is some(price) {
    parts.push("{other} {side.opposite().verb}s {price}")
  }

  if view.standing(link, side) is some(price) { parts.push("you {side.verb} {other} {price}") }
  if parts.is_empty() { none } else { parts.join(", ") }
}

pub fn offer_made(today: Day, offer: Offer) -> Text {
  other = today.names[offer.link.party(offer.side.opposite())]
  "You {offer.side.verb} {other} {offer.price} for {offer.link.camel.name}."
}

// For offers that one person has just made to another. Returns none if there are none.
pub fn offers_received(today: Day, offers: [Offer]) -> Text? {
  Offer { link, side, price } = try offers.first()
  maker = today.names[link.party(side)]
  listing = offers.map(offer => "{offer.price} for {offer.link.camel.name}").join(", ")
  if offers.size > 1 { return "{maker} {side.verb}s {listing}." }
  "{maker} {side.verb}s {listing}. To agree: {side.opposite().name} {link.camel.name} {maker} {price}"
}

// For whoever is on this side of the link.
pub fn terms(today: Day, link: Link, side: Side, price: Price) -> Text {
  other = today.names[link.party(side.opposite())]
  "{side.name} {link.camel.name} {side.preposition} {other} for {price}"
}

pub fn handshake(today: Day, link: Link, side: Side, price: Price) -> Text {
  "* Handshake: you {terms(today, link, side, price)}, if a chain settles through you both."
}
