// What one seat is shown during the day.
import ./camels { Camel, Price, Sighting }
import ./cloth { Link, Offer, Side, View }
import ./day { Day }
import ./identity { Name }
import ./passes { Margin }
import ./seats { Role, Seat }

table job(role: Role) -> Str {
  :herder => "Sell your two camels for more than they're worth to you."
  :broker => "Buy camels and sell them on, in either order, and keep the difference."
  :buyer  => "Buy up to two camels, for less than they're worth to you."
}

const how_to_pass = """
  To name your margin once, say: pass CAMEL MARGIN
  That offers each side the other's best price, with your margin, and shakes hands on
  both sides or neither. To stop, say: pass CAMEL off
  """

pub fn opening(today: Day, seat: Seat) -> Text {
  heading = "== Day {today.number} of {day.days_per_fair} is open =="
  advice = if seats.role(seat) == :broker { "{how_to_pass}\n" } else { "" }
  "\n{heading}\n{seat_screen(today, seat)}\n{advice}{countdown(today, today.opened_at)}"
}

pub fn countdown(today: Day, now: MonotonicTime) -> Text {
  seconds = today.time_left(now).ms().ceil_div(1000)
  "The closing call is in {seconds / 60}:{(seconds % 60).zero_pad(2)}."
}

// The seat's job, its acquaintances, and each camel with the offers and deals that the seat has.
pub fn look(today: Day, seat: Seat, now: MonotonicTime) -> Text {
  "{seat_screen(today, seat)}\n{countdown(today, now)}"
}

fn seat_screen(today: Day, seat: Seat) -> Text {
  margins = Camel.all.map(camel => today.trading.margin(seat, camel))
  describe_seat(today.names, today.trading.cloth.seen_by(seat), today.pen.seen_by(seat), margins)
}

// It's given only what the seat may know, so it has no secret to show. `margins` has its own pass
// for each camel.
fn describe_seat(names: [Name], view: View, sightings: [Sighting], margins: [Margin?]) -> Text {
  seat = view.seat
  role = seats.role(seat)
  var lines: List<Text> = ["You are a {role.name}. {job(role)}"]
  if role != :herder {
    lines.push("You buy from {list_people(names, seats.suppliers(seat))}.")
  }

  if role != :buyer {
    lines.push("You sell to {list_people(names, seats.customers(seat))}.")
  }

  for sighting in sightings {
    camel = sighting.camel
    if role == :herder and camel.herder != seat { continue }
    lines.push(describe_camel(names, sighting, margins[Int(camel)]))
    states = cloth.links_of(seat, camel).filter_map(link => describe_link(names, view, link))
    if not states.is_empty() { lines.push("           {states.join(" | ")}") }
  }

  lines.join("\n")
}

fn list_people(names: [Name], people: [Seat]) -> Text {
  people.map(seat => "{names[seat]} ({seats.role(seat).name})").join(", ")
}

fn describe_camel(names: [Name], sighting: Sighting, margin: Margin?) -> Text {
  Sighting { camel, grade, secret } = sighting
  line = "  {camel.name.pad_end(6)} {grade.name}, from {names[camel.herder]}'s herd"
  if secret is some(worth) { return "{line}, worth {worth} to you" }
  if margin is some(amount) { "{line}, passing for {amount}" } else { line }
}

// Returns none if nothing is standing or agreed there.
fn describe_link(names: [Name], view: View, link: Link) -> Text? {
  side = link.side_of(view.seat)
  other = names[link.party(side.opposite())]
  if view.agreed(link) is some(price) {
    return "agreed: you {side.name} {side.preposition} {other} for {price}"
  }

  var parts = List<Text>()
  if view.standing(link, side.opposite()) is some(price) {
    parts.push("{other} {side.opposite().verb}s {price}")
  }

  if view.standing(link, side) is some(price) { parts.push("you {side.verb} {other} {price}") }
  if parts.is_empty() { none } else { parts.join(", ") }
}

pub fn offer_made(today: Day, offer: Offer) -> Text {
  other = today.names[offer.link.party(offer.side.opposite())]
  "You {offer.side.verb} {other} {offer.price} for {offer.link.camel.name}."
}

// For offers that one person has just made to another. Returns none if there are none.
pub fn offers_received(today: Day, offers: [Offer]) -> Text? {
  Offer { link, side, price } = try offers.first()
  maker = today.names[link.party(side)]
  listing = offers.map(offer => "{offer.price} for {offer.link.camel.name}").join(", ")
  if offers.size > 1 { return "{maker} {side.verb}s {listing}." }
  "{maker} {side.verb}s {listing}. To agree: {side.opposite().name} {link.camel.name} {maker} {price}"
}

pub fn withdrawal_made(today: Day, link: Link, side: Side) -> Text {
  "You withdraw your offer to {today.names[link.party(side.opposite())]} for {link.camel.name}."
}

pub fn withdrawal_received(today: Day, link: Link, side: Side) -> Text {
  "{today.names[link.party(side)]} withdraws the offer for {link.camel.name}."
}

pub fn pass_set(camel: Camel, margin: Margin) -> Text {
  "You pass {camel.name} on, for a margin of {margin}."
}

pub fn pass_stopped(camel: Camel) -> Text { "You stop passing {camel.name}." }

pub fn whisper_made(listener: Str, message: Str) -> Text { "You whisper to {listener}: {message}" }

pub fn whisper_received(speaker: Str, message: Str) -> Text { "{speaker} whispers: {message}" }

// For whoever is on this side of the link.
pub fn terms(today: Day, link: Link, side: Side, price: Price) -> Text {
  "{unpriced_terms(today, link, side)} for {price}"
}

pub fn unpriced_terms(today: Day, link: Link, side: Side) -> Text {
  other = today.names[link.party(side.opposite())]
  "{side.name} {link.camel.name} {side.preposition} {other}"
}

pub fn handshake(today: Day, link: Link, side: Side, price: Price) -> Text {
  "* Handshake: you {terms(today, link, side, price)}, if a chain settles through you both."
}
