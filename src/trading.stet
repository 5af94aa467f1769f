// A day's bargaining, with the passes that brokers have set on it. Every offer and withdrawal goes
// through here.
import ./camels { Camel, Price }
import ./cloth { Cloth, Link, Offer, Side }
import ./passes { Margin, Pass }
import ./refusals { Refusal }
import ./seats { Seat }

// The passes that are standing, by their broker and camel.
type Margins = Map<(Seat, Camel), Margin>

pub type Trading { pub readonly cloth: Cloth = Cloth(), margins: Margins = Map() }

pub fn Trading.new() -> Trading { Trading {} }

// Returns none if the seat isn't passing that camel.
pub fn Trading.margin(self, seat: Seat, camel: Camel) -> Margin? { @margins.get((seat, camel)) }

// An offer that a player has typed, or a regular has named. Returns the price if they shake hands.
pub fn Trading.offer(edit self, offer: Offer) -> Price? {
  if @margins.has((offer.link.party(offer.side), offer.link.camel)) { fail Refusal.passing }
  @cloth.offer(offer)
}

pub fn Trading.withdraw(edit self, link: Link, side: Side) {
  if @margins.has((link.party(side), link.camel)) { fail Refusal.passing }
  @cloth.withdraw(link, side)
}

// Sets a pass, or changes its margin. Returns the typed offers that it withdrew.
pub fn Trading.set_pass(edit self, pass: Pass) -> List<Offer> {
  Pass { seat, camel, margin } = pass
  view = @cloth.seen_by(seat)
  if passes.refusal(view, camel) is some(refusal) { fail refusal }

  typed = if @margins.has((seat, camel)) { [] } else { passes.own_offers(view, camel) }
  for offer in typed { @cloth.withdraw(offer.link, offer.side) }

  @margins[(seat, camel)] = margin
  typed
}

pub fn Trading.stop_pass(edit self, seat: Seat, camel: Camel) {
  if @margins.swap_remove((seat, camel)) is none { fail Refusal.no_pass }
}

// For a player who has left.
pub fn Trading.end_passes(edit self, seat: Seat) {
  @margins.retain(((broker, _), _) => broker != seat)
}
