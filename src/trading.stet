// A day's bargaining, with the passes that brokers have set on it. Every offer and withdrawal goes
// through here.
import ./camels { Camel, Price }
import ./cloth { Cloth, Link, Offer, Side, Terms }
import ./passes { Margin, Pass }
import ./refusals { Refusal }
import ./seats { Seat }

// The passes that are standing, by their broker and camel.
type Margins = Map<(Seat, Camel), Margin>

// Something that a pass did.
pub type Event = agreed(Terms)

pub type Trading { pub readonly cloth: Cloth = Cloth(), margins: Margins = Map() }

pub fn Trading.new() -> Trading { Trading {} }

// Returns none if the seat isn't passing that camel.
pub fn Trading.margin(self, seat: Seat, camel: Camel) -> Margin? { @margins.get((seat, camel)) }

// An offer that a player has typed, or a regular has named. Returns the price if they shake hands.
pub fn Trading.offer(edit self, offer: Offer) -> Price? {
  if @margins.has((offer.link.party(offer.side), offer.link.camel)) { fail Refusal.passing }
  @cloth.offer(offer)
}

pub fn Trading.withdraw(edit self, link: Link, side: Side) {
  if @margins.has((link.party(side), link.camel)) { fail Refusal.passing }
  @cloth.withdraw(link, side)
}

// Sets a pass, or changes its margin. Returns the typed offers that it withdrew, and all that
// passes did because of it.
pub fn Trading.set_pass(edit self, pass: Pass) -> (List<Offer>, List<Event>) {
  Pass { seat, camel, margin } = pass
  view = @cloth.seen_by(seat)
  if passes.refusal(view, camel) is some(refusal) { fail refusal }

  typed = if @margins.has((seat, camel)) { [] } else { passes.own_offers(view, camel) }
  for offer in typed { @cloth.withdraw(offer.link, offer.side) }

  var events = List<Event>()
  if passes.can_take_both(@cloth.seen_by(seat), camel, margin) {
    _ = @margins.swap_remove((seat, camel))
    take_best(edit @cloth, seat, camel, :buy, edit events)
    take_best(edit @cloth, seat, camel, :sell, edit events)
  } else {
    @margins[(seat, camel)] = margin
  }

  (typed, events)
}

pub fn Trading.stop_pass(edit self, seat: Seat, camel: Camel) {
  if @margins.swap_remove((seat, camel)) is none { fail Refusal.no_pass }
}

// For a player who has left.
pub fn Trading.end_passes(edit self, seat: Seat) {
  @margins.retain(((broker, _), _) => broker != seat)
}

// The seat takes this side, at the best price that's standing.
fn take_best(
  edit bargaining: Cloth,
  seat: Seat,
  camel: Camel,
  side: Side,
  edit events: List<Event>,
) {
  Offer { link, price, .. } = passes.best_offer(bargaining.seen_by(seat), camel, side.opposite())
    else panic("a pass only shakes hands with a price behind it")
  _ = bargaining.offer(Offer { link, side, price })
  events.push(:agreed(Terms { link, price }))
}
