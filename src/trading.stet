// A day's bargaining, with the passes that brokers have set on it. Every offer and withdrawal goes
// through here, so that the passes can follow it before anyone else acts.
import ./camels { Camel, Price }
import ./cloth { Cloth, Link, Offer, Side, Terms }
import ./passes { Margin, Pass }
import ./refusals { Refusal }
import ./seats { Seat }

// The passes that are standing, by their broker and camel.
type Margins = Map<(Seat, Camel), Margin>

// Something that a pass did.
pub type Event = offered(Offer) | withdrawn(link: Link, side: Side) | agreed(Terms)

pub type Trading { pub readonly cloth: Cloth = Cloth(), margins: Margins = Map() }

pub fn Trading.new() -> Trading { Trading {} }

// Returns none if the seat isn't passing that camel.
pub fn Trading.margin(self, seat: Seat, camel: Camel) -> Margin? { @margins.get((seat, camel)) }

// An offer that a player has typed, or a regular has named. Returns the price if they shake hands,
// and all that passes did because of it.
pub fn Trading.offer(edit self, offer: Offer) -> (Price?, List<Event>) {
  if @margins.has((offer.link.party(offer.side), offer.link.camel)) { fail Refusal.passing }
  @place(offer)
}

// Returns all that passes did because of it.
pub fn Trading.withdraw(edit self, link: Link, side: Side) -> List<Event> {
  if @margins.has((link.party(side), link.camel)) { fail Refusal.passing }
  @take_back(link, side)
}

// Sets a pass, or changes its margin. Returns the typed offers that it withdrew, and all that
// passes did because of it.
pub fn Trading.set_pass(edit self, pass: Pass) -> (List<Offer>, List<Event>) {
  Pass { seat, camel, margin } = pass
  view = @cloth.seen_by(seat)
  if passes.refusal(view, camel) is some(refusal) { fail refusal }

  var events = List<Event>()
  typed = if @margins.has((seat, camel)) { [] } else { passes.own_offers(view, camel) }
  for offer in typed { events.append(@take_back(offer.link, offer.side)) }

  if passes.can_take_both(@cloth.seen_by(seat), camel, margin) {
    _ = @margins.swap_remove((seat, camel))
    events.append(@take_best(seat, camel, :buy))
    events.append(@take_best(seat, camel, :sell))
  } else {
    @margins[(seat, camel)] = margin
    events.append(follow(edit @cloth, @margins, camel, :sell))
    events.append(follow(edit @cloth, @margins, camel, :buy))
  }

  (typed, events)
}

// Ends a pass and withdraws its offers. Returns all that it and other passes did.
pub fn Trading.stop_pass(edit self, seat: Seat, camel: Camel) -> List<Event> {
  if @margins.swap_remove((seat, camel)) is none { fail Refusal.no_pass }

  var events = List<Event>()
  for offer in passes.own_offers(@cloth.seen_by(seat), camel) {
    events.push(:withdrawn(offer.link, offer.side))
    events.append(@take_back(offer.link, offer.side))
  }

  events
}

// For a player who has left. The offers that their passes made stay, as ordinary ones.
pub fn Trading.end_passes(edit self, seat: Seat) {
  @margins.retain(((broker, _), _) => broker != seat)
}

// ## What a change sets off

// If the offer meets a pass's, that pass is used up, and takes the same side further on. A
// handshake only removes offers between its two people, so it leaves no other pass with any to
// change.
fn Trading.place(edit self, offer: Offer) -> (Price?, List<Event>) {
  Offer { link, side, .. } = offer
  price = @cloth.offer(offer) else return (none, follow(edit @cloth, @margins, link.camel, side))
  other = link.party(side.opposite())
  if @margins.swap_remove((other, link.camel)) is none { return (price, []) }
  (price, @take_best(other, link.camel, side))
}

// A pass that has just been used up takes this side, at the best price that's standing.
fn Trading.take_best(edit self, seat: Seat, camel: Camel, side: Side) -> List<Event> {
  Offer { link, price, .. } = passes.best_offer(@cloth.seen_by(seat), camel, side.opposite())
    else panic("a pass only shakes hands with a price behind it")
  (_, events) = @place(Offer { link, side, price })
  [:agreed(Terms { link, price })] + events
}

fn Trading.take_back(edit self, link: Link, side: Side) -> List<Event> {
  @cloth.withdraw(link, side)
  follow(edit @cloth, @margins, link.camel, side)
}

// Brings every pass's asks, or its bids, up to date. An ask is passed on to higher seats and a bid
// to lower ones, so in this order each pass has its turn after all of those that it goes by.
fn follow(edit bargaining: Cloth, margins: Margins, camel: Camel, side: Side) -> List<Event> {
  var events = List<Event>()
  for turn in 0..seats.count {
    seat = if side == :sell { turn } else { seats.count - 1 - turn }
    margin = margins.get((seat, camel)) else continue
    events.append(requote(edit bargaining, Pass { seat, camel, margin }, side))
  }

  events
}

fn requote(edit bargaining: Cloth, pass: Pass, side: Side) -> List<Event> {
  var events = List<Event>()
  quote = passes.quote(bargaining.seen_by(pass.seat), pass.camel, side, pass.margin)
  for link in passes.links_on(pass.seat, pass.camel, side) {
    if bargaining.seen_by(pass.seat).standing(link, side) == quote { continue }
    if quote is some(price) {
      // A price that let it meet an offer would first have met this pass's own on the other side.
      offer = Offer { link, side, price }
      if bargaining.offer(offer) is not none { panic("a pass's new offer meets none") }
      events.push(:offered(offer))
    } else {
      bargaining.withdraw(link, side)
      events.push(:withdrawn(link, side))
    }
  }

  events
}
