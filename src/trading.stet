// A day's bargaining, with the passes that brokers have set on it. Every offer and withdrawal goes
// through here, so that the passes can follow it before anyone else acts.
part trading_proofs

import ./camels { Camel, Price }
import ./cloth { Cloth, Link, Offer, Side, Terms }
import ./passes { Margin, Pass }
import ./refusals { Refusal }
import ./seats { Seat }

// The passes that are standing, by their broker and camel.
type Margins = Map<(Seat, Camel), Margin>

// Something that a pass did.
pub type Event = offered(Offer) | withdrawn(link: Link, side: Side) | agreed(Terms)

pub type Trading { pub readonly cloth: Cloth = Cloth(), margins: Margins = Map() }
  // **Following.** A pass that stands has made no handshake, and its offers are up to date.
  claim every pass: Pass {
    if stands(pass, @margins) { pass.is_waiting(@cloth) }
  }

spec fn stands(pass: Pass, margins: Margins) -> Bool {
  margins.get((pass.seat, pass.camel)) == pass.margin
}

// A pass makes the offers on this side of the link.
spec fn is_passed(link: Link, side: Side, margins: Margins) -> Bool {
  margins.has((link.party(side), link.camel))
}

// The pass still stands, or else it has made both of its handshakes and is sure to pay its margin.
spec fn Trading.honors(self, pass: Pass) -> Bool {
  stands(pass, @margins) or pass.is_fulfilled(@cloth)
}

// **Both or neither, and the margin.** Whatever one seat does in one camel, every other pass that
// was honored still is, and nobody else gets a pass. No deal changes, and nor does any other price
// that someone has named by hand.
spec fn harms_nobody_else(earlier: Trading, later: Trading, seat: Seat, camel: Camel) -> Bool {
  later.cloth.keeps_deals_of(earlier.cloth)
    and (every pass: Pass {
      if (pass.seat != seat or pass.camel != camel) and earlier.honors(pass) { later.honors(pass) }
    })
    and (every key: (Seat, Camel) {
      if key != (seat, camel) and later.margins.has(key) { earlier.margins.has(key) }
    })
    and every link: Link, side: Side {
      if (link.party(side) != seat or link.camel != camel)
          and not is_passed(link, side, earlier.margins) {
        later.cloth.held_to(link, side) == earlier.cloth.held_to(link, side)
      }
    }
}

// **Consent.** The offer became a deal at the standing price that it met, or else it stands as
// named.
spec fn is_made(offer: Offer, agreed: Price?, earlier: Cloth, later: Cloth) -> Bool {
  later.agreed(offer.link) == agreed
    and if earlier.standing(offer.link, offer.side.opposite()) is some(price)
        and offer.allows(price) {
          agreed == price
        } else {
          agreed is none and later.standing(offer.link, offer.side) == offer.price
        }
}

pub fn Trading.new() -> Trading { Trading {} }

// Returns none if the seat isn't passing that camel.
pub fn Trading.margin(self, seat: Seat, camel: Camel) -> Margin? { @margins.get((seat, camel)) }

// An offer that a player has typed, or a regular has named. Returns the price if they shake hands,
// and all that passes did because of it.
pub fn Trading.offer(edit self, offer: Offer) -> (Price?, List<Event>) {
  claim succeeds
    == (not is_passed(offer.link, offer.side, old @margins)
      and (old @cloth).agreed(offer.link) is none)
  claim if fails { identical(self, old self) }
  claim if succeeds { is_made(offer, result.0, old @cloth, @cloth) }
  claim harms_nobody_else(old self, self, offer.link.party(offer.side), offer.link.camel)
  claim changes_one_price(old self, self, offer.link, offer.side)
  claim if succeeds { (old self).are_near_passes(result.1, offer.link.camel) }
  claim every link: Link { not @has_pass_on(link) or (old self).has_pass_on(link) }

  if @margins.has((offer.link.party(offer.side), offer.link.camel)) { fail Refusal.passing }
  outcome = @place(offer)
  proof one_price_harms_nobody_else(old self, self, offer.link, offer.side)
  outcome
}

// Returns all that passes did because of it.
pub fn Trading.withdraw(edit self, link: Link, side: Side) -> List<Event> {
  claim succeeds
    == (not is_passed(link, side, old @margins) and (old @cloth).standing(link, side) is not none)
  claim if fails { identical(self, old self) }
  claim if succeeds {
    @cloth.standing(link, side) is none and @cloth.lift() == (old @cloth).lift()
  }

  claim harms_nobody_else(old self, self, link.party(side), link.camel)
  claim changes_one_price(old self, self, link, side)
  claim if succeeds { (old self).are_near_passes(result, link.camel) }
  claim every pass: Pass {
    if (old self).honors(pass) { @honors(pass) }
  }

  if @margins.has((link.party(side), link.camel)) { fail Refusal.passing }
  @take_back(link, side)
}

// Sets a pass, or changes its margin. Returns the typed offers that it withdrew, and all that
// passes did because of it.
pub fn Trading.set_pass(edit self, pass: Pass) -> (List<Offer>, List<Event>) {
  claim fails
    == (seats.role(pass.seat) != :broker
      or pass.has_dealt(old @cloth, :buy)
      or pass.has_dealt(old @cloth, :sell)
      or not any link: Link { pass.takes(link, :buy) })
  claim if fails { identical(self, old self) }
  claim if succeeds { @honors(pass) }
  claim if succeeds {
    are_from(result.0, pass.seat, pass.camel)
      and (old self).are_near_passes_or_seat(result.1, pass.camel, pass.seat)
  }

  claim harms_nobody_else(old self, self, pass.seat, pass.camel)

  Pass { seat, camel, .. } = pass
  proof cloth.view_is_true(@cloth, seat)
  if passes.refusal(@cloth.seen_by(seat), camel) is some(refusal) { fail refusal }

  if @margins.get((seat, camel)) is some(earlier) {
    proof passes.waiting_pass_is_covered(Pass { ..pass, margin: earlier }, @cloth)
    _ = @margins.swap_remove((seat, camel))
    return ([], @start(pass))
  }

  (typed, events) = @take_all_back(seat, camel)
  (typed, events + @start(pass))
}

// Ends a pass and withdraws its offers. Returns all that it and other passes did.
pub fn Trading.stop_pass(edit self, seat: Seat, camel: Camel) -> List<Event> {
  claim succeeds == (old @margins).has((seat, camel))
  claim if succeeds { (old self).are_near_passes(result, camel) }
  claim if fails { identical(self, old self) }
  claim if succeeds {
    not @margins.has((seat, camel)) and has_no_offer(@cloth, seat, camel)
  }

  claim harms_nobody_else(old self, self, seat, camel)

  if not @margins.has((seat, camel)) { fail Refusal.no_pass }
  _ = @margins.swap_remove((seat, camel))
  (offers, events) = @take_all_back(seat, camel)
  offers.map(offer => Event.withdrawn(offer.link, offer.side)) + events
}

// For a player who has left. The offers that their passes made stay, as ordinary ones.
pub fn Trading.end_passes(edit self, seat: Seat) {
  claim identical(@cloth, old @cloth)
  claim every pass: Pass {
    stands(pass, @margins) == (pass.seat != seat and stands(pass, old @margins))
  }

  @margins.retain(((broker, _), _) => broker != seat)
}

// ## What a change sets off

// Any offers that the broker has standing are from the same pass, at an earlier margin.
fn Trading.start(edit self, pass: Pass) -> List<Event> {
  proved require not @margins.has((pass.seat, pass.camel))
  proved require not pass.has_dealt(@cloth, :buy) and not pass.has_dealt(@cloth, :sell)
  proved require pass.holds_out(@cloth)
  claim succeeds
    and @honors(pass)
    and (old self).are_near_passes_or_seat(result, pass.camel, pass.seat)
  claim harms_nobody_else(old self, self, pass.seat, pass.camel)

  Pass { seat, camel, margin } = pass
  proof cloth.view_is_true(@cloth, seat)
  if passes.can_take_both(@cloth.seen_by(seat), camel, margin) {
    spec ask = passes.best_offer(@cloth.seen_by(seat), camel, :sell)?.price else 0
    spec bid = passes.best_offer(@cloth.seen_by(seat), camel, :buy)?.price else 0
    prove pass.is_held_outside(@cloth, ask, bid)
    purchase = @take_best(seat, camel, :buy)
    prove pass.is_held_outside(@cloth, ask, bid)
    prove not @margins.has((seat, camel))
    prove any link: Link {
      pass.takes(link, :sell) and @cloth.standing(link, :buy) is some(price) and price == bid
    }

    spec halfway = self
    sale = @take_best(seat, camel, :sell)
    prove pass.is_held_outside(@cloth, ask, bid)
    proof harmless_in_turn(old self, halfway, self, seat, camel)
    return purchase + sale
  }

  proof passers_have_no_deals(self)
  @margins[(seat, camel)] = margin
  asks = follow(edit @cloth, @margins, camel, :sell)
  spec asked = @cloth
  bids = follow(edit @cloth, @margins, camel, :buy)
  proof passes.quotes_need_only_their_side(asked, @cloth)
  proof passes.quotes_need_only_their_side(old @cloth, @cloth)
  prove every other: Pass {
    if other.is_fulfilled(old @cloth) { other.is_fulfilled(@cloth) }
  } by {
    prove not @margins.has((other.seat, other.camel))
    prove every own: Link, end: Side {
      if other.takes(own, end) { @cloth.held_to(own, end) == (old @cloth).held_to(own, end) }
    }
  }

  asks + bids
}

// If the offer meets a pass's, that pass is used up, and takes the same side further on. A
// handshake only removes offers between its two people, so it leaves no other pass with any to
// change.
fn Trading.place(edit self, offer: Offer) -> (Price?, List<Event>) {
  proved require not is_passed(offer.link, offer.side, @margins)
  decreases (@margins.size, 0)
  claim succeeds == ((old @cloth).agreed(offer.link) is none)
  claim if fails { identical(self, old self) }
  claim if succeeds { (old self).are_near_passes(result.1, offer.link.camel) }
  claim if succeeds { is_made(offer, result.0, old @cloth, @cloth) }
  claim only_uses_up(old self, self)
  claim changes_one_price(old self, self, offer.link, offer.side)
  claim if succeeds and (old @cloth).standing(offer.link, offer.side.opposite()) == offer.price {
    @cloth.agreed(offer.link) == offer.price
      and spares_far_side(old @cloth, @cloth, offer.link.party(offer.side), offer.side)
  }

  proof passers_have_no_deals(self)
  Offer { link, side, .. } = offer
  price = @cloth.offer(offer) else {
    events = follow(edit @cloth, @margins, link.camel, side)
    proof passes.quotes_need_only_their_side(old @cloth, @cloth)
    return (none, events)
  }

  proof passes.quotes_need_only_their_side(old @cloth, @cloth)
  other = link.party(side.opposite())
  margin = @margins.swap_remove((other, link.camel)) else return (price, [])
  spec pass = Pass { seat: other, camel: link.camel, margin }
  proof passes.waiting_pass_is_covered(pass, old @cloth)
  prove every own: Link, end: Side {
    if pass.takes(own, end) { @cloth.held_to(own, end) == (old @cloth).standing(own, end) }
  }

  prove every own: Link {
    if pass.takes(own, side) {
      @cloth.standing(own, side.opposite()) == (old @cloth).standing(own, side.opposite())
    }
  }

  // allow(deep-input): each call uses up a pass, and a chain has three brokers at most
  events = @take_best(other, link.camel, side)
  proof passes.best_price_pays(pass, old @cloth, @cloth, side)
  prove pass.is_fulfilled(@cloth)
  (price, events)
}

// A pass that has just been used up takes this side, at the best price that's standing.
fn Trading.take_best(edit self, seat: Seat, camel: Camel, side: Side) -> List<Event> {
  proved require not @margins.has((seat, camel))
  proved require any link: Link {
    link.camel == camel
      and link.party(side) == seat
      and @cloth.standing(link, side.opposite()) is not none
  }

  decreases (@margins.size, 1)
  claim succeeds and (old self).are_near_passes_or_seat(result, camel, seat)
  claim only_uses_up(old self, self)
  claim spares_far_side(old @cloth, @cloth, seat, side)
  claim harms_nobody_else(old self, self, seat, camel)

  // It shakes hands at the best price, and the seat is held to nothing else that's new.
  claim any link: Link {
    link.camel == camel and link.party(side) == seat and @cloth.agreed(link) is not none
  }

  claim every link: Link, end: Side {
    if link.camel == camel and link.party(end) == seat {
      @cloth.held_to(link, end) == (old @cloth).held_to(link, end)
        or (end == side
          and @cloth.held_to(link, end) is some(price)
          and passes.is_best(price, old @cloth, seat, camel, side))
    }
  }

  proof cloth.view_is_true(@cloth, seat)
  proof cloth.links_are_orderly(@cloth)
  Offer { link, price, .. } = passes.best_offer(@cloth.seen_by(seat), camel, side.opposite())
    else panic("a pass only shakes hands with a price behind it")
  (_, events) = @place(Offer { link, side, price })
  proof one_price_harms_nobody_else(old self, self, link, side)
  [:agreed(Terms { link, price })] + events
}

fn Trading.take_back(edit self, link: Link, side: Side) -> List<Event> {
  proved require not is_passed(link, side, @margins)
  claim succeeds == ((old @cloth).standing(link, side) is not none)
  claim if fails { identical(self, old self) }
  claim identical(@margins, old @margins) and @cloth.lift() == (old @cloth).lift()
  claim every other: Link { @cloth.agreed(other) == (old @cloth).agreed(other) }
  claim changes_one_price(old self, self, link, side) and @cloth.standing(link, side) is none
  claim if succeeds { @are_near_passes(result, link.camel) }

  proof passers_have_no_deals(self)
  @cloth.withdraw(link, side)
  follow(edit @cloth, @margins, link.camel, side)
}

// Returns the seat's offers for the camel, and all that passes did because they were withdrawn.
fn Trading.take_all_back(edit self, seat: Seat, camel: Camel) -> (List<Offer>, List<Event>) {
  proved require not @margins.has((seat, camel))
  claim has_no_offer(@cloth, seat, camel)
  claim succeeds and are_from(result.0, seat, camel) and @are_near_passes(result.1, camel)
  claim identical(@margins, old @margins) and @cloth.lift() == (old @cloth).lift()
  claim every link: Link { @cloth.agreed(link) == (old @cloth).agreed(link) }
  claim harms_nobody_else(old self, self, seat, camel)

  var offers = List<Offer>(), events = List<Event>()
  links = cloth.links_of(seat, camel)
  for at, link in links {
    invariant are_from(offers, seat, camel) and @are_near_passes(events, camel)
    invariant every other: Link, side: Side {
      if not is_passed(other, side, @margins) {
        @cloth.held_to(other, side)
          == if other.party(side) == seat and links[..at].has(other) {
            @cloth.agreed(other)
          } else {
            (old @cloth).held_to(other, side)
          }
      }
    }

    proof cloth.view_is_true(@cloth, seat)
    side = link.side_of(seat)
    price = @cloth.seen_by(seat).standing(link, side) else continue
    offers.push(Offer { link, side, price })
    events.append(@take_back(link, side))
  }

  proof cloth.links_are_orderly(@cloth)
  proof passers_have_no_deals(self)
  (offers, events)
}

// Brings every pass's asks, or its bids, up to date. An ask is passed on to higher seats and a bid
// to lower ones, so in this order each pass has its turn after all of those that it goes by.
fn follow(edit bargaining: Cloth, margins: Margins, camel: Camel, side: Side) -> List<Event> {
  proved require every link: Link, end: Side {
    if is_passed(link, end, margins) { bargaining.agreed(link) is none }
  }

  claim bargaining.lift() == (old bargaining).lift()
  claim every link: Link { bargaining.agreed(link) == (old bargaining).agreed(link) }
  claim every link: Link, end: Side {
    if not (link.camel == camel and end == side and is_passed(link, end, margins)) {
      bargaining.standing(link, end) == (old bargaining).standing(link, end)
    }
  }

  claim succeeds and every event in result {
    event.link().camel == camel and is_passed(event.link(), side, margins)
  }

  claim every pass: Pass {
    if stands(pass, margins) and pass.camel == camel { pass.is_quoted(bargaining, side) }
  }

  var events = List<Event>()
  for turn in 0..seats.count {
    invariant bargaining.lift() == (old bargaining).lift()

    invariant every pass: Pass {
      if stands(pass, margins)
          and pass.camel == camel
          and (if side == :sell { pass.seat < turn } else { pass.seat > seats.count - 1 - turn }) {
        pass.is_quoted(bargaining, side)
      }
    }

    seat = if side == :sell { turn } else { seats.count - 1 - turn }
    margin = margins.get((seat, camel)) else continue
    events.append(requote(edit bargaining, Pass { seat, camel, margin }, side))
  }

  events
}

fn requote(edit bargaining: Cloth, pass: Pass, side: Side) -> List<Event> {
  proved require not pass.has_dealt(bargaining, side)
  claim bargaining.lift() == (old bargaining).lift()
  claim every link: Link { bargaining.agreed(link) == (old bargaining).agreed(link) }
  claim every link: Link, end: Side {
    if not (end == side and pass.takes(link, side)) {
      bargaining.standing(link, end) == (old bargaining).standing(link, end)
    }
  }

  claim pass.is_quoted(bargaining, side)
  claim succeeds and every event in result { pass.takes(event.link(), side) }

  var events = List<Event>()
  proof cloth.view_is_true(bargaining, pass.seat)
  quote = passes.quote(bargaining.seen_by(pass.seat), pass.camel, side, pass.margin)
  links = passes.links_on(pass.seat, pass.camel, side)
  for at, link in links {
    invariant every other: Link, end: Side {
      bargaining.standing(other, end)
        == if end == side and links[..at].has(other) {
          quote
        } else {
          (old bargaining).standing(other, end)
        }
    }

    if bargaining.seen_by(pass.seat).standing(link, side) == quote { continue }
    if quote is some(price) {
      // A price that let it meet an offer would first have met this pass's own on the other side.
      offer = Offer { link, side, price }
      if bargaining.offer(offer) is not none { panic("a pass's new offer meets none") }
      events.push(:offered(offer))
    } else {
      bargaining.withdraw(link, side)
      events.push(:withdrawn(link, side))
    }
  }

  events
}
