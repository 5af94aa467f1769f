// The lesser terms that Trading's claims use, and the lemmas that their proofs call.
part of trading

pub spec fn Event.link(self) -> Link {
  match self {
    :offered(offer) => offer.link
    :withdrawn(link, _) => link
    :agreed(terms) => terms.link
  }
}

// One of the link's two people is passing its camel.
pub spec fn Trading.has_pass_on(self, link: Link) -> Bool {
  is_passed(link, :sell, @margins) or is_passed(link, :buy, @margins)
}

// Each event is about this camel, between a broker who's passing it and an acquaintance. The
// market's claims use this to limit who hears of a move.
pub spec fn Trading.are_near_passes(self, events: [Event], camel: Camel) -> Bool {
  every event in events { event.link().camel == camel and @has_pass_on(event.link()) }
}

// The same, except that an event may also be on one of this seat's links. It's for a seat whose
// pass acts without standing, because it's only now being set or has just been used up.
pub spec fn Trading.are_near_passes_or_seat(
  self,
  events: [Event],
  camel: Camel,
  seat: Seat,
) -> Bool {
  every event in events {
    event.link().camel == camel and (@has_pass_on(event.link()) or event.link().involves(seat))
  }
}

// Of the prices that were named by hand, only the one on this side of this link may have changed.
spec fn changes_one_price(earlier: Trading, later: Trading, link: Link, side: Side) -> Bool {
  every other: Link, end: Side {
    if (other != link or end != side) and not is_passed(other, end, earlier.margins) {
      later.cloth.held_to(other, end) == earlier.cloth.held_to(other, end)
    }
  }
}

pub spec fn are_from(offers: [Offer], seat: Seat, camel: Camel) -> Bool {
  every offer in offers {
    offer.link.camel == camel and offer.link.party(offer.side) == seat
  }
}

spec fn has_no_offer(bargaining: Cloth, seat: Seat, camel: Camel) -> Bool {
  every link: Link, side: Side {
    if link.camel == camel and link.party(side) == seat { bargaining.standing(link, side) is none }
  }
}

proof fn passers_have_no_deals(trading: Trading) {
  claim every link: Link, side: Side {
    if is_passed(link, side, trading.margins) { trading.cloth.agreed(link) is none }
  } by {
    pass = Pass {
      seat: link.party(side),
      camel: link.camel,
      margin: trading.margins[(link.party(side), link.camel)],
    }

    prove stands(pass, trading.margins) and pass.takes(link, side)
  }
}

// Deals and passes are as they were, except for new deals, and passes that are now fulfilled.
spec fn only_uses_up(earlier: Trading, later: Trading) -> Bool {
  later.cloth.keeps_deals_of(earlier.cloth)
    and (every link: Link {
      earlier.cloth.agreed(link) is none or later.cloth.agreed(link) == earlier.cloth.agreed(link)
    })
    and (every key: (Seat, Camel) {
      not later.margins.has(key) or later.margins.get(key) == earlier.margins.get(key)
    })
    and every pass: Pass {
      if stands(pass, earlier.margins) { later.honors(pass) }
    }
}

proof fn one_price_harms_nobody_else(earlier: Trading, later: Trading, link: Link, side: Side) {
  require only_uses_up(earlier, later) and changes_one_price(earlier, later, link, side)

  claim harms_nobody_else(earlier, later, link.party(side), link.camel)

  passers_have_no_deals(earlier)
  prove every pass: Pass {
    if not pass.takes(link, side) and pass.is_fulfilled(earlier.cloth) {
      pass.is_fulfilled(later.cloth)
    }
  } by {
    prove every own: Link, end: Side {
      if pass.takes(own, end) {
        later.cloth.held_to(own, end) == earlier.cloth.held_to(own, end)
      }
    }
  }
}

proof fn harmless_in_turn(
  first: Trading,
  second: Trading,
  third: Trading,
  seat: Seat,
  camel: Camel,
) {
  require harms_nobody_else(first, second, seat, camel)
    and harms_nobody_else(second, third, seat, camel)

  claim harms_nobody_else(first, third, seat, camel)
}

// A purchase changes nothing between the seat and the buyers, nor a sale between it and the
// herders.
spec fn spares_far_side(earlier: Cloth, later: Cloth, seat: Seat, side: Side) -> Bool {
  every link: Link, end: Side {
    if (if side == :buy { link.buyer > seat } else { link.seller < seat }) {
      later.standing(link, end) == earlier.standing(link, end)
    }
  }
}
