// The rules of one pass, by which a broker names a margin once and has prices passed on for them. A
// pass knows only what its broker does.
import ./camels { Camel, Price }
import ./cloth { Cloth, Link, Offer, Side, View }
import ./refusals { Refusal }
import ./seats { Seat }

// At its widest, it's the gap between the lowest price and the highest.
pub type Margin = Int where 1 <= it <= 998

pub data Pass { seat: Seat, camel: Camel, margin: Margin }

// Why the seat may not pass this camel on, or none if it may.
pub fn refusal(view: View, camel: Camel) -> Refusal? {
  claim (result is none)
    == (seats.role(view.seat) == :broker
      and not view.deals.any(deal => deal.link.camel == camel)
      and any link: Link { link.camel == camel and link.buyer == view.seat })

  if seats.role(view.seat) != :broker { return :not_broker }
  if view.deals.any(deal => deal.link.camel == camel) { return :already_dealt }
  if links_on(view.seat, camel, :buy).is_empty() { return :no_supplier }
  none
}

// The links on which a seat could take this side, in the order of its screen.
pub fn links_on(seat: Seat, camel: Camel, side: Side) -> List<Link> {
  claim every link: Link {
    result.has(link) == (link.camel == camel and link.party(side) == seat)
  }

  cloth.links_of(seat, camel).filter(link => link.party(side) == seat)
}

// The lowest ask, or the highest bid, that others have standing to the seat. Among equal prices,
// it's that of the person listed first on its screen.
pub fn best_offer(view: View, camel: Camel, side: Side) -> Offer? {
  claim if result is some(best) {
    best.side == side
      and best.link.camel == camel
      and best.link.party(side.opposite()) == view.seat
      and view.standing(best.link, side) == best.price
  }

  claim every link: Link {
    if link.camel == camel
        and link.party(side.opposite()) == view.seat
        and view.standing(link, side) is some(price) {
      result is some(best) and if side == :sell { best.price <= price } else { best.price >= price }
    }
  }

  links_on(view.seat, camel, side.opposite())
    .filter_map(link => view.standing(link, side).map(price => Offer { link, side, price }))
    .min_by(offer => if side == :sell { offer.price } else { -offer.price })
}

// What a pass asks each customer, or bids each supplier. Returns none if it has no price to go by,
// or if the result isn't a price.
pub fn quote(view: View, camel: Camel, side: Side, margin: Margin) -> Price? {
  best = try best_offer(view, camel, side)
  Price.of(if side == :sell { best.price + margin } else { best.price - margin })
}

// Whether the best bid beats the best ask by the margin or more.
pub fn can_take_both(view: View, camel: Camel, margin: Margin) -> Bool {
  best_offer(view, camel, :sell) is some(ask)
    and best_offer(view, camel, :buy) is some(bid)
    and bid.price - ask.price >= margin
}

// ## What the claims say of a pass

// The broker would take this side of the link, in the camel that they're passing.
pub spec fn Pass.takes(self, link: Link, side: Side) -> Bool {
  link.camel == @camel and link.party(side) == @seat
}

// An ask with the margin added, or a bid with it taken off.
pub spec fn Pass.marked(self, side: Side, price: Int) -> Int {
  if side == :sell { price + @margin } else { price - @margin }
}

// Each of the broker's offers on this side has an offer behind it, exactly the margin away. And
// each person on this side is offered the best such price, if that's from 1 to 999.
pub spec fn Pass.is_quoted(self, bargaining: Cloth, side: Side) -> Bool {
  (every link: Link {
    if @takes(link, side) and bargaining.standing(link, side) is some(price) {
      any behind: Link {
        @takes(behind, side.opposite())
          and bargaining.standing(behind, side) is some(heard)
          and price == @marked(side, heard)
      }
    }
  })
    and every link: Link, behind: Link {
      if @takes(link, side)
          and @takes(behind, side.opposite())
          and bargaining.standing(behind, side) is some(heard)
          and 1 <= @marked(side, heard) <= 999 {
        bargaining.standing(link, side) is some(price)
          and if side == :sell {
            price <= @marked(side, heard)
          } else {
            price >= @marked(side, heard)
          }
      }
    }
}

// The broker has shaken hands on this side, in that camel.
pub spec fn Pass.has_dealt(self, bargaining: Cloth, side: Side) -> Bool {
  any link: Link { @takes(link, side) and bargaining.agreed(link) is not none }
}

// Whichever of the broker's deals and standing offers end up in one chain, it pays the margin.
pub spec fn Pass.is_sure_to_pay(self, bargaining: Cloth) -> Bool {
  every purchase: Link, sale: Link {
    if @takes(purchase, :buy)
        and @takes(sale, :sell)
        and bargaining.held_to(purchase, :buy) is some(paid)
        and bargaining.held_to(sale, :sell) is some(got) {
      got - paid >= @margin
    }
  }
}

// Each of the broker's asks is above every bid that they have, and each of their bids below every
// ask.
pub spec fn Pass.holds_out(self, bargaining: Cloth) -> Bool {
  every own: Link, other: Link, side: Side {
    if @takes(own, side)
        and @takes(other, side)
        and bargaining.standing(own, side) is some(price)
        and bargaining.standing(other, side.opposite()) is some(heard) {
      if side == :sell { price > heard } else { price < heard }
    }
  }
}

// The broker can't be held to a purchase above `low`, or to a sale below `high`.
pub spec fn Pass.is_held_outside(self, bargaining: Cloth, low: Int, high: Int) -> Bool {
  every link: Link, side: Side {
    if @takes(link, side) and bargaining.held_to(link, side) is some(price) {
      if side == :sell { price >= high } else { price <= low }
    }
  }
}

// As a pass is for as long as it stands.
pub spec fn Pass.is_waiting(self, bargaining: Cloth) -> Bool {
  not @has_dealt(bargaining, :buy)
    and not @has_dealt(bargaining, :sell)
    and @is_quoted(bargaining, :buy)
    and @is_quoted(bargaining, :sell)
}

// As a pass is once it's used up.
pub spec fn Pass.is_fulfilled(self, bargaining: Cloth) -> Bool {
  @has_dealt(bargaining, :buy) and @has_dealt(bargaining, :sell) and @is_sure_to_pay(bargaining)
}

// A waiting pass's offers are never better for their takers than the prices on its other side.
pub proof fn waiting_pass_is_covered(pass: Pass, bargaining: Cloth) {
  require pass.is_waiting(bargaining)

  claim every purchase: Link, sale: Link {
    if pass.takes(purchase, :buy)
        and pass.takes(sale, :sell)
        and bargaining.standing(purchase, :sell) is some(ask)
        and bargaining.standing(sale, :buy) is some(bid) {
      bid - ask < pass.margin
    }
  }

  claim pass.holds_out(bargaining)
  claim pass.is_sure_to_pay(bargaining)
}

// The seat has been offered nothing better than this, for taking that side.
pub spec fn is_best(price: Int, bargaining: Cloth, seat: Seat, camel: Camel, side: Side) -> Bool {
  every link: Link {
    if link.camel == camel
        and link.party(side) == seat
        and bargaining.standing(link, side.opposite()) is some(heard) {
      if side == :sell { price >= heard } else { price <= heard }
    }
  }
}

// A waiting pass is still sure to pay once it has taken one side at the best price.
pub proof fn best_price_pays(pass: Pass, earlier: Cloth, later: Cloth, side: Side) {
  require pass.is_waiting(earlier)
  require every link: Link, end: Side {
    if pass.takes(link, end) {
      later.held_to(link, end) == earlier.standing(link, end)
        or (end == side
          and later.held_to(link, end) is some(price)
          and is_best(price, earlier, pass.seat, pass.camel, side))
    }
  }

  claim pass.is_sure_to_pay(later)

  waiting_pass_is_covered(pass, earlier)
}

// A pass's asks stay up to date while no ask on its links changes, and so do its bids.
pub proof fn quotes_need_only_their_side(earlier: Cloth, later: Cloth) {
  claim every pass: Pass, side: Side {
    if pass.is_quoted(earlier, side)
        and (every link: Link {
          if link.camel == pass.camel and link.involves(pass.seat) {
            later.standing(link, side) == earlier.standing(link, side)
          }
        }) {
      pass.is_quoted(later, side)
    }
  }
}
