// The rules of one pass, by which a broker names a margin once and has prices passed on for them. A
// pass knows only what its broker does.
import ./camels { Camel }
import ./cloth { Offer, Side, View }
import ./refusals { Refusal }
import ./seats { Seat }

// At its widest, it's the gap between the lowest price and the highest.
pub type Margin = Int where 1 <= it <= 998

pub data Pass { seat: Seat, camel: Camel, margin: Margin }

// Why the seat may not pass this camel on, or none if it may.
pub fn refusal(view: View, camel: Camel) -> Refusal? {
  if seats.role(view.seat) != :broker { return :not_broker }
  if view.deals.any(deal => deal.link.camel == camel) { return :already_dealt }
  if not cloth.links_of(view.seat, camel).any(link => link.buyer == view.seat) {
    return :no_supplier
  }

  none
}

// The offers that the seat has standing for a camel.
pub fn own_offers(view: View, camel: Camel) -> List<Offer> {
  view.offers.filter(
    offer => offer.link.camel == camel and offer.link.party(offer.side) == view.seat
  )
}

// The lowest ask, or the highest bid, that others have standing to the seat. Among equal prices,
// it's that of the person listed first on its screen.
pub fn best_offer(view: View, camel: Camel, side: Side) -> Offer? {
  cloth.links_of(view.seat, camel)
    .filter(link => link.party(side.opposite()) == view.seat)
    .filter_map(link => view.standing(link, side).map(price => Offer { link, side, price }))
    .min_by(offer => if side == :sell { offer.price } else { -offer.price })
}

// Whether the best bid beats the best ask by the margin or more.
pub fn can_take_both(view: View, camel: Camel, margin: Margin) -> Bool {
  best_offer(view, camel, :sell) is some(ask)
    and best_offer(view, camel, :buy) is some(bid)
    and bid.price - ask.price >= margin
}
