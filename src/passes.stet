// The rules of one pass, by which a broker names a margin once and has prices passed on for them. A
// pass knows only what its broker does.
import ./camels { Camel, Price }
import ./cloth { Link, Offer, Side, View }
import ./refusals { Refusal }
import ./seats { Seat }

// At its widest, it's the gap between the lowest price and the highest.
pub type Margin = Int where 1 <= it <= 998

pub data Pass { seat: Seat, camel: Camel, margin: Margin }

// Why the seat may not pass this camel on, or none if it may.
pub fn refusal(view: View, camel: Camel) -> Refusal? {
  if seats.role(view.seat) != :broker { return :not_broker }
  if view.deals.any(deal => deal.link.camel == camel) { return :already_dealt }
  if links_on(view.seat, camel, :buy).is_empty() { return :no_supplier }
  none
}

// The links on which a seat could take this side, in the order of its screen.
pub fn links_on(seat: Seat, camel: Camel, side: Side) -> List<Link> {
  cloth.links_of(seat, camel).filter(link => link.party(side) == seat)
}

// The offers that the seat has standing for a camel.
pub fn own_offers(view: View, camel: Camel) -> List<Offer> {
  view.offers.filter(
    offer => offer.link.camel == camel and offer.link.party(offer.side) == view.seat
  )
}

// The lowest ask, or the highest bid, that others have standing to the seat. Among equal prices,
// it's that of the person listed first on its screen.
pub fn best_offer(view: View, camel: Camel, side: Side) -> Offer? {
  links_on(view.seat, camel, side.opposite())
    .filter_map(link => view.standing(link, side).map(price => Offer { link, side, price }))
    .min_by(offer => if side == :sell { offer.price } else { -offer.price })
}

// What a pass asks each customer, or bids each supplier. Returns none if it has no price to go by,
// or if the result isn't a price.
pub fn quote(view: View, camel: Camel, side: Side, margin: Margin) -> Price? {
  best = try best_offer(view, camel, side)
  Price.of(if side == :sell { best.price + margin } else { best.price - margin })
}

// Whether the best bid beats the best ask by the margin or more.
pub fn can_take_both(view: View, camel: Camel, margin: Margin) -> Bool {
  best_offer(view, camel, :sell) is some(ask)
    and best_offer(view, camel, :buy) is some(bid)
    and bid.price - ask.price >= margin
}
