// The rules of one pass, by which a broker names a margin once and has prices passed on for them. A
// pass knows only what its broker does.
import ./camels { Camel }
import ./cloth { Offer, View }
import ./refusals { Refusal }
import ./seats { Seat }

// At its widest, it's the gap between the lowest price and the highest.
pub type Margin = Int where 1 <= it <= 998

pub data Pass { seat: Seat, camel: Camel, margin: Margin }

// Why the seat may not pass this camel on, or none if it may.
pub fn refusal(view: View, camel: Camel) -> Refusal? {
  if seats.role(view.seat) != :broker { return :not_broker }
  if view.deals.any(deal => deal.link.camel == camel) { return :already_dealt }
  if not cloth.links_of(view.seat, camel).any(link => link.buyer == view.seat) {
    return :no_supplier
  }

  none
}

// The offers that the seat has standing for a camel.
pub fn own_offers(view: View, camel: Camel) -> List<Offer> {
  view.offers.filter(
    offer => offer.link.camel == camel and offer.link.party(offer.side) == view.seat
  )
}
