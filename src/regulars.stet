// The regulars, who bargain from every seat that no player has. A regular knows only what a player
// in that seat would. It holds out for a large gain in the morning, and for less as the day goes
// on.
import ./camels { Camel, Price }
import ./cloth { Offer, Side, View }
import ./seats { Seat }

// The gain that a regular first asks for on each camel. It's secret, and differs every day, so that
// no single price gives away what a camel is worth to it.
pub type Greed = Int where 18 <= it <= 42

pub fn draw_greed() -> Greed { 18 + Random.below(25) }

// A regular lowers its sights at each stage of the day.
pub const stage_count = 6
pub type Stage = Int where 0 <= it < stage_count

// The two ends go first, so that the brokers have prices to pass on.
pub const turn_order: List<Seat> = seats.all.sorted_by(seat => seats.role(seat) == :broker)

// Returns the offers that a regular makes for one camel on its turn. `secret` is what the camel is
// worth to it.
pub fn offers(view: View, camel: Camel, secret: Price?, greed: Greed, stage: Stage) -> List<Offer> {
  claim every offer in result { offer.link.party(offer.side) == view.seat }
  claim every offer in result { offer.link.camel == camel }
  claim if seats.role(view.seat) != :broker and secret is some(worth) {
    every offer in result { gains_on(offer, worth) }
  }

  hope = greed * (stage_count - stage) / stage_count
  cost = if seats.role(view.seat) == :herder { secret } else { prices(view, camel, :buy).min() }
  income = if seats.role(view.seat) == :buyer { secret } else { prices(view, camel, :sell).max() }

  var made = List<Offer>()
  for link in cloth.links_of(view.seat, camel) {
    side = link.side_of(view.seat)
    heard = view.standing(link, side.opposite())
    price = Price.of(quote(side, heard, cost, income, hope) else continue) else continue
    offer = Offer { link, side, price }
    is_new = view.agreed(link) is none and view.standing(link, side) != price
    if is_new and not could_lose(offer, view, made) { made.push(offer) }
  }

  made
}

pub spec fn gains_on(offer: Offer, worth: Price) -> Bool {
  if offer.side == :sell { offer.price > worth } else { offer.price < worth }
}

// The prices at which the seat could take this side now, or already has.
fn prices(view: View, camel: Camel, side: Side) -> List<Price> {
  cloth.links_of(view.seat, camel)
    .filter(link => link.side_of(view.seat) == side)
    .filter_map(link => view.agreed(link) else view.standing(link, side.opposite()))
}

// A regular agrees to the best prices it has heard if they leave it two thirds of what it hoped
// for. It asks its other acquaintances to beat them, which hints at a private price (NOTES.md).
// Otherwise it names its own, if it has anything to go on. `heard` is this acquaintance's offer.
fn quote(side: Side, heard: Price?, cost: Price?, income: Price?, hope: Int) -> Int? {
  if cost is some(low) and income is some(high) and (high - low) * 3 >= hope * 2 {
    best = if side == :sell { high } else { low }
    if heard == best { return best }
    return if side == :sell { best + hope / 3 } else { best - hope / 3 }
  }

  match side {
    :sell => (try cost) + hope
    :buy => (try income) - hope
  }
}

// Any of a broker's purchases could end up in a chain with any of its sales. So this looks at all
// that it has agreed, has standing or has just offered on the other side.
fn could_lose(offer: Offer, view: View, made: [Offer]) -> Bool {
  other_side = offer.side.opposite()
  agreed = view.deals.map(deal => Offer { link: deal.link, side: other_side, price: deal.price })
  (agreed + view.offers + made).any(other => {
    other.side == other_side
      and other.link.party(other_side) == view.seat
      and other.link.camel == offer.link.camel
      and (if offer.side == :sell {
        offer.price <= other.price
      } else {
        offer.price >= other.price
      })
  })
}
