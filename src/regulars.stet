// The regulars, who bargain from every seat that no player has. A regular knows only what a player
// in that seat would. It holds out for a large gain in the morning, and for less as the day goes
// on.
import ./camels { Camel, Price }
import ./cloth { Link, Offer, Side, View }
import ./seats { Seat }

// The gain that a regular first asks for on each camel. It's secret, and differs every day, so that
// no single price gives away what a camel is worth to it.
pub type Greed = Int where 18 <= it <= 42

pub fn draw_greed() -> Greed { 18 + Random.below(25) }

// What a regular broker keeps on one camel, on top of its hope. Its quotes fall in even steps, and
// without this they would point to the very price that it has on its other side.
pub type SecretMargin = Int where 1 <= it <= 10

// With one margin for both sides, a bid that went out and came back as an ask would lose its blur.
pub data SecretMargins { buying: SecretMargin, selling: SecretMargin }

// A pair for each camel.
pub fn draw_secret_margins() -> [SecretMargins; 6] {
  var margins = [SecretMargins { buying: 1, selling: 1 }; 6]
  for edit pair in margins {
    pair = SecretMargins { buying: 1 + Random.below(10), selling: 1 + Random.below(10) }
  }

  margins
}

// A regular lowers its sights at each stage of the day.
pub const stage_count = 6
pub type Stage = Int where 0 <= it < stage_count

// The two ends go first, so that the brokers have prices to pass on.
pub const turn_order: List<Seat> = seats.all.sorted_by(seat => seats.role(seat) == :broker)

// Returns the offers that a regular makes for one camel on its turn. `secret` is what the camel is
// worth to it, and only a broker uses `margins`.
pub fn offers(
  view: View,
  camel: Camel,
  secret: Price?,
  greed: Greed,
  margins: SecretMargins,
  stage: Stage,
) -> List<Offer> {
  claim every offer in result { offer.link.party(offer.side) == view.seat }
  claim every offer in result { offer.link.camel == camel }
  claim if seats.role(view.seat) != :broker and secret is some(worth) {
    every offer in result { gains_on(offer, worth) }
  }

  claim every offer in result { is_covered(offer, view, result) }

  // It bargains over each link separately, and only a broker ever holds an offer back.
  claim every offer in result {
    wanted_offer(view, offer.link, secret, greed, margins, stage) == offer
  }

  claim if seats.role(view.seat) != :broker {
    every link in cloth.links_of(view.seat, camel) {
      if wanted_offer(view, link, secret, greed, margins, stage) is some(offer) {
        result.has(offer)
      }
    }
  }

  claim every offer in result { cloth.links_of(view.seat, camel).has(offer.link) }

  var made = List<Offer>()
  for link in cloth.links_of(view.seat, camel) {
    offer = wanted_offer(view, link, secret, greed, margins, stage) else continue
    if not could_lose(offer, view, made) { made.push(offer) }
  }

  made
}

pub spec fn gains_on(offer: Offer, worth: Price) -> Bool {
  if offer.side == :sell { offer.price > worth } else { offer.price < worth }
}

// The seat would gain on this offer, whichever of its deals, its standing offers or the offers in
// `turn` ended up on its other side in a chain.
pub spec fn is_covered(offer: Offer, view: View, turn: [Offer]) -> Bool {
  (every deal in view.deals {
    if meet_at(view.seat, offer.link, deal.link) { gains_on(offer, deal.price) }
  })
    and (every other in view.offers + turn {
      if other.link.party(other.side) == view.seat and meet_at(view.seat, offer.link, other.link) {
        gains_on(offer, other.price)
      }
    })
}

// A camel could reach the seat by one of these links, and leave it by the other.
spec fn meet_at(seat: Seat, a: Link, b: Link) -> Bool {
  a.camel == b.camel
    and ((a.buyer == seat and b.seller == seat) or (a.seller == seat and b.buyer == seat))
}

// Returns none if the regular has nothing to go on, or nothing new to say on this link.
pub fn wanted_offer(
  view: View,
  link: Link,
  secret: Price?,
  greed: Greed,
  margins: SecretMargins,
  stage: Stage,
) -> Offer? {
  side = link.side_of(view.seat)
  hope = greed * (stage_count - stage) / stage_count
  limit = try price_limit(view, link.camel, side, secret, margins)
  price = try Price.of(quote(side, view.standing(link, side.opposite()), limit, hope))
  is_new = view.agreed(link) is none and view.standing(link, side) != price
  if is_new { Offer { link, side, price } } else { none }
}

// The price that a regular adds its hope to when it sells, or takes it from when it buys. It never
// comes from this side's own prices, or one acquaintance would learn what another had agreed.
fn price_limit(
  view: View,
  camel: Camel,
  side: Side,
  secret: Price?,
  margins: SecretMargins,
) -> Int? {
  if seats.role(view.seat) != :broker { return secret }
  match side {
    :sell => (try prices(view, camel, :buy).min()) + margins.selling
    :buy => (try prices(view, camel, :sell).max()) - margins.buying
  }
}

// The prices at which the seat could take this side now, or already has.
fn prices(view: View, camel: Camel, side: Side) -> List<Price> {
  cloth.links_of(view.seat, camel)
    .filter(link => link.side_of(view.seat) == side)
    .filter_map(link => view.agreed(link) else view.standing(link, side.opposite()))
}

// A broker's limit for one side depends only on its dealings on the other.
pub proof fn limit_comes_from_other_side(
  a: View,
  b: View,
  camel: Camel,
  side: Side,
  margins: SecretMargins,
) {
  require a.seat == b.seat
  require every link: Link {
    if link.party(side.opposite()) == a.seat {
      a.agreed(link) == b.agreed(link) and a.standing(link, side) == b.standing(link, side)
    }
  }

  claim price_limit(a, camel, side, none, margins) == price_limit(b, camel, side, none, margins)

  prove every price: Price {
    prices(a, camel, side.opposite()).has(price) == prices(b, camel, side.opposite()).has(price)
  }
}

// A regular agrees to this acquaintance's offer, `heard`, if it leaves two thirds of what it hoped
// for. Otherwise it names its own price.
fn quote(side: Side, heard: Price?, limit: Int, hope: Int) -> Int {
  if heard is some(price) {
    gain = if side == :sell { price - limit } else { limit - price }
    if gain * 3 >= hope * 2 { return price }
  }

  if side == :sell { limit + hope } else { limit - hope }
}

// Any of a broker's purchases could end up in a chain with any of its sales. So this looks at all
// that it has agreed, has standing or has just offered on the other side.
fn could_lose(offer: Offer, view: View, made: [Offer]) -> Bool {
  other_side = offer.side.opposite()
  agreed = view.deals.map(deal => Offer { link: deal.link, side: other_side, price: deal.price })
  (agreed + view.offers + made).any(other => {
    other.side == other_side
      and other.link.party(other_side) == view.seat
      and other.link.camel == offer.link.camel
      and (if offer.side == :sell {
        offer.price <= other.price
      } else {
        offer.price >= other.price
      })
  })
}
