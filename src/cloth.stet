// The bargaining: offers that are standing, and deals that have been agreed. Prices leave this
// module only in one seat's View, or at the closing call.
import ./camels { Camel, Price }
import ./refusals { Refusal }
import ./seats { Seat }

pub table Side | verb: Str | preposition: Str {
  sell         | "ask"     | "to"
  buy          | "bid"     | "from"
}

pub fn Side.opposite(self) -> Side {
  if self == :sell { :buy } else { :sell }
}

// One step that a camel could take. A broker may promise any camel, and hope to find it later.
pub data Link { camel: Camel, seller: Seat, buyer: Seat }
  where seats.sells_to(seller, buyer) and can_promise(seller, camel)

fn can_promise(seller: Seat, camel: Camel) -> Bool {
  seats.role(seller) == :broker or camel.herder == seller
}

spec fn can_deal(seller: Seat, buyer: Seat, camel: Camel) -> Bool {
  seats.sells_to(seller, buyer) and (seats.role(seller) != :herder or camel.herder == seller)
}

// The link on which `seat` would take this side against `other`.
pub fn Link.between(seat: Seat, side: Side, other: Seat, camel: Camel) -> Link {
  // **Acquaintances.** It exists exactly when one of the two can sell that camel to the other.
  claim succeeds
    == if side == :sell { can_deal(seat, other, camel) } else { can_deal(other, seat, camel) }
  claim if succeeds {
    result.camel == camel and result.party(side) == seat and result.party(side.opposite()) == other
  }

  claim if succeeds {
    result.seller == if side == :sell { seat } else { other }
  }

  (seller, buyer) = if side == :sell { (seat, other) } else { (other, seat) }
  if not seats.are_acquainted(seat, other) { fail Refusal.stranger }
  if not seats.sells_to(seller, buyer) { fail Refusal.wrong_way }
  if not can_promise(seller, camel) { fail Refusal.wrong_herder }
  Link { camel, seller, buyer }
}

pub fn Link.party(self, side: Side) -> Seat {
  if side == :sell { @seller } else { @buyer }
}

pub fn Link.side_of(self, seat: Seat) -> Side {
  require @involves(seat)

  if seat == @seller { :sell } else { :buy }
}

pub fn Link.involves(self, seat: Seat) -> Bool { @seller == seat or @buyer == seat }

// Every link on which a seat could deal in a camel, with its suppliers first.
pub fn links_of(seat: Seat, camel: Camel) -> List<Link> {
  claim every link: Link {
    result.has(link) == (link.camel == camel and link.involves(seat))
  }

  prove every other: Seat { seats.all[other] == other }
  prove every other: Seat {
    seats.suppliers(seat).has(other) == seats.sells_to(other, seat)
  }

  prove every other: Seat {
    seats.customers(seat).has(other) == seats.sells_to(seat, other)
  }

  pairs = seats.suppliers(seat).map(seller => (seller, seat))
    + seats.customers(seat).map(buyer => (seat, buyer))
  prove every link: Link { pairs.has((link.seller, link.buyer)) == link.involves(seat) }
  pairs
    .filter(((seller, _)) => can_promise(seller, camel))
    .map(((seller, buyer)) => Link { camel, seller, buyer })
}

pub data Offer { link: Link, side: Side, price: Price }

// Whether whoever made this offer would be content with that price.
pub fn Offer.allows(self, price: Price) -> Bool {
  if @side == :sell { price >= @price } else { price <= @price }
}

// `number` is its position among all of the day's handshakes.
pub data Deal { link: Link, price: Price, number: Size }

pub type Cloth { offers: List<Offer> = [], deals: List<Deal> = [] }
  claim every i, deal in @deals { deal.number == i }
  // Two people agree on a camel once at most.
  claim every a in @deals, b in @deals {
    if a.link == b.link { a == b }
  }
  // Each side has one price standing on a link at most, and none once they've shaken hands.
  claim every a in @offers, b in @offers {
    if a.link == b.link and a.side == b.side { a == b }
  }
  claim every offer in @offers, deal in @deals { offer.link != deal.link }
  claim every a in @offers, b in @offers { not meet(a, b) }

// The two offers are from the two ends of one link, and the bid is at least the ask.
spec fn meet(a: Offer, b: Offer) -> Bool {
  a.link == b.link
    and a.side != b.side
    and (if a.side == :sell { a.price <= b.price } else { b.price <= a.price })
}

pub fn Cloth.new() -> Cloth { Cloth {} }

// The price that one side has standing on a link.
pub spec fn Cloth.standing(self, link: Link, side: Side) -> Price? {
  opaque

  claim every price: Price {
    (result == price) == @offers.has(Offer { link, side, price })
  }

  claim if result is some(price) { @offers.has(Offer { link, side, price }) }

  @offers.first_where(offer => offer.link == link and offer.side == side)?.price
}

pub spec fn Cloth.agreed(self, link: Link) -> Price? {
  opaque

  claim every deal in @deals {
    if deal.link == link { result == deal.price }
  }

  claim if result is some(price) {
    @deals.any(deal => deal.link == link and deal.price == price)
  }

  @deals.first_where(deal => deal.link == link)?.price
}

// The price to which one side is held on a link, or could be without another word from it.
pub spec fn Cloth.held_to(self, link: Link, side: Side) -> Price? {
  @agreed(link) else @standing(link, side)
}

// What Cloth's own claims say, link by link.
pub proof fn links_are_orderly(bargaining: Cloth) {
  claim every link: Link, side: Side {
    bargaining.agreed(link) is none or bargaining.standing(link, side) is none
  }

  claim every link: Link {
    if bargaining.standing(link, :sell) is some(ask)
        and bargaining.standing(link, :buy) is some(bid) {
      bid < ask
    }
  }
}

// If this offer meets the other side's standing offer, they shake hands at the standing price,
// which is returned. Otherwise it stands, in place of its maker's last one on that link.
pub fn Cloth.offer(edit self, offer: Offer) -> Price? {
  claim succeeds == ((old self).agreed(offer.link) is none)
  claim if fails { identical(self, old self) }

  // **Consent.** A deal is at a price that one side had standing, and no worse for the other side
  // than the one it named. Earlier deals never change.
  claim if succeeds {
    if result is some(price) {
      @deals == old @deals + [Deal { link: offer.link, price, number: old @deals.size }]
        and (old @offers).has(Offer { link: offer.link, side: offer.side.opposite(), price })
        and (if offer.side == :sell { price >= offer.price } else { price <= offer.price })
    } else {
      @deals == old @deals
    }
  }

  // Offers that meet always become a deal.
  claim if succeeds {
    (result is not none) == (old @offers).any(standing => meet(standing, offer))
  }

  // **Offers stand.** Those on every other link are as they were.
  claim every other: Link, end: Side {
    if other != offer.link { @standing(other, end) == (old self).standing(other, end) }
  }

  // On this link, there's now a deal, or else this offer stands and the other side's still does.
  // The claims in src/trading.stet need that in terms of `allows`. The code calls `allows` too, so
  // the claims above compare the prices without it.
  claim if succeeds {
    @agreed(offer.link) == result
      and if (old self).standing(offer.link, offer.side.opposite()) is some(price)
          and offer.allows(price) {
            result == price
          } else {
            result is none
              and @standing(offer.link, offer.side) == offer.price
              and @standing(offer.link, offer.side.opposite())
                == (old self).standing(offer.link, offer.side.opposite())
          }
  }

  // **Secrecy.** Nobody else can tell that it was made.
  claim every seat: Seat {
    if seat != offer.link.seller and seat != offer.link.buyer {
      @seen_by(seat) == (old self).seen_by(seat)
    }
  }

  Offer { link, side, .. } = offer
  proof others_see_no_removal(@offers, link, standing => standing.link != link)
  proof others_see_no_removal(
    @offers,
    link,
    standing => standing.link != link or standing.side != side,
  )
  if @deals.any(deal => deal.link == link) { fail Refusal.already_agreed }

  if standing_price(@offers, link, side.opposite()) is some(price) and offer.allows(price) {
    @offers.retain(standing => standing.link != link)
    @deals.push(Deal { link, price, number: @deals.size })
    return price
  }

  @offers.retain(standing => standing.link != link or standing.side != side)
  @offers.push(offer)
  none
}

// Takes back a standing offer. A deal can't be taken back.
pub fn Cloth.withdraw(edit self, link: Link, side: Side) {
  claim succeeds == ((old self).standing(link, side) is not none)
  claim if fails { identical(self, old self) }
  claim @deals == old @deals

  // **Offers stand.** Every other offer is still there, including the other side's on this link.
  claim every other: Link, end: Side {
    @standing(other, end)
      == if other == link and end == side { none } else { (old self).standing(other, end) }
  }

  // **Secrecy.** Nobody else can tell that it was withdrawn.
  claim every seat: Seat {
    if seat != link.seller and seat != link.buyer { @seen_by(seat) == (old self).seen_by(seat) }
  }

  if standing_price(@offers, link, side) is none { fail Refusal.no_offer }
  proof others_see_no_removal(
    @offers,
    link,
    standing => standing.link != link or standing.side != side,
  )
  @offers.retain(standing => standing.link != link or standing.side != side)
}

// Removing offers from one link changes nothing for a seat that isn't on it.
proof fn others_see_no_removal(offers: [Offer], link: Link, stays: fn(Offer) -> Bool) {
  require every offer in offers { offer.link == link or stays(offer) }

  claim every seat: Seat {
    if not link.involves(seat) {
      offers.filter(stays).filter(offer => offer.link.involves(seat))
        == offers.filter(offer => offer.link.involves(seat))
    }
  }

  if offers.size > 0 {
    others_see_no_removal(offers[..offers.size - 1], link, stays)
  }
}

fn standing_price(offers: [Offer], link: Link, side: Side) -> Price? {
  offers.first_where(offer => offer.link == link and offer.side == side)?.price
}

// A deal as its two people know it. Its number would tell them how often others have dealt.
pub data Terms { link: Link, price: Price }

pub fn Deal.terms(self) -> Terms { Terms { link: @link, price: @price } }

// All that one seat knows of the bargaining.
pub data View { seat: Seat, offers: List<Offer>, deals: List<Terms> }

pub fn Cloth.seen_by(self, seat: Seat) -> View {
  // **Secrecy.** A seat sees its own offers and deals, and nobody else's.
  claim result.seat == seat
  claim result.offers == @offers.filter(it => it.link.seller == seat or it.link.buyer == seat)
  claim result.deals
    == @deals
      .filter(it => it.link.seller == seat or it.link.buyer == seat)
      .map(it => Terms { link: it.link, price: it.price })

  View {
    seat,
    offers: @offers.filter(offer => offer.link.involves(seat)),
    deals: @deals.filter(deal => deal.link.involves(seat)).map(deal => deal.terms()),
  }
}

pub fn View.standing(self, link: Link, side: Side) -> Price? { standing_price(@offers, link, side) }

pub fn View.agreed(self, link: Link) -> Price? {
  @deals.first_where(deal => deal.link == link)?.price
}

// A seat's view has just what the cloth has, on each of its own links.
pub proof fn view_is_true(bargaining: Cloth, seat: Seat) {
  claim every link: Link, side: Side {
    bargaining.seen_by(seat).standing(link, side)
      == if link.involves(seat) { bargaining.standing(link, side) } else { none }
  }

  claim every offer: Offer {
    bargaining.seen_by(seat).offers.has(offer)
      == (offer.link.involves(seat) and bargaining.standing(offer.link, offer.side) == offer.price)
  }

  claim every camel: Camel {
    bargaining.seen_by(seat).deals.any(deal => deal.link.camel == camel) == any link: Link {
      link.camel == camel and link.involves(seat) and bargaining.agreed(link) is not none
    }
  }
}

// Every deal, in the order of their handshakes. This is only for the closing call.
pub fn Cloth.lift(self) -> [Deal] {
  claim result == @deals

  @deals
}

// This cloth has every deal that the earlier one had, unchanged and in the same order.
pub spec fn Cloth.keeps_deals_of(self, earlier: Cloth) -> Bool {
  @deals.size >= earlier.deals.size and every i, deal in earlier.deals { @deals[i] == deal }
}
