// Proves that what a seat is shown, and what a regular does in it, depends on nothing that the seat
// may not know. Each lemma compares two days that differ only in secrets. Nothing calls them.
import ./camels { Camel }
import ./cloth { Link, Offer, View }
import ./day { Day }
import ./regulars
import ./screens
import ./seats { Seat }

// The two days may differ in anything that isn't listed here, such as other people's worths,
// offers, deals and passes.
pub spec fn look_alike(a: Day, b: Day, seat: Seat) -> Bool {
  a.number == b.number
    and a.names == b.names
    and a.opened_at == b.opened_at
    and a.length == b.length
    and a.beats_played == b.beats_played
    and a.trading.cloth.seen_by(seat) == b.trading.cloth.seen_by(seat)
    and every camel: Camel {
      a.pen.grade(camel) == b.pen.grade(camel)
        and camels.worth_to(seat, camel, a.pen) == camels.worth_to(seat, camel, b.pen)
        and a.trading.margin(seat, camel) == b.trading.margin(seat, camel)
    }
}

// A regular knows only what a player in its seat would, and its own greed and secret margins.
pub proof fn regulars_use_no_secret(a: Day, b: Day, seat: Seat) {
  require look_alike(a, b, seat) and a.greeds[seat] == b.greeds[seat] and not a.is_over()
  require a.secret_margins[seat] == b.secret_margins[seat]

  claim a.regular_offers(seat) == b.regular_offers(seat)

  prove every camel: Camel { a.pen.secret(camel, seat) == b.pen.secret(camel, seat) }
}

// The same offers are standing on this link in both views, and the same deal if there is one.
spec fn stand_alike(a: View, b: View, link: Link) -> Bool {
  a.agreed(link) == b.agreed(link)
    and a.standing(link, :sell) == b.standing(link, :sell)
    and a.standing(link, :buy) == b.standing(link, :buy)
}

// It's the same moment for the same regular, who may have had quite different dealings.
spec fn is_same_regular(a: Day, b: Day, seat: Seat, camel: Camel) -> Bool {
  not a.is_over()
    and a.beats_played == b.beats_played
    and a.greeds[seat] == b.greeds[seat]
    and a.secret_margins[seat] == b.secret_margins[seat]
    and camels.worth_to(seat, camel, a.pen) == camels.worth_to(seat, camel, b.pen)
}

// Whether a regular herder or buyer makes me an offer, or takes mine, depends on its dealings with
// nobody else. A regular takes an offer by making one at the same price.
pub proof fn herders_and_buyers_bargain_separately(a: Day, b: Day, seat: Seat, offer: Offer) {
  require seats.role(seat) != :broker and is_same_regular(a, b, seat, offer.link.camel)
  require stand_alike(a.trading.cloth.seen_by(seat), b.trading.cloth.seen_by(seat), offer.link)

  claim a.regular_offers(seat).has(offer) == b.regular_offers(seat).has(offer)

  prove a.wanted_offer(seat, offer.link) == b.wanted_offer(seat, offer.link)
}

// A regular broker may hold an offer back. But the price that it names to me, or takes from me,
// depends only on its dealings with me and with its other side, and not on those with my rivals.
pub proof fn brokers_use_no_rival_price(a: Day, b: Day, seat: Seat, in_a: Offer, in_b: Offer) {
  require seats.role(seat) == :broker and is_same_regular(a, b, seat, in_a.link.camel)
  require in_a.link == in_b.link
  require every link: Link {
    if link == in_a.link or link.party(in_a.side.opposite()) == seat {
      stand_alike(a.trading.cloth.seen_by(seat), b.trading.cloth.seen_by(seat), link)
    }
  }

  claim if a.regular_offers(seat).has(in_a) and b.regular_offers(seat).has(in_b) { in_a == in_b }

  regulars.limit_comes_from_other_side(
    a.trading.cloth.seen_by(seat),
    b.trading.cloth.seen_by(seat),
    in_a.link.camel,
    in_a.side,
    a.secret_margins[seat][Int(in_a.link.camel)],
  )
}

// Add a claim here, or to the next lemma, for each new screen that's given the day.
pub proof fn screens_show_no_secret(a: Day, b: Day, seat: Seat, now: MonotonicTime) {
  require look_alike(a, b, seat)

  claim screens.opening(a, seat) == screens.opening(b, seat)
  claim screens.look(a, seat, now) == screens.look(b, seat, now)
  claim screens.countdown(a, now) == screens.countdown(b, now)

  prove a.pen.seen_by(seat) == b.pen.seen_by(seat)
}

// These take nothing from the day but its names. The market's claims say who is sent them.
pub proof fn notices_show_no_secret(a: Day, b: Day, offer: Offer, offers: List<Offer>) {
  require a.names == b.names

  claim screens.offer_made(a, offer) == screens.offer_made(b, offer)
  claim screens.offers_received(a, offers) == screens.offers_received(b, offers)
  claim screens.handshake(a, offer.link, offer.side, offer.price)
    == screens.handshake(b, offer.link, offer.side, offer.price)
  claim screens.withdrawal_made(a, offer.link, offer.side)
    == screens.withdrawal_made(b, offer.link, offer.side)
  claim screens.withdrawal_received(a, offer.link, offer.side)
    == screens.withdrawal_received(b, offer.link, offer.side)
}
