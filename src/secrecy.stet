// Proves that what a seat is shown, and what a regular does in it, depends on nothing that the seat
// may not know. Each lemma compares two days that differ only in secrets. Nothing calls them.
import ./camels { Camel }
import ./cloth { Offer }
import ./day { Day }
import ./screens
import ./seats { Seat }

// The two days may differ in anything that isn't listed here, such as other people's worths, offers
// and deals.
pub spec fn look_alike(a: Day, b: Day, seat: Seat) -> Bool {
  a.number == b.number
    and a.names == b.names
    and a.opened_at == b.opened_at
    and a.length == b.length
    and a.beats_played == b.beats_played
    and a.cloth.seen_by(seat) == b.cloth.seen_by(seat)
    and every camel: Camel {
      a.pen.grade(camel) == b.pen.grade(camel)
        and camels.worth_to(seat, camel, a.pen) == camels.worth_to(seat, camel, b.pen)
    }
}

// A regular knows only what a player in its seat would, and its own greed.
pub proof fn regulars_use_no_secret(a: Day, b: Day, seat: Seat) {
  require look_alike(a, b, seat) and a.greeds[seat] == b.greeds[seat] and not a.is_over()

  claim a.regular_offers(seat) == b.regular_offers(seat)

  prove every camel: Camel { a.pen.secret(camel, seat) == b.pen.secret(camel, seat) }
}

// Add a claim here, or to the next lemma, for each new screen that's given the day.
pub proof fn screens_show_no_secret(a: Day, b: Day, seat: Seat, now: MonotonicTime) {
  require look_alike(a, b, seat)

  claim screens.opening(a, seat) == screens.opening(b, seat)
  claim screens.look(a, seat, now) == screens.look(b, seat, now)
  claim screens.countdown(a, now) == screens.countdown(b, now)

  prove a.pen.seen_by(seat) == b.pen.seen_by(seat)
}

// These take nothing from the day but its names. src/market.stet proves who is sent them.
pub proof fn notices_show_no_secret(a: Day, b: Day, offer: Offer, offers: List<Offer>) {
  require a.names == b.names

  claim screens.offer_made(a, offer) == screens.offer_made(b, offer)
  claim screens.offers_received(a, offers) == screens.offers_received(b, offers)
  claim screens.handshake(a, offer.link, offer.side, offer.price)
    == screens.handshake(b, offer.link, offer.side, offer.price)
}
