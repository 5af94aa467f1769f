// Making and withdrawing offers, and telling the two people on each link.
part of market

// Players and regulars both bargain through this. Each acquaintance gets one line for all of the
// offers that are left standing.
fn Market.make_offers(edit self, offers: [Offer]) {
  // **Audience.** The words for an offer or a handshake go only to a seat on its link.
  claim before Market.tell_seat(_, seat, text) {
    is_usual_news(seat, text)
      or (last screens.offer_made(_, offer) returned line
        and line == text
        and offer.link.party(offer.side) == seat)
  }

  claim identical(@players, old @players)
  claim identical(@last_call, old @last_call)
  claim keeps_deals(old @phase, @phase)
  claim reach_only_parties(@notices, old @notices.size, offers, old self)

  var standing = List<Offer>()
  for offer in offers {
    invariant every made in standing { offers.has(made) }
    invariant reach_only_parties(@notices, old @notices.size, offers, old self)
    invariant if (old @phase) is :open(was) {
      @phase is :open(today) and every other: Link {
        not today.trading.has_pass_on(other) or was.trading.has_pass_on(other)
      }
    } else {
      @phase is not :open(_)
    }

    link = offer.link
    (agreed, events) = @open_day().trading.offer(offer)
    if agreed is some(price) {
      @tell_handshake(Terms { link, price })
    } else {
      @tell_seat(link.party(offer.side), screens.offer_made(@open_day(), offer))
      standing.push(offer)
    }

    @tell_events(events)
  }

  for seat in seats.all {
    @tell_offers(seat, standing.filter(offer => offer.link.party(offer.side.opposite()) == seat))
  }
}

fn Market.withdraw(edit self, seat: Seat, camel: Camel, other_name: Str) {
  other = @open_day().acquaintance(seat, other_name)
  side = if seats.sells_to(seat, other) { Side.sell } else { :buy }
  link = Link.between(seat, side, other, camel)
  events = @open_day().trading.withdraw(link, side)
  @tell_withdrawal(link, side)
  @tell_events(events)
}

fn Market.tell_offers(edit self, seat: Seat, received: [Offer]) {
  if screens.offers_received(@open_day(), received) is some(line) { @tell_seat(seat, line) }
}

fn Market.tell_handshake(edit self, terms: Terms) {
  Terms { link, price } = terms
  @tell_seat(link.seller, screens.handshake(@open_day(), link, :sell, price))
  @tell_seat(link.buyer, screens.handshake(@open_day(), link, :buy, price))
}

fn Market.tell_withdrawal(edit self, link: Link, side: Side) {
  @tell_seat(link.party(side), screens.withdrawal_made(@open_day(), link, side))
  @tell_other_of_withdrawal(link, side)
}

fn Market.tell_other_of_withdrawal(edit self, link: Link, side: Side) {
  @tell_seat(link.party(side.opposite()), screens.withdrawal_received(@open_day(), link, side))
}

// ## What the claims say

// **Handshakes last.** A day that was open still is, with all of its deals and the same worths.
spec fn keeps_deals(earlier: Phase, later: Phase) -> Bool {
  match earlier {
    :open(was) => later is :open(today)
      and today.trading.cloth.keeps_deals_of(was.trading.cloth)
      and today.pen == was.pen
    :waiting | :opening(_) => true
  }
}
