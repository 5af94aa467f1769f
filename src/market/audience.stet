// Who may be told what. These terms are only for the market's claims, and no code calls them.
part of market

spec fn may_hear(listener: PlayerId, mover: PlayerId, move: Move, market: Market) -> Bool {
  listener == mover
    or (move is (:offer(_, _, other, _) | :withdraw(_, other) | :say(other, _))
      and market.phase is :open(today)
      and market.players.any(
        player => player.id == listener and player.seat is some(seat) and today.names[seat] == other
      ))
    or (move is (:offer(_, camel, _, _) | :withdraw(camel, _) | :pass(camel, _) | :stop_pass(camel))
      and is_near_pass(listener, camel, market))
    or (move is :pass(camel, _) and any seat: Seat {
      is_seated(mover, seat, market.players) and is_next_to(listener, seat, camel, market.players)
    })
}

// The text is the usual words for a handshake that the seat has made, or for an offer to it that's
// been made or withdrawn.
spec fn is_usual_news(seat: Seat, text: Str) -> Bool {
  (last screens.handshake(_, link, side, _) returned line
      and line == text
      and link.party(side) == seat)
    or (last screens.offers_received(_, received) returned line
      and line == text
      and every offer in received { offer.link.party(offer.side.opposite()) == seat })
    or (last screens.withdrawal_received(_, link, side) returned line
      and line == text
      and link.party(side.opposite()) == seat)
}

// Each notice from `start` on is for a player at one end of one of these offers, or next to a pass
// for its camel.
spec fn reach_only_parties(notices: [Notice], start: Int, offers: [Offer], market: Market) -> Bool {
  every at, notice in notices {
    at < start
      or offers.any(
        offer => is_party(notice.to, offer.link, market.players)
          or is_near_pass(notice.to, offer.link.camel, market)
      )
  }
}

spec fn is_seated(id: PlayerId, seat: Seat, players: [Player]) -> Bool {
  players.any(player => player.id == id and player.seat == seat)
}

spec fn is_party(id: PlayerId, link: Link, players: [Player]) -> Bool {
  is_seated(id, link.seller, players) or is_seated(id, link.buyer, players)
}

// The player has this seat, or could deal with it in this camel.
spec fn is_next_to(id: PlayerId, seat: Seat, camel: Camel, players: [Player]) -> Bool {
  any link: Link {
    link.camel == camel and link.involves(seat) and is_party(id, link, players)
  }
}

// The player is passing this camel, or could deal in it with someone who is.
spec fn is_near_pass(id: PlayerId, camel: Camel, market: Market) -> Bool {
  market.phase is :open(today) and any link: Link {
    link.camel == camel and today.trading.has_pass_on(link) and is_party(id, link, market.players)
  }
}
