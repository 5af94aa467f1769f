// Proves that the closing call's text depends only on what it's meant to reveal. Each lemma
// compares two days that agree on that, and may differ in all else. Nothing calls them.
part of results

// They took one camel through the same hands with the same margins, at any prices.
spec fn have_same_margins(a: Chain, b: Chain) -> Bool {
  a.camel() == b.camel()
    and a.herder() == b.herder()
    and a.buyer() == b.buyer()
    and a.margins() == b.margins()
}

// What everyone hears depends on no price, no void handshake, and no worth outside a missed trade.
pub proof fn announcement_shows_no_secret(a: Day, a_close: Closing, b: Day, b_close: Closing) {
  require a.names == b.names
  require a_close.settled.size == b_close.settled.size
  require every i, chain in a_close.settled { have_same_margins(chain, b_close.settled[i]) }
  require a_close.missed == b_close.missed
  require every trade in a_close.missed {
    seats.role(trade.buyer) == :buyer
      and a.pen.worth(trade.camel) == b.pen.worth(trade.camel)
      and a.pen.value(trade.camel, trade.buyer) == b.pen.value(trade.camel, trade.buyer)
  }

  claim if announcement(a, a_close) returns heard {
    if announcement(b, b_close) returns heard_instead { heard == heard_instead }
  }

  prove a_close.settled.map(chain => describe_chain(a.names, chain))
    == b_close.settled.map(chain => describe_chain(b.names, chain))
  prove a_close.missed.map(trade => disclose(trade, a.pen))
    == b_close.missed.map(trade => disclose(trade, b.pen))
}

// A receipt depends only on the seat's own handshakes, and on what became of each.
pub proof fn receipt_shows_no_secret(
  a: Day,
  a_close: Closing,
  b: Day,
  b_close: Closing,
  seat: Seat,
) {
  require a.names == b.names
  require a_close.fates_of(a.trading.cloth.lift(), seat)
    == b_close.fates_of(b.trading.cloth.lift(), seat)

  claim receipt(a, a_close, seat) == receipt(b, b_close, seat)
}

// An unpriced receipt depends on no price: only on who dealt in what, and what became of it.
pub proof fn unpriced_receipt_shows_no_price(
  a: Day,
  a_close: Closing,
  b: Day,
  b_close: Closing,
  seat: Seat,
) {
  require a.names == b.names
  require a_close.fates_of(a.trading.cloth.lift(), seat).map(((deal, fate)) => (deal.link, fate))
    == b_close.fates_of(b.trading.cloth.lift(), seat).map(((deal, fate)) => (deal.link, fate))

  claim unpriced_receipt(a, a_close, seat) == unpriced_receipt(b, b_close, seat)
}

// The standings depend only on the gains and the totals that they show.
pub proof fn standings_show_no_secret(a: Day, b: Day, gains: List<Int>, totals: Map<Name, Int>) {
  require a.names == b.names and a.number == b.number
  require gains.size == seats.count and every name in a.names { totals.has(name) }

  claim standings(a, gains, totals) == standings(b, gains, totals)
}
