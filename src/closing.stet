// The closing call: which chains settle, what each seat gains, and which trades were missed.
import ./camels { Camel, Pen }
import ./chains { Chain, Share }
import ./cloth { Deal, Terms }
import ./seats { Seat }

pub const camels_per_buyer = 2

// A camel going from its herder to a buyer, by any path.
pub data Trade { camel: Camel, buyer: Seat }

const all_trades: List<Trade> =
  Camel.all.flat_map(camel => seats.buyers.map(buyer => Trade { camel, buyer }))

// `beaten` has the complete chains that didn't settle. Both lists are in order of completion. A
// trade is `missed` if its camel is unsold, and its buyer has room and values it above its herder.
pub data Closing { settled: List<Chain>, beaten: List<Chain>, missed: List<Trade> }

pub fn close(deals: [Deal], pen: Pen) -> Closing {
  // **One buyer.** No camel is sold twice, and no buyer gets more than they have room for.
  claim every camel: Camel { result.settled.count(chain => chain.camel() == camel) <= 1 }
  claim every buyer: Seat { result.settled.count(chain => chain.buyer() == buyer) <= 2 }

  // **Order.** A complete chain settles, unless chains that were completed no later have taken its
  // camel or filled its buyer. Nothing else settles.
  claim every chain in chains.trace(deals) {
    result.settled.has(chain) or was_beaten(chain, result.settled)
  }

  claim every chain in result.settled { chains.is_made_of(chain.deals, deals) }
  claim chains.are_in_order(result.settled)

  // **Beaten chains.** They're the complete chains that didn't settle, and each did lose that way.
  claim is_permutation(result.settled + result.beaten, chains.trace(deals))
  claim every chain in result.beaten { was_beaten(chain, result.settled) }

  // **Missed trades.** All are revealed, and none of them had a complete chain.
  claim every camel: Camel, buyer: Seat {
    result.missed.has(Trade { camel, buyer }) == is_missed(camel, buyer, result.settled, pen)
  }

  claim every trade in result.missed, chain in chains.trace(deals) {
    not (chain.camel() == trade.camel and chain.buyer() == trade.buyer)
  }

  (settled, beaten) = take_in_order(chains.trace(deals))
  Closing { settled, beaten, missed: missed_trades(settled, pen) }
}

spec fn was_beaten(chain: Chain, settled: [Chain]) -> Bool {
  settled.any(
    rival => rival.camel() == chain.camel() and rival.completed_at() <= chain.completed_at()
  )
    or settled.count(
      rival => rival.buyer() == chain.buyer() and rival.completed_at() <= chain.completed_at()
    ) >= 2
}

spec fn is_missed(camel: Camel, buyer: Seat, settled: [Chain], pen: Pen) -> Bool {
  seats.role(buyer) == :buyer
    and pen.value(camel, buyer) > pen.worth(camel)
    and not settled.any(chain => chain.camel() == camel)
    and settled.count(chain => chain.buyer() == buyer) < 2
}

// Whether these settled chains leave the camel unsold, and the buyer with room for it.
fn is_open(camel: Camel, buyer: Seat, settled: [Chain]) -> Bool {
  not settled.any(chain => chain.camel() == camel)
    and settled.count(chain => chain.buyer() == buyer) < camels_per_buyer
}

// Returns the chains that settle, and those that don't.
fn take_in_order(complete: [Chain]) -> (List<Chain>, List<Chain>) {
  proved require chains.are_in_order(complete)
  claim chains.are_in_order(result.0)
  claim is_permutation(result.0 + result.1, complete)
  claim every chain in result.1 { was_beaten(chain, result.0) }
  claim every camel: Camel { result.0.count(chain => chain.camel() == camel) <= 1 }
  claim every buyer: Seat { result.0.count(chain => chain.buyer() == buyer) <= 2 }
  claim every chain in result.0 { complete.has(chain) }
  claim every chain in complete { result.0.has(chain) or was_beaten(chain, result.0) }
  claim every chain in complete {
    not is_open(chain.camel(), chain.buyer(), result.0) or result.0.has(chain)
  }

  var settled = List<Chain>(), beaten = List<Chain>()
  for at, chain in complete {
    invariant every earlier in settled { complete[..at].has(earlier) }
    invariant chains.are_in_order(settled)
    invariant is_permutation(settled + beaten, complete[..at])
    invariant every earlier in beaten { was_beaten(earlier, settled) }
    invariant every earlier in complete[..at] {
      settled.has(earlier) or was_beaten(earlier, settled)
    }

    if is_open(chain.camel(), chain.buyer(), settled) {
      settled.push(chain)
    } else {
      prove every rival in settled { rival.completed_at() <= chain.completed_at() }
      prove was_beaten(chain, settled)
      beaten.push(chain)
    }
  }

  (settled, beaten)
}

fn missed_trades(settled: [Chain], pen: Pen) -> List<Trade> {
  claim every camel: Camel, buyer: Seat {
    result.has(Trade { camel, buyer }) == is_missed(camel, buyer, settled, pen)
  }

  prove every camel: Camel, buyer: Seat {
    all_trades.has(Trade { camel, buyer }) == (seats.role(buyer) == :buyer)
  }

  all_trades.filter(trade => {
    pen.value(trade.camel, trade.buyer) > pen.worth(trade.camel)
      and is_open(trade.camel, trade.buyer, settled)
  })
}

// What became of one handshake.
pub type Fate = settled | beaten | never_completed

pub fn Closing.fate(self, deal: Deal) -> Fate {
  if @settled.any(chain => chain.deals.has(deal)) { return :settled }
  if @beaten.any(chain => chain.deals.has(deal)) { :beaten } else { :never_completed }
}

// One seat's handshakes, each with what became of it.
pub fn Closing.fates_of(self, deals: [Deal], seat: Seat) -> List<(Terms, Fate)> {
  claim result == deals
    .filter(it => it.link.seller == seat or it.link.buyer == seat)
    .map(it => (Terms { link: it.link, price: it.price }, @fate(it)))

  deals.filter(deal => deal.link.involves(seat)).map(deal => (deal.terms(), @fate(deal)))
}

// **Fates.** A handshake is called settled exactly when it's paid, and never completed exactly when
// no complete chain runs through it. Otherwise every chain through it was beaten.
pub proof fn fates_are_true(deals: [Deal], pen: Pen, deal: Deal, outcome: Closing) {
  require outcome == close(deals, pen)

  claim (outcome.fate(deal) == :settled) == outcome.settled.any(chain => chain.deals.has(deal))
  claim (outcome.fate(deal) == :never_completed) == not is_in_a_complete_chain(deal, deals)
  claim if outcome.fate(deal) == :beaten {
    every chain in chains.trace(deals) {
      if chain.deals.has(deal) { was_beaten(chain, outcome.settled) }
    }
  }
}

spec fn is_in_a_complete_chain(deal: Deal, deals: [Deal]) -> Bool {
  any route: List<Deal> {
    chains.is_complete(route) and chains.is_made_of(route, deals) and route.has(deal)
  }
}

// What everyone in a chain makes if it settles: the herder, each broker, and then the buyer.
fn shares(chain: Chain, pen: Pen) -> List<Share> {
  // Between them, they make exactly what the camel gained by changing hands.
  claim result.sum(share => share.amount)
    == pen.value(chain.camel(), chain.buyer()) - pen.worth(chain.camel())
  claim every seat: Seat {
    result.sum(share => share.amount_for(seat)) == due(chain, seat, pen)
  }

  camel = chain.camel()
  herder = Share { seat: chain.herder(), amount: chain.herder_price() - pen.worth(camel) }
  buyer = Share {
    seat: chain.buyer(),
    amount: pen.value(camel, chain.buyer()) - chain.buyer_price(),
  }

  [herder] + chain.margins() + [buyer]
}

// What a seat has made from the day.
pub fn Closing.gain(self, seat: Seat, pen: Pen) -> Int {
  // **Whole or untouched.** Every deal in a settled chain is paid, and no other deal is.
  claim result == @settled.sum(chain => due(chain, seat, pen))
  claim if not @settled.any(chain => chain.deals.any(deal => deal.link.involves(seat))) {
    result == 0
  }

  var total = 0
  for at, chain in @settled {
    invariant total == @settled[..at].sum(earlier => due(earlier, seat, pen))

    total += shares(chain, pen).sum(share => share.amount_for(seat))
  }

  total
}

// What a seat is paid in a chain, less what it pays, with the camel's worth if it gains or loses
// it.
spec fn due(chain: Chain, seat: Seat, pen: Pen) -> Int {
  chains.net_cash(chain.deals, seat)
    - (if seat == chain.herder() { pen.worth(chain.camel()) } else { 0 })
    + (if seat == chain.buyer() { pen.value(chain.camel(), seat) } else { 0 })
}
