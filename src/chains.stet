// Finds the complete chains among a day's deals.
import ./camels { Camel, Price }
import ./cloth { Deal }
import ./seats { Seat }

spec fn follows(next: Deal, previous: Deal) -> Bool {
  next.link.seller == previous.link.buyer and next.link.camel == previous.link.camel
}

// The deals pass one camel from hand to hand, and the last hand is a buyer's.
pub spec fn reaches_a_buyer(route: [Deal]) -> Bool {
  route.size > 0
    and seats.role(route[route.size - 1].link.buyer) == :buyer
    and every i in 1..route.size { follows(route[i], route[i - 1]) }
}

pub spec fn is_complete(route: [Deal]) -> Bool {
  reaches_a_buyer(route) and route[0].link.seller == route[0].link.camel.herder
}

pub type Chain { pub readonly deals: List<Deal> }
  claim is_complete(@deals)

fn Chain.first(self) -> Deal { @deals[0] }

fn Chain.last(self) -> Deal { @deals[@deals.size - 1] }

pub fn Chain.camel(self) -> Camel {
  claim every deal in @deals { deal.link.camel == result }

  @first().link.camel
}

pub fn Chain.herder(self) -> Seat {
  claim result == @camel().herder

  @first().link.seller
}

pub fn Chain.buyer(self) -> Seat {
  claim seats.role(result) == :buyer and @deals.any(deal => deal.link.buyer == result)

  @last().link.buyer
}

pub fn Chain.herder_price(self) -> Price { @first().price }

pub fn Chain.buyer_price(self) -> Price { @last().price }

// The number of the handshake that completed it.
pub fn Chain.completed_at(self) -> Size {
  claim @deals.any(deal => deal.number == result)
  claim every deal in @deals { deal.number <= result }

  @deals.map(deal => deal.number).max() else panic("a chain has a deal")
}

// What one seat makes from one chain. It's negative for a loss.
pub data Share { seat: Seat, amount: Int }

pub fn Share.amount_for(self, seat: Seat) -> Int {
  if @seat == seat { @amount } else { 0 }
}

// What a seat is paid in these deals, less what it pays.
pub spec fn net_cash(deals: [Deal], seat: Seat) -> Int {
  deals.sum(
    deal => price_if(deal.link.seller == seat, deal) - price_if(deal.link.buyer == seat, deal)
  )
}

spec fn price_if(condition: Bool, deal: Deal) -> Int {
  if condition { deal.price } else { 0 }
}

// Each broker's margin, from the herder's end to the buyer's.
pub fn Chain.margins(self) -> List<Share> {
  // **Margins.** They add up to exactly the buyer's price minus the herder's.
  claim result.sum(margin => margin.amount) == @deals[@deals.size - 1].price - @deals[0].price

  // Each is what that broker sold for, less what they bought for.
  claim result.size == @deals.size - 1
  claim every i, margin in result {
    margin.seat == @deals[i].link.buyer and margin.amount == @deals[i + 1].price - @deals[i].price
  }

  // They account for all of the money, apart from the two ends.
  claim every seat: Seat {
    net_cash(@deals, seat)
      == result.sum(margin => margin.amount_for(seat))
        + price_if(@herder() == seat, @first())
        - price_if(@buyer() == seat, @last())
  }

  var margins = List<Share>()
  for i in 1..@deals.size {
    // Each price in the middle is added once and subtracted once, so only the ends remain.
    invariant margins.sum(margin => margin.amount) == @deals[i - 1].price - @deals[0].price

    invariant every seat: Seat {
      net_cash(@deals[..i], seat)
        == margins.sum(margin => margin.amount_for(seat))
          + price_if(@herder() == seat, @first())
          - price_if(@deals[i - 1].link.buyer == seat, @deals[i - 1])
    }

    (bought, sold) = (@deals[i - 1], @deals[i])
    margins.push(Share { seat: sold.link.seller, amount: sold.price - bought.price })
  }

  margins
}

// Returns the complete chains, in the order that they were completed. If one handshake completed
// several, the handshake before it decides, and so on back.
pub fn trace(deals: [Deal]) -> List<Chain> {
  // **Tracing.** It finds every complete chain, and uses only deals that were agreed.
  claim every chain in result { is_made_of(chain.deals, deals) }
  claim every route: List<Deal> {
    if is_complete(route) and is_made_of(route, deals) { result.any(chain => chain.deals == route) }
  }

  claim are_in_order(result)

  var chains = List<Chain>()
  for at, first in deals {
    invariant every route: List<Deal> {
      if is_complete(route) and is_made_of(route, deals) and deals[..at].has(route[0]) {
        chains.any(chain => chain.deals == route)
      }
    }

    if first.link.seller != first.link.camel.herder { continue }
    chains.append(routes_from(first, deals).map(route => Chain { deals: route }))
  }

  chains.sort_by(chain => chain.deals.map(deal => deal.number).sorted().reversed())
  chains.sort_by(chain => chain.completed_at())
  chains
}

pub spec fn are_in_order(chains: [Chain]) -> Bool {
  every i in 0..chains.size, j in 0..i { chains[j].completed_at() <= chains[i].completed_at() }
}

pub spec fn is_made_of(route: [Deal], deals: [Deal]) -> Bool {
  every deal in route { deals.has(deal) }
}

// Every way to a buyer that begins with `first`.
fn routes_from(first: Deal, deals: [Deal]) -> List<List<Deal>> {
  proved require deals.has(first)
  decreases seats.count - first.link.buyer  // A camel only moves to a higher seat.
  claim every route in result {
    reaches_a_buyer(route) and route[0] == first and is_made_of(route, deals)
  }

  claim every route: List<Deal> {
    if reaches_a_buyer(route) and route[0] == first and is_made_of(route, deals) {
      result.has(route)
    }
  }

  if seats.role(first.link.buyer) == :buyer { return [[first]] }

  var rests = List<List<Deal>>()
  for at, next in deals {
    invariant every rest in rests {
      reaches_a_buyer(rest) and is_made_of(rest, deals) and follows(rest[0], first)
    }

    invariant every rest: List<Deal> {
      if reaches_a_buyer(rest)
          and is_made_of(rest, deals)
          and deals[..at].has(rest[0])
          and rest[0].link.seller == first.link.buyer
          and rest[0].link.camel == first.link.camel {
        rests.has(rest)
      }
    }

    if next.link.seller == first.link.buyer and next.link.camel == first.link.camel {
      rests.append(routes_from(next, deals))
    }
  }

  routes = rests.map(rest => [first] + rest)
  prove every route: List<Deal> {
    if reaches_a_buyer(route) and route[0] == first and is_made_of(route, deals) {
      routes.has(route)
    }
  } by {
    prove reaches_a_buyer(route[1..]) and is_made_of(route[1..], deals)
  }

  routes
}
