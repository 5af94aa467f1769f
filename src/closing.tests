import ./camels { Price }
import ./fixtures { deals_of, hands, plain_pen, shuffled_deals, varied_pen }

fn gains(closing: Closing, pen: Pen = plain_pen) -> List<Int> {
  seats.all.map(seat => closing.gain(seat, pen))
}

test "a complete chain pays everyone in it, and a broken one pays nobody" {
  deals = deals_of([(:dhudi, 0, 4, 50), (:dhudi, 4, 9, 75), (:idin, 2, 5, 60), (:idin, 5, 8, 70)])
  expect gains(close(deals, plain_pen)) == [10, 0, 0, 0, 25, 0, 0, 0, 0, 25, 0, 0]
}

test "a camel goes to the first chain that was completed, even if a later one pays more" {
  deals = deals_of([(:gool, 1, 4, 50), (:gool, 4, 7, 99), (:gool, 4, 9, 55), (:gool, 7, 10, 110)])
  closing = close(deals, plain_pen)
  expect closing.settled.map(hands) == [[1, 4, 9]] and closing.beaten.map(hands) == [[1, 4, 7, 10]]
  expect gains(closing) == [0, 10, 0, 0, 5, 0, 0, 0, 0, 45, 0, 0]
}

test "a camel whose first buyer is full goes to the next" {
  var steps = List<(Camel, Seat, Seat, Price)>()
  for camel in [Camel.dhudi, :cawlo, :gool] {
    steps.append([(camel, camel.herder, 4, 50), (camel, 4, 9, 60)])
  }

  steps.append([(:gool, 4, 7, 60), (:gool, 7, 10, 70)])
  closing = close(deals_of(steps), plain_pen)
  expect closing.settled.map(chain => (chain.camel(), chain.buyer()))
    == [(:dhudi, 9), (:cawlo, 9), (:gool, 10)]

  // 9 is full, and 11 values a camel no more than its herder does.
  expect closing.missed.map(trade => (trade.camel, trade.buyer))
    == [(:siigo, 10), (:xiito, 10), (:idin, 10)]
}

// `fates` has one for each deal.
data ModelClosing {
  settled: List<List<Deal>>,
  fates: List<Fate>,
  gains: List<Int>,
  missed: List<Trade>,
}

// Lists every path from a herder to a buyer, and then settles them with cash, deal by deal. It
// reads the appraisals itself, and not through the pen's lookups.
fn model(deals: [Deal], pen: Pen) -> ModelClosing {
  var unfinished = List<List<Deal>>(), paths = List<List<Deal>>()
  for deal in deals {
    if deal.link.seller < 3 { unfinished.push([deal]) }
  }

  while unfinished.pop() is some(path) {
    end = path[path.size - 1].link
    if end.buyer >= 9 { paths.push(path) }
    for deal in deals {
      if deal.link.camel == end.camel and deal.link.seller == end.buyer {
        unfinished.push(path + [deal])
      }
    }
  }

  // With a bit for each handshake, the latest counts most, and then the one before it.
  paths.sort_by(path => {
    var bits = i128(0)
    for deal in path { bits += i128(1) << deal.number }
    bits
  })

  var settled = List<List<Deal>>(), cash = List.filled(12, 0)
  var sold = Set<Camel>(), bought = List.filled(12, 0)
  var fates = List.filled(deals.size, Fate.never_completed)
  for path in paths {
    for deal in path { fates[deal.number] = :beaten }
  }

  for path in paths {
    end = path[path.size - 1].link
    if sold.has(end.camel) or bought[end.buyer] == 2 { continue }
    _ = sold.add(end.camel)
    bought[end.buyer] += 1
    appraisal = pen.appraisals[Int(end.camel)]
    cash[path[0].link.seller] -= appraisal.worth
    cash[end.buyer] += appraisal.values[end.buyer - 9]
    for deal in path {
      cash[deal.link.seller] += deal.price
      cash[deal.link.buyer] -= deal.price
      fates[deal.number] = :settled
    }

    settled.push(path)
  }

  var missed = List<Trade>()
  for at, appraisal in pen.appraisals {
    camel = Camel.all[at]
    for buyer in 9..12 {
      is_good = appraisal.values[buyer - 9] > appraisal.worth
      if is_good and not sold.has(camel) and bought[buyer] < 2 {
        missed.push(Trade { camel, buyer })
      }
    }
  }

  ModelClosing { settled, fates, gains: cash, missed }
}

test "the closing call agrees with a plain model, from no deals to every possible one" {
  for seed in 0..1000 {
    all_deals = shuffled_deals(seed)
    deals = all_deals[..seed % (all_deals.size + 1)]
    pen = varied_pen(seed)
    (closing, expected) = (close(deals, pen), model(deals, pen))
    expect closing.settled.map(chain => chain.deals) == expected.settled
    expect deals.map(deal => closing.fate(deal)) == expected.fates
    expect gains(closing, pen) == expected.gains
    expect closing.missed == expected.missed
  }
}
