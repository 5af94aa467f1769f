import ./fixtures { deals_of, hands }

test "a chain may be agreed in any order, and a margin may be a loss" {
  deals =
    deals_of([(:dhudi, 6, 7, 65), (:dhudi, 7, 10, 100), (:dhudi, 0, 3, 50), (:dhudi, 3, 6, 70)])
  [chain] = trace(deals) else panic("there should be one chain")
  expect hands(chain) == [0, 3, 6, 7, 10] and chain.completed_at() == 3
  expect chain.herder_price() == 50 and chain.buyer_price() == 100
  expect chain.margins().map(margin => (margin.seat, margin.amount)) == [(3, 20), (6, -5), (7, 35)]
}

test "a chain needs its herder, its buyer, and the same camel all the way" {
  expect trace([]).is_empty()
  expect trace(deals_of([(:dhudi, 4, 7, 60), (:dhudi, 7, 10, 70)])).is_empty()
  expect trace(deals_of([(:dhudi, 0, 4, 50), (:dhudi, 4, 7, 60)])).is_empty()
  expect trace(deals_of([(:dhudi, 0, 4, 50), (:cawlo, 4, 9, 60)])).is_empty()
  expect trace(deals_of([(:dhudi, 0, 3, 50), (:dhudi, 4, 9, 60)])).is_empty()
}

test "the chain that's finished first comes first, whichever was begun first" {
  deals = deals_of([
    (:dhudi, 0, 3, 50),
    (:dhudi, 3, 6, 60),
    (:dhudi, 0, 4, 50),
    (:dhudi, 4, 9, 60),
    (:dhudi, 6, 10, 99),
  ])
  expect trace(deals).map(hands) == [[0, 4, 9], [0, 3, 6, 10]]
}

test "when one handshake completes two chains, the one that was waiting longer comes first" {
  deals = deals_of([(:gool, 4, 7, 60), (:gool, 4, 9, 60), (:gool, 7, 11, 99), (:gool, 1, 4, 50)])
  expect trace(deals).map(hands) == [[1, 4, 9], [1, 4, 7, 11]]
}
