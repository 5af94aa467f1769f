const link = Link { camel: :dhudi, seller: 0, buyer: 3 }

fn Cloth.ask(edit self, price: Price) -> Price? { @offer(Offer { link, side: :sell, price }) }

fn Cloth.bid(edit self, price: Price) -> Price? { @offer(Offer { link, side: :buy, price }) }

expect Link.between(3, :buy, 0, :dhudi) == link
expect Link.between(0, :sell, 5, :dhudi) fails :stranger
expect Link.between(3, :sell, 3, :dhudi) fails :stranger
expect Link.between(3, :sell, 0, :dhudi) fails :wrong_way
expect Link.between(3, :buy, 0, :siigo) fails :wrong_herder

test "two people haggle until their prices meet, and then the deal is fixed" {
  var cloth = Cloth()
  expect cloth.ask(90) is none and cloth.bid(60) is none and cloth.ask(61) is none
  expect cloth.bid(61) == 61
  expect cloth.seen_by(0).agreed(link) == 61 and cloth.seen_by(0).offers.is_empty()
  expect cloth.ask(70) fails :already_agreed
  expect cloth.withdraw(link, :buy) fails :no_offer
}

test "an offer that goes past the standing price gets the standing price" {
  var asked_first = Cloth(), bid_first = Cloth()
  expect asked_first.ask(50) is none and asked_first.bid(80) == 50
  expect bid_first.bid(80) is none and bid_first.ask(50) == 80
}

test "an offer that was raised or withdrawn can't be taken" {
  var cloth = Cloth()
  expect cloth.ask(50) is none and cloth.ask(70) is none and cloth.bid(50) is none
  cloth.withdraw(link, :sell)
  expect cloth.bid(70) is none and cloth.lift().is_empty()
}

test "only the two people on a link see its prices" {
  var cloth = Cloth()
  _ = cloth.ask(50)
  expect seats.all.filter(seat => cloth.seen_by(seat).standing(link, :sell) == 50) == [0, 3]
  _ = cloth.bid(50)
  expect seats.all.filter(seat => cloth.seen_by(seat).agreed(link) == 50) == [0, 3]
}

test "my view doesn't show that others shook hands before I did" {
  var busy = Cloth(), quiet = Cloth()
  other_link = Link { camel: :gool, seller: 1, buyer: 5 }
  for side in Side.all { _ = busy.offer(Offer { link: other_link, side, price: 80 }) }
  expect busy.ask(50) is none and busy.bid(50) == 50
  expect quiet.ask(50) is none and quiet.bid(50) == 50
  expect busy.seen_by(0) == quiet.seen_by(0)
}
