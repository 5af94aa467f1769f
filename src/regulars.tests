import ./cloth { Cloth, Link }

// What the seat would offer for dhudi with a greed of 30, as each side, other seat and price.
fn plan(
  bargaining: Cloth,
  seat: Seat,
  secret: Price?,
  stage: Stage,
  margins: SecretMargins = SecretMargins { buying: 4, selling: 4 },
) -> List<(Side, Seat, Price)> {
  offers(bargaining.seen_by(seat), :dhudi, secret, 30, margins, stage)
    .map(offer => (offer.side, offer.link.party(offer.side.opposite()), offer.price))
}

fn cloth_with(steps: [(Seat, Side, Seat, Price)]) -> Cloth {
  var made = Cloth()
  for (seat, side, other, price) in steps {
    _ = made.offer(Offer { link: Link.between(seat, side, other, :dhudi), side, price })
  }

  made
}

test "a herder asks less as the day goes on, and a buyer bids more" {
  expect plan(Cloth(), 0, 50, 0) == [(:sell, 3, 80), (:sell, 4, 80)]
  expect plan(Cloth(), 0, 50, 5) == [(:sell, 3, 55), (:sell, 4, 55)]
  expect plan(Cloth(), 11, 100, 0) == [(:buy, 7, 70), (:buy, 8, 70)]
  expect plan(Cloth(), 11, 100, 5) == [(:buy, 7, 95), (:buy, 8, 95)]
}

test "haggling pays, up to a point" {
  expect plan(cloth_with([(3, :buy, 0, 70)]), 0, 50, 0).has((:sell, 3, 70))
  expect plan(cloth_with([(3, :buy, 0, 69)]), 0, 50, 0).has((:sell, 3, 80))
}

test "a broker passes prices on with its margin, and takes both once they're far enough apart" {
  expect plan(Cloth(), 5, none, 0).is_empty()
  heard = cloth_with([(0, :sell, 4, 80), (9, :buy, 4, 94)])
  expect plan(heard, 4, none, 0) == [(:buy, 0, 60), (:sell, 7, 114), (:sell, 9, 114)]
  expect plan(heard, 4, none, 3) == [(:buy, 0, 80), (:sell, 7, 99), (:sell, 9, 94)]
}

test "a broker keeps one secret margin when it buys, and the other when it sells" {
  heard = cloth_with([(0, :sell, 4, 80), (9, :buy, 4, 94)])
  expect plan(heard, 4, none, 0, SecretMargins { buying: 2, selling: 9 })
    == [(:buy, 0, 62), (:sell, 7, 119), (:sell, 9, 119)]
}

test "a broker takes an ask only if it leaves its secret margin, and two thirds of its hope" {
  ask = each(76, 77)
  heard = cloth_with([(9, :buy, 4, 100), (4, :sell, 9, 100), (0, :sell, 4, ask)])
  expect plan(heard, 4, none, 0)[0] == (:buy, 0, if ask == 76 { 76 } else { 66 })
}

test "a broker won't sell for less than the dearest purchase that it has agreed" {
  bought = cloth_with([(4, :sell, 7, 50), (7, :buy, 4, 50), (6, :sell, 7, 95), (7, :buy, 6, 95)])
  expect plan(bought, 7, none, 0).is_empty()
}

test "a broker won't sell for less than a bid that it has standing" {
  bid = each(73, 74)
  heard = cloth_with([(4, :sell, 7, 40), (7, :buy, 6, bid)])
  expect plan(heard, 7, none, 0) == if bid == 73 { [(:sell, 10, 74), (:sell, 11, 74)] } else { [] }
}

test "a broker won't sell for less than a bid that it makes on the same turn" {
  heard = cloth_with([(4, :sell, 7, 40), (10, :buy, 7, 300)])
  expect plan(heard, 7, none, 0) == [(:buy, 4, 40), (:buy, 6, 266), (:sell, 10, 300)]
}

test "a regular quotes one acquaintance as if it hadn't agreed with another" {
  sold = cloth_with([(3, :buy, 0, 83), (0, :sell, 3, 83)])
  expect plan(sold, 0, 50, 0) == [(:sell, 4, 80)]
  expect plan(sold, 0, 50, 5) == [(:sell, 4, 55)]
}
