fn can_reach(from: Seat, to: Seat) -> Bool {
  from == to or customers(from).any(next => can_reach(next, to))
}

test "everyone has two to four acquaintances" {
  seat = each(all)
  expect 2 <= all.count(other => are_acquainted(seat, other)) <= 4
}

test "every herder can reach every buyer, but only through brokers" {
  herder = each(all.filter(seat => role(seat) == :herder))
  buyer = each(buyers)
  expect can_reach(herder, buyer) and not are_acquainted(herder, buyer)
}

test "no two places share a seat" {
  days_played = each(0..4)
  shift = each(0..3)
  expect all.map(place => seat_for(place, days_played, shift)).sorted() == all
}

test "in four days, each place herds once, brokers twice and buys once" {
  place = each(all)
  roles = List.filled_by(4, day => role(seat_for(place, day, day * 2)).name)
  expect roles.sorted() == ["broker", "broker", "buyer", "herder"]
}

test "the first four players make a whole chain" {
  days_played = each(0..4)
  shift = each(0..3)
  column = List.filled_by(4, place => seat_for(place, days_played, shift)).sorted()
  for i in 1..4 { expect sells_to(column[i - 1], column[i]) }
}

expect all.filter(seat => role(seat) == :buyer) == buyers
