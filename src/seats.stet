// The twelve seats of a market, and who knows whom.
//
// The seats are in four rows of three: herders, inland brokers, port brokers and buyers.
pub const row_size = 3
pub const row_count = 4
pub const count = row_size * row_count

pub type Seat = Int where 0 <= it < count
pub type Role = herder | broker | buyer

pub table role(seat: Seat) -> Role {
  0..=2 => :herder
  3..=8 => :broker
  else  => :buyer
}

// The only pairs that can deal with each other. Each seat knows the one below it, in the same
// column. 4 has a short cut to a buyer, and 6 can go the long way round, through 7.
pub table sells_to(seller: Seat, buyer: Seat) -> Bool {
  0 | 3 or 4       => true
  1 | 4 or 5       => true
  2 | 5 or 3       => true
  3 | 6 or 8       => true
  4 | 7 or 9       => true
  5 | 8            => true
  6 | 9 or 10 or 7 => true
  7 | 10 or 11     => true
  8 | 11 or 9      => true
  _ | _            => false
}

// A camel only moves to a higher seat, so it can't come back to someone who has passed it on.
claim every seller: Seat, buyer: Seat {
  if sells_to(seller, buyer) {
    seller < buyer and role(seller) != :buyer and role(buyer) != :herder
  }
}

pub const all: List<Seat> = List.filled_by(count, i => Seat(i))
pub const buyers: [Seat; 3] = [9, 10, 11]

pub fn customers(seat: Seat) -> List<Seat> { all.filter(other => sells_to(seat, other)) }

pub fn suppliers(seat: Seat) -> List<Seat> { all.filter(other => sells_to(other, seat)) }

pub fn are_acquainted(a: Seat, b: Seat) -> Bool { sells_to(a, b) or sells_to(b, a) }

// Decides the order of a player's jobs. They get a free one as they join a market, and have it for
// as long as they stay. `Market.place_for` says which one.
pub type Place = Int where 0 <= it < count
pub const places: List<Place> = List.filled_by(count, i => Place(i))

// Everyone moves down a row each day, so in four days each has had every job. Places fill a column
// at a time, so that a few friends deal with each other, and the first begins as a broker.
// `column_shift` turns the columns, so that a place doesn't always have the same acquaintances.
pub fn seat_for(place: Place, days_played: Size, column_shift: Size) -> Seat {
  row = (place + 1 + days_played) % row_count
  column = (place / row_count + column_shift) % row_size
  row * row_size + column
}
