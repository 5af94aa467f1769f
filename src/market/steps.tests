// The moves that tests draw at random, in a market where seat i is called "p{i}".
import random
import ../camels { Camel, Price }
import ../cloth { Side }
import ../seats { Seat }

pub type Favorite = Camel where it is :dhudi | :gool  // With only two, steps often meet.

// An offer from one seat to another, or with no price, its withdrawal.
pub data Step { maker: Seat, side: Side, other: Seat, camel: Favorite, price: Price? }
  where if side == :sell { seats.sells_to(maker, other) } else { seats.sells_to(other, maker) }

// The seller, and then the buyer.
pub fn Step.pair(self) -> (Seat, Seat) {
  if @side == :sell { (@maker, @other) } else { (@other, @maker) }
}

pub fn Step.involves(self, seat: Seat) -> Bool { @maker == seat or @other == seat }

pub fn Step.line(self) -> Text {
  match @price {
    some(price) => "{@side.name} {@camel.name} p{@other} {price}"
    none => "withdraw {@camel.name} p{@other}"
  }
}

// What a player does on one turn. A pass with no margin is off.
pub type Turn = step(Step) | pass(seat: Seat, camel: Favorite, margin: Int?)

pub fn Turn.seat(self) -> Seat {
  match self {
    :step(step) => step.maker
    :pass(seat, _, _) => seat
  }
}

pub fn Turn.line(self) -> Text {
  match self {
    :step(step) => step.line()
    :pass(_, camel, some(margin)) => "pass {camel.name} {margin}"
    :pass(_, camel, none) => "pass {camel.name} off"
  }
}

pub fn draw_favorite(edit rng: random.Rng) -> Favorite {
  if rng.below(2) == 0 { :dhudi } else { :gool }
}

// With so few prices, offers often meet exactly, or miss by a shilling.
pub fn draw_step(edit rng: random.Rng) -> Step {
  seller = Seat(rng.below(9))
  customers = seats.customers(seller)
  buyer = customers[rng.below(customers.size)]
  camel = draw_favorite(edit rng)
  side = Side.all[rng.below(2)]
  (maker, other) = if side == :sell { (seller, buyer) } else { (buyer, seller) }
  Step {
    maker,
    side,
    other,
    camel,
    price: if rng.below(4) == 0 { none } else { rng.between(50, 55) },
  }
}

// An offer or a withdrawal that one of the regular's acquaintances makes to it.
pub fn draw_step_toward(regular: Seat, edit rng: random.Rng) -> Step {
  loop {
    step = draw_step(edit rng)
    if step.other == regular {
      return Step { ..step, price: if step.price is none { none } else { rng.between(20, 140) } }
    }
  }
}

// Prices are from `lowest` to 30 above it. Herders and buyers make most of the offers, and asks
// tend to be above bids, so that passes have time to line up.
pub fn draw_turn(edit rng: random.Rng, camel: Favorite, lowest: Int) -> Turn {
  if rng.below(5) < 2 {
    return :pass(rng.between(3, 8), camel, if rng.below(8) == 0 { none } else { rng.between(1, 4) })
  }

  maker = Seat([camel.herder, rng.between(9, 11), rng.between(3, 8)][rng.below(3)])
  side = if maker < 3 or (maker < 9 and rng.below(2) == 0) { Side.sell } else { :buy }
  others = if side == :sell { seats.customers(maker) } else { seats.suppliers(maker) }
  price = lowest + rng.below(29) + if side == :sell { 2 } else { 0 }
  other = others[rng.below(others.size)]
  :step(Step { maker, side, other, camel, price: if rng.below(6) == 0 { none } else { price } })
}
