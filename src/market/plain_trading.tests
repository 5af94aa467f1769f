// Plain models of bargaining and of passes, which the market is compared with. They use none of its
// trading code, so that one slip can't change both.
import ../cloth { Side }
import ../seats { Seat }
import ./steps { Favorite, Step, Turn }

// ## Two people

// What there is between two people for one camel.
pub data Haggle { ask: Int? = none, bid: Int? = none, agreed: Int? = none }

// Takes a step, and returns who should be told what. It's empty if the step should be refused.
pub fn Haggle.take_step(edit self, step: Step) -> List<(Int, Text)> {
  (seller, buyer) = step.pair()
  (me, other, camel) = (step.maker, step.other, step.camel.name)
  if @agreed is not none or (seller < 3 and seller != step.camel.herder) { return [] }

  is_sale = step.side == :sell
  (verb, answer) = if is_sale { ("ask", "buy") } else { ("bid", "sell") }
  last = if is_sale { replace(edit @ask, step.price) } else { replace(edit @bid, step.price) }
  price = step.price else {
    if last is none { return [] }
    return [
      (me, "You withdraw your offer to p{other} for {camel}."),
      (other, "p{me} withdraws the offer for {camel}."),
    ]
  }

  if @ask is some(ask) and @bid is some(bid) and ask <= bid {
    agreed = if is_sale { bid } else { ask }
    self = Haggle { agreed }
    ending = "for {agreed}, if a chain settles through you both."
    return [
      (seller, "* Handshake: you sell {camel} to p{buyer} {ending}"),
      (buyer, "* Handshake: you buy {camel} from p{seller} {ending}"),
    ]
  }

  [
    (me, "You {verb} p{other} {price} for {camel}."),
    (other, "p{me} {verb}s {price} for {camel}. To agree: {answer} {camel} p{me} {price}"),
  ]
}

// What `look` should show of it to the seller, and to the buyer.
pub fn Haggle.shown(self, seller: Seat, buyer: Seat) -> (List<Text>, List<Text>) {
  if @agreed is some(price) {
    return (
      ["agreed: you sell to p{buyer} for {price}"],
      ["agreed: you buy from p{seller} for {price}"],
    )
  }

  var to_seller = List<Text>(), to_buyer = List<Text>()
  if @ask is some(price) {
    to_seller.push("you ask p{buyer} {price}")
    to_buyer.push("p{seller} asks {price}")
  }

  if @bid is some(price) {
    to_seller.push("p{buyer} bids {price}")
    to_buyer.push("you bid p{seller} {price}")
  }

  (to_seller, to_buyer)
}

// ## A whole market, with passes

// Twelve players' dealings in one camel, worked out one offer at a time. `told` has what each
// should hear, and `handshakes` has each one's seller, buyer and price, in order.
pub data PlainDay {
  camel: Favorite,
  haggles: Map<(Seat, Seat), Haggle> = Map(),
  margins: Map<Seat, Int> = Map(),
  told: List<(Int, Text)> = [],
  handshakes: List<(Seat, Seat, Int)> = [],
}

// Those to whom the seat could sell the camel, or from whom it could buy it.
fn PlainDay.partners(self, seat: Seat, side: Side) -> List<Seat> {
  if side == :sell { return seats.customers(seat) }
  seats.suppliers(seat).filter(seller => seller >= 3 or seller == @camel.herder)
}

fn PlainDay.price(self, maker: Seat, side: Side, other: Seat) -> Int? {
  if side == :sell { @haggles.get((maker, other))?.ask } else { @haggles.get((other, maker))?.bid }
}

// With whom the seat could best take this side, and at what price.
fn PlainDay.best(self, seat: Seat, side: Side) -> (Seat, Int)? {
  var best: (Seat, Int)? = none
  for other in @partners(seat, side) {
    price = @price(other, side.opposite(), seat) else continue
    if best is some((_, to_beat))
        and (if side == :sell { price <= to_beat } else { price >= to_beat }) {
      continue
    }

    best = (other, price)
  }

  best
}

// Takes a step, and does all that it sets off. Returns false if it should be refused.
fn PlainDay.take_step(edit self, step: Step, is_typed: Bool = false) -> Bool {
  (seller, buyer) = step.pair()
  told = @haggles.get_or_insert((seller, buyer), Haggle {}).take_step(step)
  if told.is_empty() { return false }

  if @haggles[(seller, buyer)].agreed is some(agreed) {
    @told.append(told)
    @handshakes.push((seller, buyer, agreed))
    if @margins.swap_remove(step.other) is not none { @take_best(step.other, step.side) }
  } else {
    @told.append(told.filter(((to, _)) => is_typed or to != step.maker))
    @update_offers(step.other)
  }

  true
}

fn PlainDay.take_best(edit self, seat: Seat, side: Side) {
  (other, price) = @best(seat, side) else panic("a pass made one handshake only")
  expect @take_step(Step { maker: seat, side, other, camel: @camel, price })
}

// Has the seat offer this price, or nothing, to everyone on one side.
fn PlainDay.offer_all(edit self, seat: Seat, side: Side, price: Int?, is_typed: Bool = false) {
  for other in @partners(seat, side) {
    if @price(seat, side, other) == price { continue }
    expect @take_step(Step { maker: seat, side, other, camel: @camel, price }, is_typed)
  }
}

fn PlainDay.update_offers(edit self, seat: Seat) {
  margin = @margins.get(seat) else return
  ask = @best(seat, :buy).map(((_, lowest)) => lowest + margin)
  bid = @best(seat, :sell).map(((_, highest)) => highest - margin)
  for (side, wanted) in [(Side.sell, ask), (Side.buy, bid)] {
    @offer_all(seat, side, if wanted is some(1..=999) { wanted } else { none })
  }
}

fn PlainDay.pass(edit self, seat: Seat, margin: Int) -> Bool {
  has_dealt = @handshakes.any(((seller, buyer, _)) => seller == seat or buyer == seat)
  if seat < 3 or seat > 8 or has_dealt or @partners(seat, :buy).is_empty() { return false }

  if @margins.swap_remove(seat) is none {
    for side in Side.all { @offer_all(seat, side, none, is_typed: true) }
  }

  @told.push((seat, "You pass {@camel.name} on, for a margin of {margin}."))
  if @best(seat, :buy) is some((_, ask))
      and @best(seat, :sell) is some((_, bid))
      and bid - ask >= margin {
    @take_best(seat, :buy)
    @take_best(seat, :sell)
  } else {
    @margins[seat] = margin
    @update_offers(seat)
  }

  true
}

fn PlainDay.stop(edit self, seat: Seat) -> Bool {
  if @margins.swap_remove(seat) is none { return false }
  @told.push((seat, "You stop passing {@camel.name}."))
  for side in Side.all { @offer_all(seat, side, none) }
  true
}

pub fn PlainDay.take_turn(edit self, turn: Turn) -> Bool {
  match turn {
    :step(step) => not @margins.has(step.maker) and @take_step(step, is_typed: true)
    :pass(seat, _, some(margin)) => @pass(seat, margin)
    :pass(seat, _, none) => @stop(seat)
  }
}
