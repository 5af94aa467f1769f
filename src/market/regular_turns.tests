import random
import ../chains
import ../fixtures { read_number }
import ../regulars { SecretMargins }
import ./steps { Step, draw_step_toward }

// Plays a day in which the only player does nothing, and returns it as it stood at the last beat.
fn day_among_regulars() -> Day {
  var market = market_of(1)
  market.send(0, "ready")
  market.advance(market.open_day().opened_at + 3m - 1ms)
  market.open_day()
}

// Lets the rest of the day go by, and returns each price that the player was told for the camel.
fn Market.listen(edit self, player: Int, camel: Camel) -> List<Int> {
  _ = @take_notices()
  @advance(@open_day().opened_at + 3m - 1ms)
  @transcript(player).lines().filter_map(line => {
    (before, after) = line.cut_text(" for {camel.name}")
    if after is none { none } else { read_number(try before.words().last()) }
  })
}

// The player makes an offer, and the day's first sixth goes by. Returns whether it was taken.
fn Market.is_taken_early(edit self, player: Int, line: Str) -> Bool {
  _ = @take_notices()
  @send(player, line)
  @advance(@open_day().opened_at + 30s)
  @transcript(player).contains("Handshake")
}

// A regular herds in seat 0, and dhudi is worth 50 to it. p4's rival is p3.
fn market_with_regular_herder(has_rival_agreed: Bool) -> Market {
  var market = full_market()
  market.open_day().pen.appraisals[0].worth = 50
  if has_rival_agreed { market.shake_hands(:dhudi, 0, 3, 234) }
  market.hand_over(0)
  market
}

// A regular brokers in seat 4, and has bought gool from its only supplier. p9's rival is p7.
fn market_with_regular_broker(paid: Int, margin: regulars.SecretMargin = 4) -> Market {
  var market = full_market()
  market.open_day().secret_margins[4][Int(Camel.gool)].selling = margin
  market.shake_hands(:gool, 1, 4, paid)
  market.hand_over(4)
  market
}

// A regular broker has agreed on this price for every camel, on one side. For each camel, returns
// how far its quotes to the other side stay from that price, once its hope is taken out.
fn blur_of_quotes(agreed_side: Side, price: Int) -> List<Int> {
  var market = full_market()
  (seller, buyer, listener) = if agreed_side == :buy { (4, 7, 10) } else { (7, 10, 4) }
  for camel in Camel.all { market.shake_hands(camel, seller, buyer, price) }
  market.hand_over(7)
  Camel.all.map(camel => {
    var replay = copy market
    quotes = replay.listen(listener, camel)
    gaps = quotes.map(quote => if agreed_side == :buy { quote - price } else { price - quote })
    blur = gaps[0] - 30
    expect gaps == [30, 25, 20, 15, 10, 5].map(hope => hope + blur)
    blur
  })
}

test "regulars sell 4.5 camels a day or more between them, and none of them ever loses by it" {
  var sold = 0
  for _ in 0..300 {
    today = day_among_regulars()
    outcome = closing.close(today.trading.cloth.lift(), today.pen)
    sold += outcome.settled.size
    for chain in outcome.settled {
      expect chain.herder_price() > today.pen.worth(chain.camel())
      expect chain.buyer_price() < today.pen.value(chain.camel(), chain.buyer())
      expect chain.margins().all(margin => margin.amount > 0)
    }
  }

  expect 4.5 <= F64(sold) / 300.0 < 6.0
}

test "a regular never bargains for a player who's there, and takes over from one who leaves" {
  var market = full_market()
  opened_at = market.open_day().opened_at
  market.advance(opened_at + 1m)
  expect market.take_notices().is_empty()

  market.depart(0)
  market.advance(opened_at + 70s)
  expect market.transcript(3).contains("p0 asks")
}

test "a regular's offers come on one line, each with its own price" {
  var market = full_market()
  market.open_day().pen.appraisals[1].worth = 47
  market.open_day().greeds[0] = 30
  market.depart(0)
  market.advance(market.open_day().opened_at + 1s)
  expect market.transcript(3) == "p0 has left.\np0 asks 70 for dhudi, 77 for cawlo."
}

test "whatever players offer, a regular broker never takes a loss" (steps: List<Step>) {
  var market = full_market()
  for regular in [4, 6] { market.depart(regular) }
  var now = market.open_day().opened_at
  for step in steps.first_items(30) {
    if step.maker is not (4 | 6) { market.take_step(step) }
    now += 5s
    market.advance(now)
  }

  for chain in chains.trace(market.open_day().trading.cloth.lift()) {
    expect chain.margins().all(margin => margin.seat is not (4 | 6) or margin.amount > 0)
  }
}

test "a regular broker sells above all that it paid, however its acquaintances haggle" (seed: Int) {
  regular = each(3..9)
  var market = full_market(), rng = random.new(seed)
  market.depart(regular)
  var now = market.open_day().opened_at
  for _ in 0..35 {
    market.take_step(draw_step_toward(regular, edit rng))
    now += 5s
    market.advance(now)
  }

  // At the last moment, they take every offer that it has left standing.
  for offer in market.open_day().trading.cloth.seen_by(regular).offers {
    if offer.link.party(offer.side) != regular { continue }
    _ = market.open_day().trading.offer(Offer { ..offer, side: offer.side.opposite() })
  }

  deals = market.open_day().trading.cloth.lift()
  for bought in deals.filter(deal => deal.link.buyer == regular) {
    for sold in deals.filter(deal => deal.link.seller == regular) {
      expect sold.link.camel != bought.link.camel or sold.price > bought.price
    }
  }
}

test "a regular herder asks me the same, whether or not my rival has agreed" {
  var market = market_with_regular_herder(each(false, true))
  expect market.listen(4, :dhudi) == [80, 75, 70, 65, 60, 55]
}

test "a regular herder takes the same bids from me, though my rival has agreed to more" {
  var market = market_with_regular_herder(each(false, true))
  bid = each(69, 70)
  expect market.is_taken_early(4, "buy dhudi p0 {bid}") == (bid == 70)
}

test "a regular buyer bids me the same, whether or not my rival has agreed" {
  var market = full_market()
  if each(false, true) { market.shake_hands(:gool, 6, 9, 16) }
  market.hand_over(9)
  expect market.listen(4, :gool) == [70, 75, 80, 85, 90, 95]
}

test "a regular broker asks me the same, whether or not my rival has agreed" {
  var quiet = market_with_regular_broker(114), busy = copy quiet
  expect busy.is_taken_early(7, "buy gool p4 300")
  quiet.advance(quiet.open_day().opened_at + 30s)
  expect busy.listen(9, :gool) == quiet.listen(9, :gool)
}

test "a regular broker's asks don't fall in even steps toward what it paid" {
  var market = market_with_regular_broker(114)
  asks = market.listen(9, :gool)
  step = asks[4] - asks[5]
  expect asks[5] - step != 114
}

test "a regular broker's asks are the same for a lower price and a larger secret margin" {
  (paid, margin) = each((114, 4), (109, 9))
  var market = market_with_regular_broker(paid, margin)
  if each(false, true) { market.send(7, "buy gool p4 300") }
  expect market.listen(9, :gool) == [148, 143, 138, 133, 128, 123]
}

test "a regular broker takes a bid that leaves its secret margin, and two thirds of its hope" {
  var market = market_with_regular_broker(114)
  bid = each(137, 138)
  expect market.is_taken_early(9, "buy gool p4 {bid}") == (bid == 138)
}

test "a regular broker that has sold cheaply never bids as much, though it's offered more" {
  var market = full_market()
  market.open_day().secret_margins[4][Int(Camel.gool)] = SecretMargins { buying: 4, selling: 4 }
  market.hand_over(4)
  market.send(1, "sell gool p4 40")
  opened_at = market.open_day().opened_at
  market.advance(opened_at + 7s)

  market.send(1, "sell gool p4 500")
  expect market.answers(7, "buy gool p4 74")[0].1.contains("you buy gool from p4 for 74")
  market.advance(opened_at + 14s)
  expect market.transcript(9).contains("p4 asks 534 for gool")

  // It would go on to bid 74, 79 and 84, if only the 93 counted.
  market.send(9, "buy gool p4 93")
  expect market.listen(1, :gool) == [59, 64, 69]
}

test "a whole day of a regular broker's quotes leaves ten prices that it could have agreed" {
  agreed_side = each(Side.all)
  days = List.filled_by(25, _ => blur_of_quotes(agreed_side, 50 + Random.below(900)))
  expect Set.of(days.flat_map(blurs => blurs)).keys().sorted() == [1, 2, 3, 4, 5, 6, 7, 8, 9, 10]

  // Learning it for one camel, or on one day, doesn't give it away for another.
  for at in 1..6 { expect days.any(blurs => blurs[at] != blurs[at - 1]) }
  for at in 0..6 { expect days.any(blurs => blurs[at] != days[0][at]) }
}

test "my bid doesn't come back to my rival as a regular broker's ask" {
  var market = full_market()
  market.open_day().secret_margins[4][Int(Camel.gool)] = SecretMargins { buying: 4, selling: 7 }
  market.hand_over(4)
  market.send(7, "buy gool p4 300")
  market.advance(market.open_day().opened_at + 7s)
  expect market.answers(1, "sell gool p4 266")[0].1.contains("you sell gool to p4 for 266")
  expect market.listen(9, :gool)[0] == 303
}

test "a regular broker's margin for buying says nothing of its margin for selling" {
  pairs = List.filled_by(500, _ => regulars.draw_secret_margins()).flat_map(day => copy day[..])
  expect Set.of(pairs.map(pair => (pair.buying, pair.selling))).size == 10 * 10
}
