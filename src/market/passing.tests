import random
import ./plain_trading { PlainDay }
import ./steps { draw_favorite, draw_turn }

// The prices that ann has before she says: pass gool 10
fn market_with_prices() -> Market {
  var market = named_market()
  market.send(bo, "sell gool ann 100")
  market.send(cy, "sell gool ann 105")
  market.send(di, "buy gool ann 90")
  market
}

fn market_with_pass() -> Market {
  var market = market_with_prices()
  market.send(ann, "pass gool 10")
  market
}

// Sends a line that should be refused and change nothing, and returns the reason.
fn Market.refusal(edit self, player: Int, line: Str) -> Refusal {
  before = copy self
  @send(player, line) catch Refusal(refusal) {
    expect @phase == before.phase and @notices == before.notices
    return refusal
  }

  panic("it wasn't refused: {line}")
}

fn own_offers(view: cloth.View, camel: Camel) -> List<Offer> {
  view.offers.filter(it => it.link.camel == camel and it.link.party(it.side) == view.seat)
}

// What the two people are told of a handshake on gool.
fn Market.handshake(self, seller: Seat, buyer: Seat, price: Int) -> List<(Int, Text)> {
  names = @open_day().names
  ending = "for {price}, if a chain settles through you both."
  [
    (seller, "* Handshake: you sell gool to {names[buyer]} {ending}"),
    (buyer, "* Handshake: you buy gool from {names[seller]} {ending}"),
  ]
}

// There's a gap of 30 for ann, and cy asked before bo did.
fn market_with_gap() -> Market {
  var market = named_market()
  market.send(cy, "sell gool ann 100")
  market.send(bo, "sell gool ann 100")
  market.send(di, "buy gool ann 130")
  market.send(ann, "buy gool cy 60")
  market
}

fn was_asked(player: Int, price: Int, by_name: Str = "ann") -> (Int, Text) {
  (player, "{by_name} asks {price} for gool. To agree: buy gool {by_name} {price}")
}

fn was_bid(player: Int, price: Int, by_name: Str = "ann") -> (Int, Text) {
  (player, "{by_name} bids {price} for gool. To agree: sell gool {by_name} {price}")
}

fn withdrawn(player: Int, by_name: Str = "ann") -> (Int, Text) {
  (player, "{by_name} withdraws the offer for gool.")
}

// bo passes gool on for 7 and ann for 10, and hal asks 100.
fn market_with_two_passes() -> Market {
  var market = named_market()
  market.send(bo, "pass gool 7")
  market.send(ann, "pass gool 10")
  expect market.answers(hal, "sell gool bo 100").has(was_asked(di, 117))
  market
}

test "only a broker's opening screen explains pass, and look doesn't" {
  var market = full_market()
  for seat in seats.all {
    expect screens.opening(market.open_day(), seat).contains("say: pass CAMEL MARGIN")
      == (3 <= seat <= 8)
    expect not market.look(seat).contains("pass")
  }
}

test "look shows a broker each camel's own pass, until it's changed or stopped" {
  var market = named_market()
  expect market.answers(ann, "pass gool 10") == [(ann, "You pass gool on, for a margin of 10.")]
  market.send(ann, "pass idin 998")
  expect market.look(ann).contains("from hal's herd, passing for 10\n")
  expect seats.all.filter(seat => market.look(seat).contains("passing")) == [ann]

  market.send(ann, "pass gool 4")
  expect market.look(ann).contains("from hal's herd, passing for 4\n")
  expect market.answers(ann, "pass gool off") == [(ann, "You stop passing gool.")]
  expect market.look(ann).count("passing") == 1
  expect market.look(ann).contains("idin   lean, from p2's herd, passing for 998\n")
}

test "a pass first withdraws my typed offers for that camel, and no others" {
  var market = named_market()
  for line in ["buy gool cy 60", "sell gool di 200", "buy idin cy 70"] { market.send(ann, line) }
  expect market.answers(ann, "pass gool 10") == [
    (ann, "You withdraw your offer to cy for gool."),
    (cy, "ann withdraws the offer for gool."),
    (ann, "You withdraw your offer to di for gool."),
    (di, "ann withdraws the offer for gool."),
    (ann, "You pass gool on, for a margin of 10."),
  ]
  expect read_look(market.look(ann)) == ["idin you bid cy 70"]
}

test "a pass is refused from all but a broker in an open day who could buy that camel" {
  var market = named_market()
  market.send(bo, "sell idin ann 50")
  expect market.refusal(each(hal, di), "pass gool 10") == :not_broker
  expect market.refusal(bo, "pass idin 10") == :no_supplier
  expect market.refusal(ann, "pass gool {each(0, 999)}") == :bad_margin
  expect market.refusal(ann, "pass gool") == :pass_usage
  expect market.refusal(ann, "pass gool off") == :no_pass

  market.depart(cy)
  market.arrive(99, "cy")
  expect market.refusal(99, "pass gool 10") == :no_seat
  for seat in seats.all.filter(seat => seat != cy) { market.send(seat, "done") }
  expect market.refusal(ann, "pass gool 10") == :not_open
}

test "a pass is refused for a camel that I've shaken hands on, on either side" {
  var market = market_with_prices()
  market.send(ann, each("buy gool bo 100", "sell gool di 90"))
  expect market.refusal(ann, "pass gool 10") == :already_dealt
  market.send(ann, "pass idin 10")
}

test "while a pass stands, I can't trade that camel by hand, but can trade another" {
  var market = market_with_pass()
  line = each("buy gool bo 100", "sell gool di 90", "withdraw gool di")
  expect market.refusal(ann, line).message.ends_with("To stop, say: pass CAMEL off")
  expect market.answers(ann, "buy idin bo 50")[0] == (ann, "You bid bo 50 for idin.")

  market.send(ann, "pass gool off")
  expect market.answers(ann, "buy gool bo 100")[0].1.contains("Handshake")
}

test "a pass goes on after done, and ends at the closing call" {
  var market = market_with_pass()
  market.send(ann, "done")
  expect market.look(ann).contains("passing for 10")

  for line in ["done", "ready"] { market.all_say(line) }
  expect seats.all.all(player => not market.look(player).contains("passing for"))
}

test "when I leave, all of my passes end, and nobody else's" {
  var market = market_with_pass()
  market.send(ann, "pass idin 5")
  market.send(bo, "pass siigo 7")
  market.depart(ann)
  expect Camel.all.all(camel => market.open_day().trading.margin(ann, camel) is none)
  expect market.look(bo).contains("passing for 7")
}

test "a pass takes both prices as they stand, if the gap is its margin or more" {
  var market = market_with_gap()
  margin = each(10, 30)
  told: List<(Int, Text)> = [
    (ann, "You withdraw your offer to cy for gool."),
    (cy, "ann withdraws the offer for gool."),
    (ann, "You pass gool on, for a margin of {margin}."),
  ]
  expect market.answers(ann, "pass gool {margin}")
    == told + market.handshake(bo, ann, 100) + market.handshake(ann, di, 130)

  expect not market.look(ann).contains("passing")
  expect market.refusal(ann, "pass gool 5") == :already_dealt
  expect market.refusal(ann, "pass gool off") == :no_pass
  expect market.answers(ann, "sell gool ed 140")[0] == (ann, "You ask ed 140 for gool.")
}

test "among equal bids, a pass takes the customer listed first, whoever bid first" {
  var market = named_market()
  market.send(bo, "sell gool ann 100")
  for buyer in each([di, ed], [ed, di]) { market.send(buyer, "buy gool ann 130") }
  expect market.answers(ann, "pass gool 10")[3..] == market.handshake(ann, di, 130)
}

test "a pass offers the best prices on, with its margin, and I see that only in look" {
  var market = market_with_prices()
  expect market.answers(ann, "pass gool 10") == [
    (ann, "You pass gool on, for a margin of 10."),
    (di, "ann asks 110 for gool. To agree: buy gool ann 110"),
    (ed, "ann asks 110 for gool. To agree: buy gool ann 110"),
    (bo, "ann bids 80 for gool. To agree: sell gool ann 80"),
    (cy, "ann bids 80 for gool. To agree: sell gool ann 80"),
  ]
  expect market.look(ann).contains("""
    from hal's herd, passing for 10
               bo asks 100, you bid bo 80 | cy asks 105, you bid cy 80 | di bids 90, you ask di 110 | you ask ed 110
    """)
}

test "a pass's offers follow each change, and are told only when they change" {
  var market = market_with_pass()
  expect market.answers(cy, "sell gool ann 102").map(((to, _)) => to) == [cy, ann]
  expect market.answers(bo, "withdraw gool ann")[2..] == [was_asked(di, 112), was_asked(ed, 112)]
  expect market.answers(cy, "withdraw gool ann")[2..] == [withdrawn(di), withdrawn(ed)]
  expect market.answers(ann, "pass gool 4")[1..] == [was_bid(bo, 86), was_bid(cy, 86)]
  expect market.answers(ann, "pass gool 4").size == 1
  expect market.answers(ann, "pass gool off")
    == [(ann, "You stop passing gool."), withdrawn(bo), withdrawn(cy)]
  expect read_look(market.look(ann)) == ["gool di bids 90"]
}

test "a pass makes offers and no handshake, if the gap is a shilling short of its margin" {
  var market = market_with_gap()
  expect market.answers(ann, "pass gool 31")[3..]
    == [was_asked(di, 131), was_asked(ed, 131), was_bid(bo, 99), was_bid(cy, 99)]

  // A smaller margin then takes both, and leaves the other offers as they were.
  expect market.answers(ann, "pass gool 30")[1..]
    == market.handshake(bo, ann, 100) + market.handshake(ann, di, 130)
  expect read_look(market.look(ed)) == ["gool ann asks 131"]
}

test "a pass makes no offer outside 1 to 999" {
  var market = named_market()
  market.send(bo, "sell gool ann 990")
  market.send(di, "buy gool ann 10")
  expect market.answers(ann, "pass gool 10").size == 1
  expect market.answers(bo, "sell gool ann 989")[1..3] == [was_asked(di, 999), was_asked(ed, 999)]
  expect market.answers(di, "buy gool ann 11")[1..3] == [was_bid(bo, 1), was_bid(cy, 1)]
  expect market.answers(bo, "sell gool ann 990").has(withdrawn(di))
}

test "when a customer meets a pass's ask, it buys at the lowest ask, and is used up" {
  var market = market_with_pass()
  expect market.answers(ed, "buy gool ann 115")
    == market.handshake(ann, ed, 110) + market.handshake(bo, ann, 100)

  expect market.answers(di, "buy gool ann 95").map(((to, _)) => to) == [di, ann]
  expect read_look(market.look(di)).has("gool ann asks 110")
  expect read_look(market.look(cy)).has("gool ann bids 80")
  expect market.answers(di, "buy gool ann 110") == market.handshake(ann, di, 110)
}

test "when a supplier meets a pass's bid, it sells at the highest bid" {
  var market = market_with_pass()
  expect market.answers(cy, "sell gool ann 70")
    == market.handshake(cy, ann, 80) + market.handshake(ann, di, 90)
}

test "if I leave, my pass's offers stay, and meeting one makes one handshake" {
  var market = market_with_pass()
  market.depart(ann)
  expect own_offers(market.open_day().trading.cloth.seen_by(ann), :gool).size == 4
  expect market.answers(ed, "buy gool ann 115") == [market.handshake(ann, ed, 110)[1]]
  expect market.open_day().trading.cloth.lift().size == 1
}

test "one line completes a chain through two passes" {
  var market = market_with_two_passes()
  expect market.answers(di, "buy gool ann 90").has(was_bid(hal, 73, "bo"))
  expect market.answers(di, "buy gool ann 117")
    == market.handshake(ann, di, 117)
      + market.handshake(bo, ann, 107)
      + market.handshake(hal, bo, 100)
  expect market.open_day().trading.cloth.lift().map(deal => deal.price) == [117, 107, 100]

  market.all_say("done")
  expect market.transcript(hal).contains("gool   hal > bo (+7) > ann (+10) > di\n")
}

test "a new pass's purchase, with all that it sets off, comes before its sale" {
  var market = market_with_two_passes()
  market.send(di, "buy gool ann 115")
  expect market.answers(ann, "pass gool 5")[1..]
    == market.handshake(bo, ann, 107)
      + market.handshake(hal, bo, 100)
      + market.handshake(ann, di, 115)
}

test "when a pass is stopped, the next one's offers go too" {
  var market = market_with_two_passes()
  expect market.answers(bo, "pass gool off")[1..]
    == [withdrawn(ann, "bo"), withdrawn(9, "bo"), withdrawn(di), withdrawn(ed)]
}

test "a regular takes a pass's bid as it would a typed one, and the pass sells at once" {
  var market = named_market()
  market.open_day().pen.appraisals[Int(Camel.gool)].worth = 50
  market.hand_over(hal)
  opened_at = market.open_day().opened_at
  market.advance(opened_at + 2s)
  expect read_look(market.look(bo)).has("gool hal asks 80")
  expect market.answers(bo, "pass gool 10").has(was_asked(ann, 90, "bo"))

  market.send(ann, "buy gool bo 80")
  expect read_look(market.look(bo)).has("gool you bid hal 70")
  market.advance(opened_at + 9s)
  expect market.take_told() == market.handshake(hal, bo, 70)[1..] + market.handshake(bo, ann, 80)
}

// ## Against a plain model

test "all that's said and agreed around passes is as in a plain model" (seed: Int) {
  (camel, lowest) = (each(Camel.dhudi, Camel.gool), each(1, 500, 969))
  var market = full_market(), rng = random.new(seed), model = PlainDay { camel }
  for _ in 0..60 {
    turn = draw_turn(edit rng, camel, lowest)
    if not model.take_turn(turn) {
      _ = market.refusal(turn.seat(), turn.line())
      continue
    }

    expect market.answers(turn.seat(), turn.line()).sorted()
      == replace(edit model.told, []).sorted()
    deals = market.open_day().trading.cloth.lift()
    expect deals.map(deal => (deal.link.seller, deal.link.buyer, Int(deal.price)))
      == model.handshakes
  }
}

// ## What a pass must never do

// Plays most of a day of drawn turns about two camels. Some seats are left to regulars from the
// start, and others as it goes on. Returns the margin that each broker last named for each camel,
// unless they then stopped, left or traded it by hand.
fn Market.play_with_passes(edit self, seed: Int) -> Map<(Seat, Camel), Int> {
  var rng = random.new(seed), named = Map<(Seat, Camel), Int>(), now = @open_day().opened_at
  for at in 0..140 {
    leaver = Seat(rng.below(12))
    if (at < 5 or at % 40 == 0) and @is_here(leaver) {
      @depart(leaver)
      named.retain(((seat, _), _) => seat != leaver)
    }

    now += 1250ms
    @advance(now)
    camel = draw_favorite(edit rng)
    turn = draw_turn(edit rng, camel, 60)
    seat = turn.seat()
    if not @is_here(seat) { continue }
    @send(seat, turn.line()) catch Refusal(_) { continue }
    match turn {
      :pass(_, _, some(margin)) => named[(seat, camel)] = margin
      :pass(_, _, none) => _ = named.swap_remove((seat, camel))
      :step(step) => if step.price is not none { _ = named.swap_remove((seat, camel)) }
    }
  }

  named
}

test "among players, regulars and leavers, a pass buys and sells or does neither, and pays its margin" (
  seed: Int,
) {
  var market = full_market()
  named = market.play_with_passes(seed)

  // At the last moment, others take the offers that those brokers have standing. One of the brokers
  // who did that would be trading by hand.
  edit trading = market.open_day().trading
  for (seat, camel), _ in named {
    for offer in own_offers(trading.cloth.seen_by(seat), camel) {
      // The pass has just dealt there.
      if not trading.cloth.seen_by(seat).offers.has(offer) { continue }
      answer = Offer { ..offer, side: offer.side.opposite() }
      if not named.has((answer.link.party(answer.side), camel)) { _ = trading.offer(answer) }
    }
  }

  for (seat, camel), margin in named {
    deals = trading.cloth.lift().filter(deal => deal.link.camel == camel)
    purchases = deals.filter(deal => deal.link.buyer == seat)
    sales = deals.filter(deal => deal.link.seller == seat)
    expect purchases.is_empty() == sales.is_empty()
    expect purchases.is_empty() == (trading.margin(seat, camel) == margin)
    for bought in purchases {
      expect sales.all(sold => sold.price - bought.price >= margin)
    }
  }
}

test "whatever passes do around it, a regular broker sells above all that it paid" (seed: Int) {
  regular = each(4, 6)
  var market = full_market()
  market.depart(regular)
  _ = market.play_with_passes(seed)
  deals = market.open_day().trading.cloth.lift()
  for bought in deals.filter(deal => deal.link.buyer == regular) {
    for sold in deals.filter(deal => deal.link.seller == regular) {
      expect sold.link.camel != bought.link.camel or sold.price > bought.price
    }
  }
}

test "others hear and see the same whether I pass, or type each of those offers myself" {
  var passing = market_with_prices(), typing = copy passing
  passing.send(ann, "pass gool 10")
  for line in ["sell gool di 110", "sell gool ed 110", "buy gool bo 80", "buy gool cy 80"] {
    typing.send(ann, line)
  }

  steps: List<(Int, Text, List<Text>)> = [
    (bo, "withdraw gool ann", ["sell gool di 115", "sell gool ed 115"]),
    (di, "withdraw gool ann", ["withdraw gool bo", "withdraw gool cy"]),
    (ed, "buy gool ann 120", ["buy gool cy 105"]),
  ]
  for (player, line, replies) in steps {
    passing.send(player, line)
    typing.send(player, line)
    for reply in replies { typing.send(ann, reply) }
    for other in seats.all.filter(seat => seat != ann) {
      passing.send(other, "look")
      typing.send(other, "look")
      expect passing.transcript(other) == typing.transcript(other)
    }
  }
}

test "my customers hear the same for a lower price behind my pass, and a larger margin" (
  seed: Int,
) {
  var first = named_market(), second = copy first, rng = random.new(seed)
  first.send(ann, "pass gool 10")
  second.send(ann, "pass gool 17")
  for _ in 0..20 {
    (supplier, price) = (if rng.below(2) == 0 { bo } else { cy }, rng.between(100, 120))
    first.send(supplier, "sell gool ann {price}")
    second.send(supplier, "sell gool ann {price - 7}")
  }

  for line in ["buy gool ann 90", "look", "buy gool ann 999"] {
    first.send(di, line)
    second.send(di, line)
  }

  for customer in [di, ed] {
    expect first.transcript(customer) == second.transcript(customer)
  }
}
