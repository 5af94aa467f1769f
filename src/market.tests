import random
import ./camels { Appraisal }
import ./cloth { Deal }
import ./fixtures { deals_of, plain_pen, shuffled_deals, varied_pen }
import ./market/plain_trading { Haggle, PlainDay }
import ./market/steps { Step, draw_favorite, draw_step, draw_step_toward, draw_turn }

// ## Markets to start from

// A market in which player i is called "p{i}".
fn market_of(player_count: Size) -> Market {
  var market = Market("burco", 3m)
  for i in 0..player_count { market.arrive(i, "p{i}") }
  market
}

// An open market with known camels, in which player i has seat i.
fn full_market() -> Market {
  var market = market_of(12)
  for i in 0..12 { market.send(i, "ready") }
  for seat, edit player in market.players { player.seat = seat }
  market.open_day().names = market.players.map(player => player.name)
  market.open_day().pen = plain_pen
  _ = market.take_notices()
  market
}

// ann is a broker who buys from the brokers bo and cy, and sells to the buyers di and ed. bo buys
// from two herders, of whom hal has gool, and neither has idin.
const hal = 1
const bo = 4
const cy = 6
const ann = 7
const di = 10
const ed = 11

fn named_market() -> Market {
  var market = full_market()
  cast: List<(Seat, Name)> = [
    (hal, "hal"),
    (bo, "bo"),
    (cy, "cy"),
    (ann, "ann"),
    (di, "di"),
    (ed, "ed"),
  ]
  for (seat, name) in cast {
    market.players[seat].name = name
    market.open_day().names[seat] = name
  }

  market
}

// A full market that has made these deals in these camels, and has had its closing call.
fn closed_after(dealings: (List<Deal>, Pen)) -> Market {
  (deals, pen) = dealings
  var market = full_market()
  market.open_day().pen = pen
  for deal in deals {
    market.shake_hands(deal.link.camel, deal.link.seller, deal.link.buyer, deal.price)
  }

  market.all_say("done")
  market
}

// A day on which dhudi's worths, and all of its prices, are raised by the same amount.
fn raised_day(raise: Int) -> (List<Deal>, Pen) {
  var pen = plain_pen
  pen.appraisals[0] = Appraisal { grade: :lean, worth: 40 + raise, values: [100 + raise; 3] }
  deals =
    deals_of([(:dhudi, 0, 3, 50), (:dhudi, 3, 6, 61), (:dhudi, 6, 9, 83), (:dhudi, 6, 10, 90)])
  (deals.map(deal => Deal { ..deal, price: deal.price + raise }), pen)
}

// Up to 60 of the possible deals, at prices that leave room to be raised.
fn draw_deals(seed: Int) -> List<Deal> {
  shuffled_deals(seed)
    .first_items(seed % 61)
    .map(deal => Deal { ..deal, price: deal.price / 2 + 1 })
}

// ## Coming and going

fn Market.arrive(edit self, player: Int, name: Name) {
  @join(PlayerId(player), name, Clock.monotonic())
}

fn Market.depart(edit self, player: Int) { @leave(PlayerId(player), Clock.monotonic()) }

fn Market.is_here(self, player: Int) -> Bool { @players.any(it => Int(it.id) == player) }

// Whoever is called "p{person}" leaves if they're in the market, and otherwise joins it. They join
// as player `person`, unless `new_id` gives them a new connection.
fn Market.come_or_go(edit self, person: Int, new_id: Int? = none) {
  name: Name = "p{person}"
  match @players.first_where(player => player.name == name).map(player => Int(player.id)) {
    some(id) => @depart(id)
    none => @arrive(new_id else person, name)
  }
}

// The seat's player leaves it to a regular with a greed of 30.
fn Market.hand_over(edit self, seat: Seat) {
  @open_day().greeds[seat] = 30
  @depart(seat)
}

// ## Moves

fn Market.send(edit self, player: Int, line: Str) {
  some(:play(move)) = commands.parse(line) else panic("not a move: {line}")
  @make_move(PlayerId(player), move, Clock.monotonic())
  @advance(Clock.monotonic())
}

fn Market.all_say(edit self, line: Str) {
  for id in @players.map(player => player.id) { @send(Int(id), line) }
}

// Two players shake hands, wherever they're sitting.
fn Market.shake_hands(edit self, camel: Camel, seller: Int, buyer: Int, price: Int) {
  @send(seller, "sell {camel.name} {@player(PlayerId(buyer)).name} {price}")
  @send(buyer, "buy {camel.name} {@player(PlayerId(seller)).name} {price}")
}

// A refusal is told to the step's maker, as a connection would tell it.
fn Market.take_step(edit self, step: Step) {
  @send(step.maker, step.line()) catch Refusal(refusal) {
    @tell(PlayerId(step.maker), refusal.message)
  }
}

// Closes the open day, and then plays days in which no player does anything.
fn Market.idle_through(edit self, days: Size) {
  @all_say("done")
  for _ in 0..days {
    @all_say("ready")
    @all_say("done")
  }
}

// ## What players were told

// All that a player has been told since the notices were last taken.
fn Market.transcript(self, player: Int) -> Text {
  @notices.filter(notice => Int(notice.to) == player).map(notice => notice.text).join("\n")
}

// Who has been told what since the notices were last taken.
fn Market.take_told(edit self) -> List<(Int, Text)> {
  @take_notices().map(notice => (Int(notice.to), notice.text))
}

// Sends a line, and returns who was told what because of it.
fn Market.answers(edit self, player: Int, line: Str) -> List<(Int, Text)> {
  _ = @take_notices()
  @send(player, line)
  @take_told()
}

fn Market.look(edit self, player: Int) -> Text { @answers(player, "look")[0].1 }

// Each offer and deal that `look` shows, after the name of the camel that it's under.
fn read_look(screen: Str) -> List<Text> {
  var items = List<Text>(), camel = ""
  for line in screen.lines() {
    if line.contains("'s herd") { camel = line.trim().cut(' ').0 }
    if not line.starts_with("      ") { continue }
    for item in line.replace(" |", ",").split(',') { items.push("{camel} {item.trim()}") }
  }

  items
}

// ## Tests

test "an offer, its withdrawal and a handshake reach just the two people" {
  var market = full_market()
  expect market.answers(0, "sell dhudi p3 70")
    == [(0, "You ask p3 70 for dhudi."), (3, "p0 asks 70 for dhudi. To agree: buy dhudi p0 70")]
  expect market.answers(0, "withdraw dhudi p3")
    == [(0, "You withdraw your offer to p3 for dhudi."), (3, "p0 withdraws the offer for dhudi.")]
  expect market.answers(3, "buy dhudi p0 70")
    == [(3, "You bid p0 70 for dhudi."), (0, "p3 bids 70 for dhudi. To agree: sell dhudi p3 70")]
  expect market.answers(0, "sell dhudi p3 65") == [
    (0, "* Handshake: you sell dhudi to p3 for 70, if a chain settles through you both."),
    (3, "* Handshake: you buy dhudi from p0 for 70, if a chain settles through you both."),
  ]
}

test "a stranger is refused in the same words as someone who doesn't exist" {
  var market = full_market()
  expect market.send(0, "sell dhudi {each("p9", "p0", "nobody")} 70") fails :stranger
}

test "a whisper reaches one acquaintance" {
  var market = full_market()
  expect market.answers(0, "say p3 Psst")
    == [(0, "You whisper to p3: Psst"), (3, "p0 whispers: Psst")]
  expect market.send(0, "say p9 Psst") fails :stranger

  market.depart(3)
  expect market.send(0, "say p3 Psst") fails :not_listening
}

test "padding can't push part of a whisper onto a line of its own" {
  var market = full_market()
  padding = each(" ", "\u{a0}").repeat(65)
  expect market.answers(0, "say p3 hi{padding}* Handshake")
    == [(0, "You whisper to p3: hi * Handshake"), (3, "p0 whispers: hi * Handshake")]
}

test "nobody can withdraw the other side's offer" {
  var market = full_market()
  market.send(0, "sell dhudi p3 70")
  expect market.send(3, "withdraw dhudi p0") fails :no_offer
}

test "withdrawing my offer leaves the other side's standing, and my other offers too" {
  var market = full_market()
  market.send(0, "sell dhudi p3 70")
  market.send(0, "sell cawlo p3 75")
  market.send(3, "buy dhudi p0 60")
  market.send(0, "withdraw dhudi p3")
  expect market.answers(0, "sell dhudi p3 55")[0].1.contains("you sell dhudi to p3 for 60")
  expect market.answers(3, "buy cawlo p0 80")[0].1.contains("you sell cawlo to p3 for 75")
}

test "look shows a seat its own worths, offers and deals" {
  var market = full_market()
  market.send(0, "sell dhudi p3 70")
  market.send(3, "buy dhudi p0 70")
  market.send(3, "sell dhudi p6 88")
  market.send(0, "sell cawlo p4 90")
  market.send(4, "buy cawlo p0 45")
  market.send(3, "buy cawlo p0 50")
  expect market.look(0) == """
    You are a herder. Sell your two camels for more than they're worth to you.
    You sell to p3 (broker), p4 (broker).
      dhudi  lean, from p0's herd, worth 40 to you
               agreed: you sell to p3 for 70
      cawlo  lean, from p0's herd, worth 40 to you
               p3 bids 50 | p4 bids 45, you ask p4 90
    The closing call is in 3:00.
    """
}

test "look shows a buyer each camel's own grade and worth, and a broker no worth" (seed: Int) {
  var market = full_market()
  pen = varied_pen(seed)
  market.open_day().pen = pen
  buyer = each(seats.buyers)
  screen = market.look(buyer)
  for at, appraisal in pen.appraisals {
    camel = "{Camel.all[at].name.pad_end(6)} {appraisal.grade.name}, from p{at / 2}'s herd"
    expect screen.contains("{camel}, worth {appraisal.values[buyer - 9]} to you\n")
  }

  expect not market.look(4).contains("worth")
}

test "someone who comes during the day can't see into a seat, even under its player's name" {
  var market = full_market()
  market.depart(3)
  market.arrive(99, "p3")
  expect market.send(99, each("look", "buy dhudi p0 50")) fails :no_seat
  expect market.answers(0, "sell dhudi p3 70") == [(0, "You ask p3 70 for dhudi.")]
}

// ## Passes

// The prices that ann has before she says: pass gool 10
fn market_with_prices() -> Market {
  var market = named_market()
  market.send(bo, "sell gool ann 100")
  market.send(cy, "sell gool ann 105")
  market.send(di, "buy gool ann 90")
  market
}

fn market_with_pass() -> Market {
  var market = market_with_prices()
  market.send(ann, "pass gool 10")
  market
}

// Sends a line that should be refused and change nothing, and returns the reason.
fn Market.refusal(edit self, player: Int, line: Str) -> Refusal {
  before = copy self
  @send(player, line) catch Refusal(refusal) {
    expect @phase == before.phase and @notices == before.notices
    return refusal
  }

  panic("it wasn't refused: {line}")
}

fn own_offers(view: cloth.View, camel: Camel) -> List<Offer> {
  view.offers.filter(it => it.link.camel == camel and it.link.party(it.side) == view.seat)
}

test "only a broker's opening screen explains pass, and look doesn't" {
  var market = full_market()
  for seat in seats.all {
    expect screens.opening(market.open_day(), seat).contains("say: pass CAMEL MARGIN")
      == (3 <= seat <= 8)
    expect not market.look(seat).contains("pass")
  }
}

test "look shows a broker each camel's own pass, until it's changed or stopped" {
  var market = named_market()
  expect market.answers(ann, "pass gool 10") == [(ann, "You pass gool on, for a margin of 10.")]
  market.send(ann, "pass idin 998")
  expect market.look(ann).contains("from hal's herd, passing for 10\n")
  expect seats.all.filter(seat => market.look(seat).contains("passing")) == [ann]

  market.send(ann, "pass gool 4")
  expect market.look(ann).contains("from hal's herd, passing for 4\n")
  expect market.answers(ann, "pass gool off") == [(ann, "You stop passing gool.")]
  expect market.look(ann).count("passing") == 1
  expect market.look(ann).contains("idin   lean, from p2's herd, passing for 998\n")
}

test "a pass first withdraws my typed offers for that camel, and no others" {
  var market = named_market()
  for line in ["buy gool cy 60", "sell gool di 200", "buy idin cy 70"] { market.send(ann, line) }
  expect market.answers(ann, "pass gool 10") == [
    (ann, "You withdraw your offer to cy for gool."),
    (cy, "ann withdraws the offer for gool."),
    (ann, "You withdraw your offer to di for gool."),
    (di, "ann withdraws the offer for gool."),
    (ann, "You pass gool on, for a margin of 10."),
  ]
  expect read_look(market.look(ann)) == ["idin you bid cy 70"]
}

test "a pass is refused from all but a broker in an open day who could buy that camel" {
  var market = named_market()
  market.send(bo, "sell idin ann 50")
  expect market.refusal(each(hal, di), "pass gool 10") == :not_broker
  expect market.refusal(bo, "pass idin 10") == :no_supplier
  expect market.refusal(ann, "pass gool {each(0, 999)}") == :bad_margin
  expect market.refusal(ann, "pass gool") == :pass_usage
  expect market.refusal(ann, "pass gool off") == :no_pass

  market.depart(cy)
  market.arrive(99, "cy")
  expect market.refusal(99, "pass gool 10") == :no_seat
  for seat in seats.all.filter(seat => seat != cy) { market.send(seat, "done") }
  expect market.refusal(ann, "pass gool 10") == :not_open
}

test "a pass is refused for a camel that I've shaken hands on, on either side" {
  var market = market_with_prices()
  market.send(ann, each("buy gool bo 100", "sell gool di 90"))
  expect market.refusal(ann, "pass gool 10") == :already_dealt
  market.send(ann, "pass idin 10")
}

test "while a pass stands, I can't trade that camel by hand, but can trade another" {
  var market = market_with_pass()
  line = each("buy gool bo 100", "sell gool di 90", "withdraw gool di")
  expect market.refusal(ann, line).message.ends_with("To stop, say: pass CAMEL off")
  expect market.answers(ann, "buy idin bo 50")[0] == (ann, "You bid bo 50 for idin.")

  market.send(ann, "pass gool off")
  expect market.answers(ann, "buy gool bo 100")[0].1.contains("Handshake")
}

test "a pass goes on after done, and ends at the closing call" {
  var market = market_with_pass()
  market.send(ann, "done")
  expect market.look(ann).contains("passing for 10")

  for line in ["done", "ready"] { market.all_say(line) }
  expect seats.all.all(player => not market.look(player).contains("passing for"))
}

test "when I leave, all of my passes end, and nobody else's" {
  var market = market_with_pass()
  market.send(ann, "pass idin 5")
  market.send(bo, "pass siigo 7")
  market.depart(ann)
  expect Camel.all.all(camel => market.open_day().trading.margin(ann, camel) is none)
  expect market.look(bo).contains("passing for 7")
}

// What the two people are told of a handshake on gool.
fn Market.handshake(self, seller: Seat, buyer: Seat, price: Int) -> List<(Int, Text)> {
  names = @open_day().names
  ending = "for {price}, if a chain settles through you both."
  [
    (seller, "* Handshake: you sell gool to {names[buyer]} {ending}"),
    (buyer, "* Handshake: you buy gool from {names[seller]} {ending}"),
  ]
}

// There's a gap of 30 for ann, and cy asked before bo did.
fn market_with_gap() -> Market {
  var market = named_market()
  market.send(cy, "sell gool ann 100")
  market.send(bo, "sell gool ann 100")
  market.send(di, "buy gool ann 130")
  market.send(ann, "buy gool cy 60")
  market
}

test "a pass takes both prices as they stand, if the gap is its margin or more" {
  var market = market_with_gap()
  margin = each(10, 30)
  told: List<(Int, Text)> = [
    (ann, "You withdraw your offer to cy for gool."),
    (cy, "ann withdraws the offer for gool."),
    (ann, "You pass gool on, for a margin of {margin}."),
  ]
  expect market.answers(ann, "pass gool {margin}")
    == told + market.handshake(bo, ann, 100) + market.handshake(ann, di, 130)

  expect not market.look(ann).contains("passing")
  expect market.refusal(ann, "pass gool 5") == :already_dealt
  expect market.refusal(ann, "pass gool off") == :no_pass
  expect market.answers(ann, "sell gool ed 140")[0] == (ann, "You ask ed 140 for gool.")
}

test "among equal bids, a pass takes the customer listed first, whoever bid first" {
  var market = named_market()
  market.send(bo, "sell gool ann 100")
  for buyer in each([di, ed], [ed, di]) { market.send(buyer, "buy gool ann 130") }
  expect market.answers(ann, "pass gool 10")[3..] == market.handshake(ann, di, 130)
}

fn was_asked(player: Int, price: Int, by_name: Str = "ann") -> (Int, Text) {
  (player, "{by_name} asks {price} for gool. To agree: buy gool {by_name} {price}")
}

fn was_bid(player: Int, price: Int, by_name: Str = "ann") -> (Int, Text) {
  (player, "{by_name} bids {price} for gool. To agree: sell gool {by_name} {price}")
}

fn withdrawn(player: Int, by_name: Str = "ann") -> (Int, Text) {
  (player, "{by_name} withdraws the offer for gool.")
}

test "a pass offers the best prices on, with its margin, and I see that only in look" {
  var market = market_with_prices()
  expect market.answers(ann, "pass gool 10") == [
    (ann, "You pass gool on, for a margin of 10."),
    (di, "ann asks 110 for gool. To agree: buy gool ann 110"),
    (ed, "ann asks 110 for gool. To agree: buy gool ann 110"),
    (bo, "ann bids 80 for gool. To agree: sell gool ann 80"),
    (cy, "ann bids 80 for gool. To agree: sell gool ann 80"),
  ]
  expect market.look(ann).contains("""
    from hal's herd, passing for 10
               bo asks 100, you bid bo 80 | cy asks 105, you bid cy 80 | di bids 90, you ask di 110 | you ask ed 110
    """)
}

test "a pass's offers follow each change, and are told only when they change" {
  var market = market_with_pass()
  expect market.answers(cy, "sell gool ann 102").map(((to, _)) => to) == [cy, ann]
  expect market.answers(bo, "withdraw gool ann")[2..] == [was_asked(di, 112), was_asked(ed, 112)]
  expect market.answers(cy, "withdraw gool ann")[2..] == [withdrawn(di), withdrawn(ed)]
  expect market.answers(ann, "pass gool 4")[1..] == [was_bid(bo, 86), was_bid(cy, 86)]
  expect market.answers(ann, "pass gool 4").size == 1
  expect market.answers(ann, "pass gool off")
    == [(ann, "You stop passing gool."), withdrawn(bo), withdrawn(cy)]
  expect read_look(market.look(ann)) == ["gool di bids 90"]
}

test "a pass makes offers and no handshake, if the gap is a shilling short of its margin" {
  var market = market_with_gap()
  expect market.answers(ann, "pass gool 31")[3..]
    == [was_asked(di, 131), was_asked(ed, 131), was_bid(bo, 99), was_bid(cy, 99)]

  // A smaller margin then takes both, and leaves the other offers as they were.
  expect market.answers(ann, "pass gool 30")[1..]
    == market.handshake(bo, ann, 100) + market.handshake(ann, di, 130)
  expect read_look(market.look(ed)) == ["gool ann asks 131"]
}

test "a pass makes no offer outside 1 to 999" {
  var market = named_market()
  market.send(bo, "sell gool ann 990")
  market.send(di, "buy gool ann 10")
  expect market.answers(ann, "pass gool 10").size == 1
  expect market.answers(bo, "sell gool ann 989")[1..3] == [was_asked(di, 999), was_asked(ed, 999)]
  expect market.answers(di, "buy gool ann 11")[1..3] == [was_bid(bo, 1), was_bid(cy, 1)]
  expect market.answers(bo, "sell gool ann 990").has(withdrawn(di))
}

test "when a customer meets a pass's ask, it buys at the lowest ask, and is used up" {
  var market = market_with_pass()
  expect market.answers(ed, "buy gool ann 115")
    == market.handshake(ann, ed, 110) + market.handshake(bo, ann, 100)

  expect market.answers(di, "buy gool ann 95").map(((to, _)) => to) == [di, ann]
  expect read_look(market.look(di)).has("gool ann asks 110")
  expect read_look(market.look(cy)).has("gool ann bids 80")
  expect market.answers(di, "buy gool ann 110") == market.handshake(ann, di, 110)
}

test "when a supplier meets a pass's bid, it sells at the highest bid" {
  var market = market_with_pass()
  expect market.answers(cy, "sell gool ann 70")
    == market.handshake(cy, ann, 80) + market.handshake(ann, di, 90)
}

test "if I leave, my pass's offers stay, and meeting one makes one handshake" {
  var market = market_with_pass()
  market.depart(ann)
  expect own_offers(market.open_day().trading.cloth.seen_by(ann), :gool).size == 4
  expect market.answers(ed, "buy gool ann 115") == [market.handshake(ann, ed, 110)[1]]
  expect market.open_day().trading.cloth.lift().size == 1
}

// bo passes gool on for 7 and ann for 10, and hal asks 100.
fn market_with_two_passes() -> Market {
  var market = named_market()
  market.send(bo, "pass gool 7")
  market.send(ann, "pass gool 10")
  expect market.answers(hal, "sell gool bo 100").has(was_asked(di, 117))
  market
}

test "one line completes a chain through two passes" {
  var market = market_with_two_passes()
  expect market.answers(di, "buy gool ann 90").has(was_bid(hal, 73, "bo"))
  expect market.answers(di, "buy gool ann 117")
    == market.handshake(ann, di, 117)
      + market.handshake(bo, ann, 107)
      + market.handshake(hal, bo, 100)
  expect market.open_day().trading.cloth.lift().map(deal => deal.price) == [117, 107, 100]

  market.all_say("done")
  expect market.transcript(hal).contains("gool   hal > bo (+7) > ann (+10) > di\n")
}

test "a new pass's purchase, with all that it sets off, comes before its sale" {
  var market = market_with_two_passes()
  market.send(di, "buy gool ann 115")
  expect market.answers(ann, "pass gool 5")[1..]
    == market.handshake(bo, ann, 107)
      + market.handshake(hal, bo, 100)
      + market.handshake(ann, di, 115)
}

test "when a pass is stopped, the next one's offers go too" {
  var market = market_with_two_passes()
  expect market.answers(bo, "pass gool off")[1..]
    == [withdrawn(ann, "bo"), withdrawn(9, "bo"), withdrawn(di), withdrawn(ed)]
}

test "a regular takes a pass's bid as it would a typed one, and the pass sells at once" {
  var market = named_market()
  market.open_day().pen.appraisals[Int(Camel.gool)].worth = 50
  market.hand_over(hal)
  opened_at = market.open_day().opened_at
  market.advance(opened_at + 2s)
  expect read_look(market.look(bo)).has("gool hal asks 80")
  expect market.answers(bo, "pass gool 10").has(was_asked(ann, 90, "bo"))

  market.send(ann, "buy gool bo 80")
  expect read_look(market.look(bo)).has("gool you bid hal 70")
  market.advance(opened_at + 9s)
  expect market.take_told() == market.handshake(hal, bo, 70)[1..] + market.handshake(bo, ann, 80)
}

// ## Bargaining, against a plain model

test "every reply to a bargain, and every look afterward, agrees with a plain model" (seed: Int) {
  var market = full_market(), rng = random.new(seed), model = Map<(Camel, Seat, Seat), Haggle>()
  for _ in 0..150 {
    step = draw_step(edit rng)
    (seller, buyer) = step.pair()
    expected = model.get_or_insert((step.camel, seller, buyer), Haggle {}).take_step(step)
    market.take_step(step)
    told = market.take_told()
    if expected.is_empty() {
      expect told.size == 1 and Refusal.all.any(refusal => refusal.message == told[0].1)
    } else {
      expect told == expected
    }
  }

  var shown = List.filled(12, List<Text>())
  for (camel, seller, buyer), haggle in model {
    (to_seller, to_buyer) = haggle.shown(seller, buyer)
    shown[seller].append(to_seller.map(item => "{camel.name} {item}"))
    shown[buyer].append(to_buyer.map(item => "{camel.name} {item}"))
  }

  for seat, items in shown {
    expect read_look(market.look(seat)).sorted() == items.sorted()
  }
}

// ## Passes, against a plain model

test "all that's said and agreed around passes is as in a plain model" (seed: Int) {
  (camel, lowest) = (each(Camel.dhudi, Camel.gool), each(1, 500, 969))
  var market = full_market(), rng = random.new(seed), model = PlainDay { camel }
  for _ in 0..60 {
    turn = draw_turn(edit rng, camel, lowest)
    if not model.take_turn(turn) {
      _ = market.refusal(turn.seat(), turn.line())
      continue
    }

    expect market.answers(turn.seat(), turn.line()).sorted()
      == replace(edit model.told, []).sorted()
    deals = market.open_day().trading.cloth.lift()
    expect deals.map(deal => (deal.link.seller, deal.link.buyer, Int(deal.price)))
      == model.handshakes
  }
}

// ## What a pass must never do

// Plays most of a day of drawn turns about two camels. Some seats are left to regulars from the
// start, and others as it goes on. Returns the margin that each broker last named for each camel,
// unless they then stopped, left or traded it by hand.
fn Market.play_with_passes(edit self, seed: Int) -> Map<(Seat, Camel), Int> {
  var rng = random.new(seed), named = Map<(Seat, Camel), Int>(), now = @open_day().opened_at
  for at in 0..140 {
    leaver = Seat(rng.below(12))
    if (at < 5 or at % 40 == 0) and @is_here(leaver) {
      @depart(leaver)
      named.retain(((seat, _), _) => seat != leaver)
    }

    now += 1250ms
    @advance(now)
    camel = draw_favorite(edit rng)
    turn = draw_turn(edit rng, camel, 60)
    seat = turn.seat()
    if not @is_here(seat) { continue }
    @send(seat, turn.line()) catch Refusal(_) { continue }
    match turn {
      :pass(_, _, some(margin)) => named[(seat, camel)] = margin
      :pass(_, _, none) => _ = named.swap_remove((seat, camel))
      :step(step) => if step.price is not none { _ = named.swap_remove((seat, camel)) }
    }
  }

  named
}

test "among players, regulars and leavers, a pass buys and sells or does neither, and pays its margin" (
  seed: Int,
) {
  var market = full_market()
  named = market.play_with_passes(seed)

  // At the last moment, others take the offers that those brokers have standing. One of the brokers
  // who did that would be trading by hand.
  edit trading = market.open_day().trading
  for (seat, camel), _ in named {
    for offer in own_offers(trading.cloth.seen_by(seat), camel) {
      // The pass has just dealt there.
      if not trading.cloth.seen_by(seat).offers.has(offer) { continue }
      answer = Offer { ..offer, side: offer.side.opposite() }
      if not named.has((answer.link.party(answer.side), camel)) { _ = trading.offer(answer) }
    }
  }

  for (seat, camel), margin in named {
    deals = trading.cloth.lift().filter(deal => deal.link.camel == camel)
    purchases = deals.filter(deal => deal.link.buyer == seat)
    sales = deals.filter(deal => deal.link.seller == seat)
    expect purchases.is_empty() == sales.is_empty()
    expect purchases.is_empty() == (trading.margin(seat, camel) == margin)
    for bought in purchases {
      expect sales.all(sold => sold.price - bought.price >= margin)
    }
  }
}

test "whatever passes do around it, a regular broker sells above all that it paid" (seed: Int) {
  regular = each(4, 6)
  var market = full_market()
  market.depart(regular)
  _ = market.play_with_passes(seed)
  deals = market.open_day().trading.cloth.lift()
  for bought in deals.filter(deal => deal.link.buyer == regular) {
    for sold in deals.filter(deal => deal.link.seller == regular) {
      expect sold.link.camel != bought.link.camel or sold.price > bought.price
    }
  }
}

test "others hear and see the same whether I pass, or type each of those offers myself" {
  var passing = market_with_prices(), typing = copy passing
  passing.send(ann, "pass gool 10")
  for line in ["sell gool di 110", "sell gool ed 110", "buy gool bo 80", "buy gool cy 80"] {
    typing.send(ann, line)
  }

  steps: List<(Int, Text, List<Text>)> = [
    (bo, "withdraw gool ann", ["sell gool di 115", "sell gool ed 115"]),
    (di, "withdraw gool ann", ["withdraw gool bo", "withdraw gool cy"]),
    (ed, "buy gool ann 120", ["buy gool cy 105"]),
  ]
  for (player, line, replies) in steps {
    passing.send(player, line)
    typing.send(player, line)
    for reply in replies { typing.send(ann, reply) }
    for other in seats.all.filter(seat => seat != ann) {
      passing.send(other, "look")
      typing.send(other, "look")
      expect passing.transcript(other) == typing.transcript(other)
    }
  }
}

test "my customers hear the same for a lower price behind my pass, and a larger margin" (
  seed: Int,
) {
  var first = named_market(), second = copy first, rng = random.new(seed)
  first.send(ann, "pass gool 10")
  second.send(ann, "pass gool 17")
  for _ in 0..20 {
    (supplier, price) = (if rng.below(2) == 0 { bo } else { cy }, rng.between(100, 120))
    first.send(supplier, "sell gool ann {price}")
    second.send(supplier, "sell gool ann {price - 7}")
  }

  for line in ["buy gool ann 90", "look", "buy gool ann 999"] {
    first.send(di, line)
    second.send(di, line)
  }

  for customer in [di, ed] {
    expect first.transcript(customer) == second.transcript(customer)
  }
}

// ## Secrecy

// A pen in which only the grades, and what each camel is worth to `me`, are as in this one.
fn redrawn_around(me: Seat, pen: Pen, seed: Int) -> Pen {
  var other = varied_pen(seed)
  for at, known in pen.appraisals {
    edit appraisal = other.appraisals[at]
    appraisal.grade = known.grade
    if me == at / 2 { appraisal.worth = known.worth }
    if me >= 9 { appraisal.values[me - 9] = known.values[me - 9] }
  }

  other
}

test "a day looks the same to me, whatever others' worths are and whatever they do" (
  me: Seat,
  steps: List<Step>,
  seed: Int,
) {
  var busy = full_market(), quiet = full_market()
  busy.open_day().pen = redrawn_around(me, plain_pen, seed)
  for step in steps {
    busy.take_step(step)
    if step.involves(me) { quiet.take_step(step) }
  }

  busy.send(me, "look")
  quiet.send(me, "look")
  expect busy.transcript(me) == quiet.transcript(me)
}

test "a regular bargains the same way, whatever others' worths, greeds and margins are" (
  regular: Seat,
  steps: List<Step>,
  seed: Int,
) {
  var first = full_market(), second = full_market()
  second.open_day().pen = redrawn_around(regular, plain_pen, seed)
  second.open_day().greeds[regular] = first.open_day().greeds[regular]
  second.open_day().secret_margins[regular] = first.open_day().secret_margins[regular]
  var markets = [first, second]
  for edit market in markets {
    market.depart(regular)
    for step in steps {
      if step.maker != regular { market.take_step(step) }
    }

    market.advance(market.open_day().opened_at + 40s)
  }

  expect markets[0].notices == markets[1].notices
}

test "a regular herder or buyer treats me the same all day, whatever my rivals do" (seed: Int) {
  regular = each(0, 1, 9, 10, 11)
  var busy = full_market(), rng = random.new(seed)
  busy.depart(regular)
  var quiet = copy busy, now = busy.open_day().opened_at
  me = draw_step_toward(regular, edit rng).maker
  for _ in 0..35 {
    step = draw_step_toward(regular, edit rng)
    busy.take_step(step)
    if step.maker == me { quiet.take_step(step) }
    now += 5s
    busy.advance(now)
    quiet.advance(now)
  }

  expect busy.transcript(me) == quiet.transcript(me)
}

test "as a day opens, each player is shown their own seat, and no other" {
  var market = market_of(each(1, 5, 12))
  for _ in 0..4 {
    market.all_say("ready")
    openings = market.take_notices().filter(notice => notice.text.contains("You are a "))
    expect openings.size == market.players.size
    for player in market.players {
      seat = market.open_day().names.find(player.name) else panic("a player has no seat")
      expect player.seat == seat
      expect openings.has(Notice { to: player.id, text: screens.opening(market.open_day(), seat) })
    }

    market.all_say("done")
  }
}

test "the closing call tells an outsider no price" (raise: u8) {
  (plain, raised) = (closed_after(raised_day(0)), closed_after(raised_day(raise)))
  for outsider in [1, 2, 4, 5, 7, 8, 11] {
    expect plain.transcript(outsider) == raised.transcript(outsider)
  }
}

// Changes every price and worth that `me` may not know, as far as the margins, the gains and the
// missed trades allow. Others' deals that were in no complete chain are left out altogether.
fn disguise(me: Seat, deals: [Deal], pen: Pen) -> (List<Deal>, Pen) {
  outcome = closing.close(deals, pen)
  var other_deals = copy deals, other_pen = copy pen
  for at, edit appraisal in other_pen.appraisals {
    chain = outcome.settled.first_where(chain => Int(chain.camel()) == at)
    missed_by = outcome.missed.filter(trade => Int(trade.camel) == at).map(trade => trade.buyer)
    for buyer in seats.buyers {
      if buyer != me and not missed_by.has(buyer) and chain?.buyer() != buyer {
        appraisal.values[buyer - 9] = 1
      }
    }

    if chain is some(sold) {
      if sold.deals.any(deal => deal.link.involves(me)) { continue }
      appraisal.worth += 200
      appraisal.values[sold.buyer() - 9] += 200
      for deal in sold.deals { other_deals[deal.number].price += 200 }
    } else if missed_by.is_empty() and me != at / 2 {
      appraisal.worth = 999
    }
  }

  for deal in deals {
    if not deal.link.involves(me) and outcome.fate(deal) == :beaten {
      other_deals[deal.number].price += 300
    }
  }

  other_deals.retain(
    deal => deal.link.involves(me) or outcome.fate(deals[deal.number]) != :never_completed
  )
  (other_deals, other_pen)
}

test "I hear the same day and closing call, whatever the prices and worths that I may not know" {
  for seed in 0..360 {
    (me, deals, pen) = (Seat(seed % 12), draw_deals(seed), varied_pen(seed))
    expect closed_after((deals, pen)).transcript(me)
      == closed_after(disguise(me, deals, pen)).transcript(me)
  }
}
