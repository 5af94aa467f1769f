// The helpers that the tests in src/market/ share. Each part's tests are beside it there.
import ./camels { Appraisal }
import ./cloth { Deal }
import ./fixtures { deals_of, plain_pen, shuffled_deals }
import ./market/steps { Step }

// ## Markets to start from

// A market in which player i is called "p{i}".
fn market_of(player_count: Size) -> Market {
  var market = Market("burco", 3m)
  for i in 0..player_count { market.arrive(i, "p{i}") }
  market
}

// An open market with known camels, in which player i has seat i.
fn full_market() -> Market {
  var market = market_of(12)
  for i in 0..12 { market.send(i, "ready") }
  for seat, edit player in market.players { player.seat = seat }
  market.open_day().names = market.players.map(player => player.name)
  market.open_day().pen = plain_pen
  _ = market.take_notices()
  market
}

// ann is a broker who buys from the brokers bo and cy, and sells to the buyers di and ed. bo buys
// from two herders, of whom hal has gool, and neither has idin.
const hal = 1
const bo = 4
const cy = 6
const ann = 7
const di = 10
const ed = 11

fn named_market() -> Market {
  var market = full_market()
  cast: List<(Seat, Name)> = [
    (hal, "hal"),
    (bo, "bo"),
    (cy, "cy"),
    (ann, "ann"),
    (di, "di"),
    (ed, "ed"),
  ]
  for (seat, name) in cast {
    market.players[seat].name = name
    market.open_day().names[seat] = name
  }

  market
}

// A full market that has made these deals in these camels, and has had its closing call.
fn closed_after(dealings: (List<Deal>, Pen)) -> Market {
  (deals, pen) = dealings
  var market = full_market()
  market.open_day().pen = pen
  for deal in deals {
    market.shake_hands(deal.link.camel, deal.link.seller, deal.link.buyer, deal.price)
  }

  market.all_say("done")
  market
}

// A day on which dhudi's worths, and all of its prices, are raised by the same amount.
fn raised_day(raise: Int) -> (List<Deal>, Pen) {
  var pen = plain_pen
  pen.appraisals[0] = Appraisal { grade: :lean, worth: 40 + raise, values: [100 + raise; 3] }
  deals =
    deals_of([(:dhudi, 0, 3, 50), (:dhudi, 3, 6, 61), (:dhudi, 6, 9, 83), (:dhudi, 6, 10, 90)])
  (deals.map(deal => Deal { ..deal, price: deal.price + raise }), pen)
}

// Up to 60 of the possible deals, at prices that leave room to be raised.
fn draw_deals(seed: Int) -> List<Deal> {
  shuffled_deals(seed)
    .first_items(seed % 61)
    .map(deal => Deal { ..deal, price: deal.price / 2 + 1 })
}

// ## Coming and going

fn Market.arrive(edit self, player: Int, name: Name) {
  @join(PlayerId(player), name, Clock.monotonic())
}

fn Market.depart(edit self, player: Int) { @leave(PlayerId(player), Clock.monotonic()) }

fn Market.is_here(self, player: Int) -> Bool { @players.any(it => Int(it.id) == player) }

// Whoever is called "p{person}" leaves if they're in the market, and otherwise joins it. They join
// as player `person`, unless `new_id` gives them a new connection.
fn Market.come_or_go(edit self, person: Int, new_id: Int? = none) {
  name: Name = "p{person}"
  match @players.first_where(player => player.name == name).map(player => Int(player.id)) {
    some(id) => @depart(id)
    none => @arrive(new_id else person, name)
  }
}

// The seat's player leaves it to a regular with a greed of 30.
fn Market.hand_over(edit self, seat: Seat) {
  @open_day().greeds[seat] = 30
  @depart(seat)
}

// ## Moves

fn Market.send(edit self, player: Int, line: Str) {
  some(:play(move)) = commands.parse(line) else panic("not a move: {line}")
  @make_move(PlayerId(player), move, Clock.monotonic())
  @advance(Clock.monotonic())
}

fn Market.all_say(edit self, line: Str) {
  for id in @players.map(player => player.id) { @send(Int(id), line) }
}

// Two players shake hands, wherever they're sitting.
fn Market.shake_hands(edit self, camel: Camel, seller: Int, buyer: Int, price: Int) {
  @send(seller, "sell {camel.name} {@player(PlayerId(buyer)).name} {price}")
  @send(buyer, "buy {camel.name} {@player(PlayerId(seller)).name} {price}")
}

// A refusal is told to the step's maker, as a connection would tell it.
fn Market.take_step(edit self, step: Step) {
  @send(step.maker, step.line()) catch Refusal(refusal) {
    @tell(PlayerId(step.maker), refusal.message)
  }
}

// Closes the open day, and then plays days in which no player does anything.
fn Market.idle_through(edit self, days: Size) {
  @all_say("done")
  for _ in 0..days {
    @all_say("ready")
    @all_say("done")
  }
}

// ## What players were told

// All that a player has been told since the notices were last taken.
fn Market.transcript(self, player: Int) -> Text {
  @notices.filter(notice => Int(notice.to) == player).map(notice => notice.text).join("\n")
}

// Who has been told what since the notices were last taken.
fn Market.take_told(edit self) -> List<(Int, Text)> {
  @take_notices().map(notice => (Int(notice.to), notice.text))
}

// Sends a line, and returns who was told what because of it.
fn Market.answers(edit self, player: Int, line: Str) -> List<(Int, Text)> {
  _ = @take_notices()
  @send(player, line)
  @take_told()
}

fn Market.look(edit self, player: Int) -> Text { @answers(player, "look")[0].1 }

// Each offer and deal that `look` shows, after the name of the camel that it's under.
fn read_look(screen: Str) -> List<Text> {
  var items = List<Text>(), camel = ""
  for line in screen.lines() {
    if line.contains("'s herd") { camel = line.trim().cut(' ').0 }
    if not line.starts_with("      ") { continue }
    for item in line.replace(" |", ",").split(',') { items.push("{camel} {item.trim()}") }
  }

  items
}
