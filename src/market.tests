import ./fixtures { plain_pen }

// A market in which player i is called "p{i}".
fn market_of(player_count: Size) -> Market {
  var market = Market("burco")
  for i in 0..player_count { market.join(PlayerId(i), "p{i}") }
  market
}

// An open market with known camels, in which player i has seat i.
fn full_market() -> Market {
  var market = market_of(12)
  for i in 0..12 { market.send(i, "ready") }
  for seat, edit player in market.players { player.seat = seat }
  market.open_day().names = market.players.map(player => player.name)
  market.open_day().pen = plain_pen
  _ = market.take_notices()
  market
}

fn Market.send(edit self, player: Int, line: Str) {
  some(:play(move)) = commands.parse(line) else panic("not a move: {line}")
  @play(PlayerId(player), move)
}

// Sends a line, and returns who was told what because of it.
fn Market.answers(edit self, player: Int, line: Str) -> List<(Int, Text)> {
  _ = @take_notices()
  @send(player, line)
  @take_notices().map(notice => (Int(notice.to), notice.text))
}

test "the day opens when everyone is ready, and the first to come is a broker" {
  var market = market_of(2)
  expect market.answers(0, "ready") == [(0, "p0 is ready."), (1, "p0 is ready.")]
  expect market.send(0, "look") fails :not_open
  expect market.answers(1, "ready")
    .any(((to, text)) => to == 0 and text.contains("is open ==\nYou are a broker."))
  expect market.send(0, "ready") fails :already_open
}

test "the day opens if the only player who isn't ready leaves" {
  var market = market_of(2)
  market.send(0, "ready")
  market.leave(PlayerId(1))
  expect market.today is not none
}

test "a player can't have a regular's name" {
  var market = market_of(0)
  expect market.join(PlayerId(0), "hodan") fails :name_taken
}

test "an offer, its withdrawal and a handshake reach just the two people" {
  var market = full_market()
  expect market.answers(0, "sell dhudi p3 70")
    == [(0, "You ask p3 70 for dhudi."), (3, "p0 asks 70 for dhudi. To agree: buy dhudi p0 70")]
  expect market.answers(0, "withdraw dhudi p3")
    == [(0, "You withdraw your offer to p3 for dhudi."), (3, "p0 withdraws the offer for dhudi.")]
  expect market.answers(3, "buy dhudi p0 70")
    == [(3, "You bid p0 70 for dhudi."), (0, "p3 bids 70 for dhudi. To agree: sell dhudi p3 70")]
  expect market.answers(0, "sell dhudi p3 65") == [
    (0, "* Handshake: you sell dhudi to p3 for 70, if a chain settles through you both."),
    (3, "* Handshake: you buy dhudi from p0 for 70, if a chain settles through you both."),
  ]
}

test "a stranger is refused in the same words as someone who doesn't exist" {
  var market = full_market()
  expect market.send(0, "sell dhudi {each("p9", "p0", "nobody")} 70") fails :stranger
}

test "nobody can withdraw the other side's offer" {
  var market = full_market()
  market.send(0, "sell dhudi p3 70")
  expect market.send(3, "withdraw dhudi p0") fails :no_offer
}

test "look shows a seat its own worths, offers and deals" {
  var market = full_market()
  market.send(0, "sell dhudi p3 70")
  market.send(3, "buy dhudi p0 70")
  market.send(3, "sell dhudi p6 88")
  market.send(0, "sell cawlo p4 90")
  market.send(4, "buy cawlo p0 45")
  expect market.answers(0, "look")[0].1 == """
    You are a herder. Sell your two camels for more than they're worth to you.
    You sell to p3 (broker), p4 (broker).
      dhudi  lean, from p0's herd, worth 40 to you
               agreed: you sell to p3 for 70
      cawlo  lean, from p0's herd, worth 40 to you
               p4 bids 45, you ask p4 90
    """
}

test "someone who comes during the day can't see into a seat, even under its player's name" {
  var market = full_market()
  market.leave(PlayerId(3))
  market.join(PlayerId(99), "p3")
  expect market.send(99, each("look", "buy dhudi p0 50")) fails :no_seat
  expect market.answers(0, "sell dhudi p3 70") == [(0, "You ask p3 70 for dhudi.")]
}
