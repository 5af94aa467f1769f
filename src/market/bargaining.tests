import random
import ./plain_trading { Haggle }
import ./steps { draw_step }

test "an offer, its withdrawal and a handshake reach just the two people" {
  var market = full_market()
  expect market.answers(0, "sell dhudi p3 70")
    == [(0, "You ask p3 70 for dhudi."), (3, "p0 asks 70 for dhudi. To agree: buy dhudi p0 70")]
  expect market.answers(0, "withdraw dhudi p3")
    == [(0, "You withdraw your offer to p3 for dhudi."), (3, "p0 withdraws the offer for dhudi.")]
  expect market.answers(3, "buy dhudi p0 70")
    == [(3, "You bid p0 70 for dhudi."), (0, "p3 bids 70 for dhudi. To agree: sell dhudi p3 70")]
  expect market.answers(0, "sell dhudi p3 65") == [
    (0, "* Handshake: you sell dhudi to p3 for 70, if a chain settles through you both."),
    (3, "* Handshake: you buy dhudi from p0 for 70, if a chain settles through you both."),
  ]
}

test "a stranger is refused in the same words as someone who doesn't exist" {
  var market = full_market()
  expect market.send(0, "sell dhudi {each("p9", "p0", "nobody")} 70") fails :stranger
}

test "nobody can withdraw the other side's offer" {
  var market = full_market()
  market.send(0, "sell dhudi p3 70")
  expect market.send(3, "withdraw dhudi p0") fails :no_offer
}

test "withdrawing my offer leaves the other side's standing, and my other offers too" {
  var market = full_market()
  market.send(0, "sell dhudi p3 70")
  market.send(0, "sell cawlo p3 75")
  market.send(3, "buy dhudi p0 60")
  market.send(0, "withdraw dhudi p3")
  expect market.answers(0, "sell dhudi p3 55")[0].1.contains("you sell dhudi to p3 for 60")
  expect market.answers(3, "buy cawlo p0 80")[0].1.contains("you sell cawlo to p3 for 75")
}

test "every reply to a bargain, and every look afterward, agrees with a plain model" (seed: Int) {
  var market = full_market(), rng = random.new(seed), model = Map<(Camel, Seat, Seat), Haggle>()
  for _ in 0..150 {
    step = draw_step(edit rng)
    (seller, buyer) = step.pair()
    expected = model.get_or_insert((step.camel, seller, buyer), Haggle {}).take_step(step)
    market.take_step(step)
    told = market.take_told()
    if expected.is_empty() {
      expect told.size == 1 and Refusal.all.any(refusal => refusal.message == told[0].1)
    } else {
      expect told == expected
    }
  }

  var shown = List.filled(12, List<Text>())
  for (camel, seller, buyer), haggle in model {
    (to_seller, to_buyer) = haggle.shown(seller, buyer)
    shown[seller].append(to_seller.map(item => "{camel.name} {item}"))
    shown[buyer].append(to_buyer.map(item => "{camel.name} {item}"))
  }

  for seat, items in shown {
    expect read_look(market.look(seat)).sorted() == items.sorted()
  }
}
