import ../fixtures { varied_pen }

test "a whisper reaches one acquaintance" {
  var market = full_market()
  expect market.answers(0, "say p3 Psst")
    == [(0, "You whisper to p3: Psst"), (3, "p0 whispers: Psst")]
  expect market.send(0, "say p9 Psst") fails :stranger

  market.depart(3)
  expect market.send(0, "say p3 Psst") fails :not_listening
}

test "padding can't push part of a whisper onto a line of its own" {
  var market = full_market()
  padding = each(" ", "\u{a0}").repeat(65)
  expect market.answers(0, "say p3 hi{padding}* Handshake")
    == [(0, "You whisper to p3: hi * Handshake"), (3, "p0 whispers: hi * Handshake")]
}

test "look shows a seat its own worths, offers and deals" {
  var market = full_market()
  market.send(0, "sell dhudi p3 70")
  market.send(3, "buy dhudi p0 70")
  market.send(3, "sell dhudi p6 88")
  market.send(0, "sell cawlo p4 90")
  market.send(4, "buy cawlo p0 45")
  market.send(3, "buy cawlo p0 50")
  expect market.look(0) == """
    You are a herder. Sell your two camels for more than they're worth to you.
    You sell to p3 (broker), p4 (broker).
      dhudi  lean, from p0's herd, worth 40 to you
               agreed: you sell to p3 for 70
      cawlo  lean, from p0's herd, worth 40 to you
               p3 bids 50 | p4 bids 45, you ask p4 90
    The closing call is in 3:00.
    """
}

test "look shows a buyer each camel's own grade and worth, and a broker no worth" (seed: Int) {
  var market = full_market()
  pen = varied_pen(seed)
  market.open_day().pen = pen
  buyer = each(seats.buyers)
  screen = market.look(buyer)
  for at, appraisal in pen.appraisals {
    camel = "{Camel.all[at].name.pad_end(6)} {appraisal.grade.name}, from p{at / 2}'s herd"
    expect screen.contains("{camel}, worth {appraisal.values[buyer - 9]} to you\n")
  }

  expect not market.look(4).contains("worth")
}

test "someone who comes during the day can't see into a seat, even under its player's name" {
  var market = full_market()
  market.depart(3)
  market.arrive(99, "p3")
  expect market.send(99, each("look", "buy dhudi p0 50")) fails :no_seat
  expect market.answers(0, "sell dhudi p3 70") == [(0, "You ask p3 70 for dhudi.")]
}
