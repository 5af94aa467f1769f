import random
import ../cloth { Deal }
import ../fixtures { read_standings }

// Says recap, checks that nothing changed and that nobody else was told, and returns the reply.
fn Market.ask_recap(edit self, player: Int) -> Text {
  _ = @take_notices()
  before = copy self
  [(to, text)] = @answers(player, "recap") else panic("recap has one reply")
  expect to == player
  expect @players == before.players and @phase == before.phase and @last_call == before.last_call
  expect @fair_totals() == before.fair_totals() and @last_places == before.last_places
  text
}

// The closing call that a player has just heard, as recap should repeat it.
fn Market.call_again(self, player: Int, day_number: Int) -> Text {
  heard = @transcript(player)
  call = heard.cut_text("\n== The closing call ==\n").1 else panic("there was no call")
  (parts, advice) = call.cut_last('\n')
  expect advice
    == if day_number == 4 { "For a new fair, say: ready" } else { "For the next day, say: ready" }
  "== The closing call of day {day_number}, again ==\n{parts}"
}

// On day 1, ann makes two handshakes that settle and one that's void, and bo makes none.
fn market_after_anns_deals() -> Market {
  var market = named_market()
  for (seller, buyer, price) in [(0, 3, 71), (3, cy, 72), (cy, ann, 73), (ann, di, 94)] {
    market.shake_hands(:dhudi, seller, buyer, price)
  }

  market.shake_hands(:gool, ann, ed, 85)
  market
}

fn market_after_first_call() -> Market {
  var market = market_after_anns_deals()
  market.all_say("done")
  market
}

const anns_receipt = """
  Your handshakes:
    buy dhudi from cy for 73: SETTLED
    sell dhudi to di for 94: SETTLED
    sell gool to ed for 85: void, its chain was never completed
  """

const anns_unpriced_receipt = """
  Your handshakes:
    buy dhudi from cy: SETTLED
    sell dhudi to di: SETTLED
    sell gool to ed: void, its chain was never completed
  """

// What a recap has of the reader's own handshakes, and all the rest of it.
fn split_recap(text: Str) -> (Text, Text) {
  (before, rest) = text.cut_text("Your handshakes:\n")
  (own, after) = (rest else return ("", text)).cut_text("Shillings gained")
  (own, "{before}Shillings gained{after else panic("no standings")}")
}

fn expected_unpriced(today: Day, deals: [Deal], seat: Seat) -> Text {
  outcome = closing.close(deals, today.pen)
  lines = deals.filter(deal => deal.link.involves(seat)).map(deal => {
    Link { camel, seller, buyer } = deal.link
    terms = if seller == seat {
      "sell {camel.name} to {today.names[buyer]}"
    } else {
      "buy {camel.name} from {today.names[seller]}"
    }

    match outcome.fate(deal) {
      :settled => "  {terms}: SETTLED\n"
      :beaten => "  {terms}: void, earlier chains took the camel or filled its buyer\n"
      :never_completed => "  {terms}: void, its chain was never completed\n"
    }
  })

  if lines.is_empty() { "  none\n" } else { lines.join("") }
}

test "recap repeats the call that I heard, to me alone, as often as I ask" {
  var market = market_after_first_call()
  expected = market.call_again(ann, 1)
  expect expected.starts_with("== The closing call of day 1, again ==\nChains settled")
  expect expected.contains(anns_receipt)
  for _ in 0..2 { expect market.ask_recap(ann) == expected }
}

test "if I had a seat and made no handshake, my recap says none" {
  var market = market_after_first_call()
  expect market.ask_recap(bo)
    == market.ask_recap(ann).replace(anns_receipt, "Your handshakes:\n  none")
}

test "my recap stays the same as I trade from another seat, until that day's call replaces it" {
  var market = market_after_first_call()
  first = market.call_again(ann, 1)
  market.all_say("ready")
  seat = market.seat_of(PlayerId(ann))
  expect seat != ann and seats.role(seat) == :broker

  customer = copy market.open_day().names[seats.customers(seat)[0]]
  buyer = market.players.find_where(player => player.name == customer) else panic("a regular")
  market.shake_hands(:gool, ann, buyer, 444)
  market.send(ann, "sell idin {customer} 555")
  screen = market.look(ann)
  expect market.ask_recap(ann) == first and market.look(ann) == screen
  market.send(ann, "done")
  expect market.ask_recap(ann) == first

  market.all_say("done")
  second = market.call_again(ann, 2)
  expect second.contains("for 444: void") and not second.contains("SETTLED")
  expect market.ask_recap(ann) == second
}

test "a newcomer's recap has all but the handshakes, with or without a seat" {
  var market = market_after_first_call()
  expected = market.call_again(ann, 1).replace("{anns_receipt}\n", "")
  market.depart(0)
  market.all_say("ready")
  market.arrive(99, "newcomer")
  expect market.ask_recap(99) == expected
  expect not expected.contains("Your handshakes:") and not expected.contains("newcomer")

  for player in 1..12 { market.send(player, "done") }
  heard = market.call_again(99, 2)
  market.all_say("ready")
  expect market.ask_recap(99) == heard and not heard.contains("Your handshakes:")
}

test "recap still names someone who has left since, and doesn't call them away" {
  var market = market_after_first_call()
  _ = market.take_notices()
  for line in ["ready", "done"] { market.all_say(line) }
  expected = market.call_again(ann, 2)
  market.depart(bo)
  market.all_say("ready")
  expect market.ask_recap(ann) == expected
  expect expected.contains(". bo ") and not expected.contains("(away today)")
}

test "a fourth day's recap ends with the winners, and lasts into the next fair" {
  var market = market_after_anns_deals()
  market.idle_through(2)
  _ = market.take_notices()
  for line in ["ready", "done"] { market.all_say(line) }
  expected = market.call_again(ann, 4)
  expect expected.ends_with("\n== The fair is won by p0 ==")
  expect market.ask_recap(ann) == expected

  market.all_say("ready")
  expect market.open_day().number == 1 and market.ask_recap(ann) == expected
  expect read_standings(expected).any(line => line.name == "ann" and line.total == 21)
}

test "whoever comes back under my name is told what became of my handshakes, but no price" {
  var market = market_after_anns_deals()
  (leaves_early, returns_early) = each((true, true), (true, false), (false, false))
  if leaves_early { market.depart(ann) }
  if returns_early { market.arrive(99, "ann") }
  for player in 0..12 {
    if market.is_here(player) { market.send(player, "done") }
  }

  expected = market.call_again(bo, 1).replace("Your handshakes:\n  none", anns_unpriced_receipt)
  if not leaves_early { market.depart(ann) }
  if not returns_early { market.arrive(99, "ann") }
  expect market.ask_recap(99) == expected and expected.contains(anns_unpriced_receipt)

  market.all_say("ready")
  expect market.ask_recap(99) == expected
}

test "when I come back, my recap has the handshakes that a regular made in my seat" {
  var market = named_market()
  market.shake_hands(:gool, hal, bo, 45)
  market.shake_hands(:siigo, hal, bo, 46)
  market.send(9, "buy gool bo 300")
  market.depart(bo)
  market.all_say("done")
  market.arrive(99, "bo")
  expect market.ask_recap(99).contains("""
    Your handshakes:
      buy gool from hal: SETTLED
      buy siigo from hal: void, its chain was never completed
      sell gool to p9: SETTLED
    Shillings
    """)
}

test "someone who takes over my place under another name isn't shown my handshakes" {
  var market = market_after_first_call()
  market.depart(ann)
  market.arrive(99, "other")
  market.all_say("ready")
  expect not market.ask_recap(99).contains("Your handshakes:")
}

test "someone who takes an absent player's name learns none of that player's prices" (raise: u8) {
  var plain = closed_after(raised_day(0)), raised = closed_after(raised_day(raise))
  absent = each(0, 3, 6, 9, 10)
  plain.depart(absent)
  raised.depart(absent)
  plain.arrive(99, "p{absent}")
  raised.arrive(99, "p{absent}")
  expect plain.ask_recap(99) == raised.ask_recap(99)
}

test "however people come and go, a recap is what was heard, with prices only for those who stayed" (
  seed: Int,
) {
  var market = market_of(4), rng = random.new(seed), next_id = 100
  var heard = Map<PlayerId, Text>()
  for days_played in 0..5 {
    market.all_say("ready")
    today = copy market.open_day()

    // Each player takes all that they're offered halfway through, and then people come and go.
    market.advance(today.opened_at + 90s)
    for player in copy market.players {
      seat = market.seat_of(player.id)
      for offer in market.open_day().trading.cloth.seen_by(seat).offers {
        if offer.link.party(offer.side) == seat { continue }
        market.make_offers([Offer { ..offer, side: offer.side.opposite() }])
      }
    }

    for _ in 0..rng.below(4) {
      next_id += 1
      market.come_or_go(rng.between(1, 7), new_id: next_id)
    }

    market.advance(today.opened_at + 3m - 1ms)
    deals = copy market.open_day().trading.cloth.lift()
    for id, words in heard {
      if market.is_here(Int(id)) { expect market.ask_recap(Int(id)) == words }
    }

    seated = market.players.filter(player => player.seat is not none)
    market.advance(today.opened_at + 3m)
    heard = Map.of(seated, it => (it.id, market.call_again(Int(it.id), days_played % 4 + 1)))
    public = split_recap(heard[PlayerId(0)]).1

    for _ in 0..6 {
      next_id += 1
      market.come_or_go(rng.between(1, 7), new_id: next_id)
      for player in copy market.players {
        text = market.ask_recap(Int(player.id))
        (own, rest) = split_recap(text)
        expect rest == public
        if heard.get(player.id) is some(words) {
          expect text == words
        } else if today.names.find(player.name) is some(seat) {
          expect own == expected_unpriced(today, deals, seat)
        } else {
          expect not text.contains("Your handshakes:")
        }
      }
    }
  }
}
