// Secrecy over a whole day. Most of these play it twice, with what a seat may not know changed.
import random
import ../cloth { Deal }
import ../fixtures { plain_pen, varied_pen }
import ./steps { Step, draw_step_toward }

// A pen in which only the grades, and what each camel is worth to `me`, are as in this one.
fn redrawn_around(me: Seat, pen: Pen, seed: Int) -> Pen {
  var other = varied_pen(seed)
  for at, known in pen.appraisals {
    edit appraisal = other.appraisals[at]
    appraisal.grade = known.grade
    if me == at / 2 { appraisal.worth = known.worth }
    if me >= 9 { appraisal.values[me - 9] = known.values[me - 9] }
  }

  other
}

// Changes every price and worth that `me` may not know, as far as the margins, the gains and the
// missed trades allow. Others' deals that were in no complete chain are left out altogether.
fn disguise(me: Seat, deals: [Deal], pen: Pen) -> (List<Deal>, Pen) {
  outcome = closing.close(deals, pen)
  var other_deals = copy deals, other_pen = copy pen
  for at, edit appraisal in other_pen.appraisals {
    chain = outcome.settled.first_where(chain => Int(chain.camel()) == at)
    missed_by = outcome.missed.filter(trade => Int(trade.camel) == at).map(trade => trade.buyer)
    for buyer in seats.buyers {
      if buyer != me and not missed_by.has(buyer) and chain?.buyer() != buyer {
        appraisal.values[buyer - 9] = 1
      }
    }

    if chain is some(sold) {
      if sold.deals.any(deal => deal.link.involves(me)) { continue }
      appraisal.worth += 200
      appraisal.values[sold.buyer() - 9] += 200
      for deal in sold.deals { other_deals[deal.number].price += 200 }
    } else if missed_by.is_empty() and me != at / 2 {
      appraisal.worth = 999
    }
  }

  for deal in deals {
    if not deal.link.involves(me) and outcome.fate(deal) == :beaten {
      other_deals[deal.number].price += 300
    }
  }

  other_deals.retain(
    deal => deal.link.involves(me) or outcome.fate(deals[deal.number]) != :never_completed
  )
  (other_deals, other_pen)
}

test "a day looks the same to me, whatever others' worths are and whatever they do" (
  me: Seat,
  steps: List<Step>,
  seed: Int,
) {
  var busy = full_market(), quiet = full_market()
  busy.open_day().pen = redrawn_around(me, plain_pen, seed)
  for step in steps {
    busy.take_step(step)
    if step.involves(me) { quiet.take_step(step) }
  }

  busy.send(me, "look")
  quiet.send(me, "look")
  expect busy.transcript(me) == quiet.transcript(me)
}

test "a regular bargains the same way, whatever others' worths, greeds and margins are" (
  regular: Seat,
  steps: List<Step>,
  seed: Int,
) {
  var first = full_market(), second = full_market()
  second.open_day().pen = redrawn_around(regular, plain_pen, seed)
  second.open_day().greeds[regular] = first.open_day().greeds[regular]
  second.open_day().secret_margins[regular] = first.open_day().secret_margins[regular]
  var markets = [first, second]
  for edit market in markets {
    market.depart(regular)
    for step in steps {
      if step.maker != regular { market.take_step(step) }
    }

    market.advance(market.open_day().opened_at + 40s)
  }

  expect markets[0].notices == markets[1].notices
}

test "a regular herder or buyer treats me the same all day, whatever my rivals do" (seed: Int) {
  regular = each(0, 1, 9, 10, 11)
  var busy = full_market(), rng = random.new(seed)
  busy.depart(regular)
  var quiet = copy busy, now = busy.open_day().opened_at
  me = draw_step_toward(regular, edit rng).maker
  for _ in 0..35 {
    step = draw_step_toward(regular, edit rng)
    busy.take_step(step)
    if step.maker == me { quiet.take_step(step) }
    now += 5s
    busy.advance(now)
    quiet.advance(now)
  }

  expect busy.transcript(me) == quiet.transcript(me)
}

test "as a day opens, each player is shown their own seat, and no other" {
  var market = market_of(each(1, 5, 12))
  for _ in 0..4 {
    market.all_say("ready")
    openings = market.take_notices().filter(notice => notice.text.contains("You are a "))
    expect openings.size == market.players.size
    for player in market.players {
      seat = market.open_day().names.find(player.name) else panic("a player has no seat")
      expect player.seat == seat
      expect openings.has(Notice { to: player.id, text: screens.opening(market.open_day(), seat) })
    }

    market.all_say("done")
  }
}

test "the closing call tells an outsider no price" (raise: u8) {
  (plain, raised) = (closed_after(raised_day(0)), closed_after(raised_day(raise)))
  for outsider in [1, 2, 4, 5, 7, 8, 11] {
    expect plain.transcript(outsider) == raised.transcript(outsider)
  }
}

test "I hear the same day and closing call, whatever the prices and worths that I may not know" {
  for seed in 0..360 {
    (me, deals, pen) = (Seat(seed % 12), draw_deals(seed), varied_pen(seed))
    expect closed_after((deals, pen)).transcript(me)
      == closed_after(disguise(me, deals, pen)).transcript(me)
  }
}
