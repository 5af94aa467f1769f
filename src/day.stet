// One day's trading: who sits where, the camels, and the bargaining so far.
import ./camels { Camel, Pen }
import ./cloth { Link, Offer }
import ./identity { Name }
import ./refusals { Refusal }
import ./regulars { Greed, SecretMargins }
import ./seats { Seat }
import ./trading { Trading }

// A fair is long enough for everyone to sit in every row.
pub const days_per_fair = seats.row_count

// A day's time is counted in beats, so that it has the same shape however long it is. Each beat
// is one seat's turn, which is only used if a regular has the seat.
pub const beats_per_day = 24 * seats.count
pub const warning_beat = beats_per_day * 5 / 6

// `number` counts from 1 in each fair, and `names`, `greeds` and `secret_margins` have one for each
// seat. A seat's secret margins are in the order of the camels.
pub data Day {
  number: Size,
  names: List<Name>,
  greeds: List<Greed>,
  secret_margins: List<[SecretMargins; 6]>,
  pen: Pen,
  opened_at: MonotonicTime,
  length: Duration,
  beats_played: Size = 0,
  trading: Trading = Trading(),
}
  where names.size == seats.count
    and greeds.size == seats.count
    and secret_margins.size == seats.count

pub fn Day.is_over(self) -> Bool { @beats_played >= beats_per_day }

// The last beat falls exactly at the closing call.
pub fn Day.next_beat_at(self) -> MonotonicTime {
  @opened_at + @length * (@beats_played + 1) / beats_per_day
}

// The clock may be late, and only come to the warning once the time has run out.
pub fn Day.time_left(self, now: MonotonicTime) -> Duration { max(@opened_at + @length - now, 0s) }

// Finds one of a seat's acquaintances by name.
pub fn Day.acquaintance(self, seat: Seat, name: Str) -> Seat {
  seats.all.first_where(other => @names[other] == name and seats.are_acquainted(seat, other))
    else fail Refusal.stranger
}

pub fn Day.whose_turn(self) -> Seat { regulars.turn_order[@beats_played % seats.count] }

fn Day.stage(self) -> regulars.Stage { @beats_played * regulars.stage_count / beats_per_day }

// What a regular in this seat would offer on one link, if it held nothing back.
pub spec fn Day.wanted_offer(self, seat: Seat, link: Link) -> Offer? {
  if @is_over() or not link.involves(seat) { return none }
  regulars.wanted_offer(
    @trading.cloth.seen_by(seat),
    link,
    @pen.secret(link.camel, seat),
    @greeds[seat],
    @secret_margins[seat][Int(link.camel)],
    @stage(),
  )
}

// What a regular in this seat would offer now.
pub fn Day.regular_offers(self, seat: Seat) -> List<Offer> {
  require not @is_over()
  claim every offer in result { offer.link.party(offer.side) == seat }

  // Whatever it has been offered, a regular herder or buyer never names a price that loses money.
  claim every offer in result {
    if camels.worth_to(seat, offer.link.camel, @pen) is some(worth) {
      regulars.gains_on(offer, worth)
    }
  }

  // Nor does a regular broker, whichever of its purchases and sales end up in one chain.
  claim every offer in result {
    regulars.is_covered(offer, @trading.cloth.seen_by(seat), result)
  }

  // It bargains over each link separately, which src/secrecy.stet relies on.
  claim every offer in result { @wanted_offer(seat, offer.link) == offer }
  claim every offer in result { cloth.links_of(seat, offer.link.camel).has(offer.link) }
  claim if seats.role(seat) != :broker {
    every link: Link {
      if cloth.links_of(seat, link.camel).has(link) and @wanted_offer(seat, link) is some(offer) {
        result.has(offer)
      }
    }
  }

  view = @trading.cloth.seen_by(seat)
  Camel.all.flat_map(camel => {
    margins = @secret_margins[seat][Int(camel)]
    regulars.offers(view, camel, @pen.secret(camel, seat), @greeds[seat], margins, @stage())
  })
}
