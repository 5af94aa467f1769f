// One market: who is playing in it, what they may do, and what each of them is told. This file has
// its state, and each part has one job, with its tests beside it.
part market/seating
part market/clock
part market/moves
part market/bargaining
part market/passing
part market/regular_turns
part market/closing_call
part market/recaps
part market/telling
part market/audience

import rate_limit
import ./camels { Camel, Pen }
import ./closing { Closing }
import ./cloth { Link, Offer, Side, Terms }
import ./commands { Move }
import ./day { Day }
import ./identity { Name, PlayerId }
import ./passes { Pass }
import ./recap { Recap }
import ./refusals { Refusal }
import ./regulars
import ./results
import ./screens
import ./seats { Place, Seat }
import ./trading { Event, Trading }

// `is_ready` is only set between days, and `is_done` only during one.
//
// Seats are only given out as a day opens. Someone who took one later would learn its prices.
data Player {
  id: PlayerId,
  name: Name,
  place: Place,
  seat: Seat? = none,
  is_ready: Bool = false,
  is_done: Bool = false,
}

type Phase = waiting | opening(at: MonotonicTime) | open(Day)

// A closing call. `totals` has what everyone in its standings had gained in that fair by then.
data Call { recap: Recap, totals: Map<Name, Int> }

// `days_played` and `last_places` are for the current fair. A place decides the order of a player's
// jobs, so `last_places` has the one from which each name last played.
// `last_call` is frozen, since each move works on a copy of the market.
pub type Market {
  name: Name,
  day_length: Duration,
  players: List<Player> = [],
  phase: Phase = :waiting,
  days_played: Size = 0,
  last_places: Map<Name, Place> = Map(),
  last_call: Frozen<Call>? = none,
  notices: List<Notice> = [],
  recent_news: rate_limit.Window = rate_limit.Window.new(),
}
  // **One to a seat.** Two players in one seat would see each other's prices.
  claim every i, a in @players, j, b in @players {
    if i != j {
      a.place != b.place and a.name != b.name and (a.seat is none or a.seat != b.seat)
    }
  }

pub fn Market.new(take name: Name, day_length: Duration) -> Market { Market { name, day_length } }

pub fn Market.is_empty(self) -> Bool { @players.is_empty() }

pub fn Market.has_opened_a_day(self) -> Bool { @phase is :open(_) or @last_call is not none }

// Whether the last closing call's standings have this name, even if it's marked as away.
pub fn Market.is_in_standings(self, name: Name) -> Bool {
  @last_call is some(call) and call.totals.has(name)
}

fn Market.player(self, id: PlayerId) -> edit Player {
  @players.first_where(player => player.id == id)
    else panic("a player only acts in their own market")
}

fn Market.has_player(self, seat: Seat) -> Bool { @players.any(player => player.seat == seat) }

fn Market.has_name(self, name: Name) -> Bool { @players.any(player => player.name == name) }

fn Market.open_day(self) -> edit Day fails Refusal {
  match edit @phase {
    :open(today) => today
    :waiting | :opening(_) => fail Refusal.not_open
  }
}

fn Market.seat_of(self, id: PlayerId) -> Seat {
  if @phase is not :open(_) { fail Refusal.not_open }
  @player(id).seat else fail Refusal.no_seat
}
