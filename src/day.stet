// One day's trading: who sits where, the camels, and the bargaining so far.
import ./camels { Pen }
import ./cloth { Cloth }
import ./commands { Name }
import ./refusals { Refusal }
import ./seats { Seat }

// A fair is long enough for everyone to sit in every row.
pub const days_per_fair = seats.row_count

// `number` counts from 1 in each fair, and `names` has one for each seat.
pub data Day { number: Size, names: List<Name>, pen: Pen, cloth: Cloth = Cloth() }

// Finds one of a seat's acquaintances by name.
pub fn Day.acquaintance(self, seat: Seat, name: Str) -> Seat {
  seats.all.first_where(other => @names[other] == name and seats.are_acquainted(seat, other))
    else fail Refusal.stranger
}
