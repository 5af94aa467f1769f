// Who is in a market: joining it, leaving it, and the place that each player gets.
part of market

pub fn Market.join(edit self, id: PlayerId, name: Name, now: MonotonicTime) {
  claim identical(@phase, old @phase)
  claim has_same_fair(self, old self)

  // **Places.** Someone who comes back has their own place if it's free. Otherwise nobody takes an
  // absent player's place while there's a free one that nobody is coming back to.
  claim if succeeds {
    @players.last() is some(joined)
      and joined.name == name
      and if @last_places.get(name) is some(own) and is_free(own, old @players) {
        joined.place == own
      } else {
        not is_absent_players(joined.place, old self) or every other: Place {
          not is_free(other, old @players) or is_absent_players(other, old self)
        }
      }
  }

  if regular_names.has(name) or @has_name(name) { fail Refusal.name_taken }
  place = @place_for(name) else fail Refusal.market_full

  if @allow_news(now) { @announce("{name} has come to the market.") }
  @players.push(Player { id, name, place })
  next_step = if @phase is not :open(_) {
    "Regulars take any empty seats. When your friends are here, say: ready"
  } else {
    "Trading is under way, and you'll have a seat when the next day opens."
  }

  @tell(id, "Welcome to the market at {@name}, {name}.\n{next_step}")
  if @phase is :opening(at) { @tell(id, opening_countdown(at - now)) }
}

pub fn Market.leave(edit self, id: PlayerId, now: MonotonicTime) {
  // Their offers and handshakes stand, and only the day's passes may change.
  claim match old @phase {
    :open(was) => @phase is :open(today)
      and identical(today, Day { ..was, trading: today.trading })
      and identical(today.trading.cloth, was.trading.cloth)
    :waiting | :opening(_) => if @players.is_empty() {
      @phase is :waiting
    } else {
      identical(@phase, old @phase)
    }
  }

  claim has_same_fair(self, old self)

  Player { name, seat, .. } = copy @player(id)
  @players.retain(player => player.id != id)
  if seat is some(vacated) and edit @phase is :open(today) { today.trading.end_passes(vacated) }

  // A seat is left at most once a day, and the others need to know that a regular now has it.
  if seat is not none or @allow_news(now) { @announce("{name} has left.") }

  // No day opens in an empty market. One that's open is now due to be played out by the regulars.
  if @is_empty() and @phase is :opening(_) { @phase = :waiting }
}

// Someone who comes back has their own place again. The place that an absent player last played
// from is given away only if no other is free. Returns none if the market is full.
fn Market.place_for(self, name: Name) -> Place? {
  free = seats.places.filter(place => not @players.any(player => player.place == place))
  if @last_places.get(name) is some(own) and free.has(own) { return own }
  free.first_where(
    place => not @last_places.any((owner, theirs) => theirs == place and not @has_name(owner))
  ) else free.first()
}

// ## What the claims say

// **The fair lasts.** It's at the same day, with the same last call, totals and places.
spec fn has_same_fair(a: Market, b: Market) -> Bool {
  a.days_played == b.days_played
    and identical(a.last_call, b.last_call)
    and identical(a.last_places, b.last_places)
}

spec fn is_free(place: Place, players: [Player]) -> Bool {
  every player in players { player.place != place }
}

spec fn is_absent_players(place: Place, market: Market) -> Bool {
  any owner, theirs in market.last_places {
    theirs == place and every player in market.players { player.name != owner }
  }
}
