// When a day opens and closes: the countdown, the draw, and the beats up to the closing call.
part of market

// Once one player is ready, this is the longest that the others can keep them waiting.
const max_wait_for_others = 30s

fn Market.declare_ready(edit self, id: PlayerId, now: MonotonicTime) {
  if @phase is :open(_) { fail Refusal.already_open }
  @player(id).is_ready = true
  news = "{@player(id).name} is ready."
  if @allow_news(now) { @announce(news) } else { @tell(id, news) }
  if @phase is :waiting {
    @phase = :opening(now + max_wait_for_others)
    if not @is_due(now) { @announce(opening_countdown(max_wait_for_others)) }
  }
}

// The time may have run out, if the clock hasn't yet got round to opening the day.
fn opening_countdown(time_left: Duration) -> Text {
  seconds = max(time_left.round_up(1s).seconds(), 1)
  "The day opens in {seconds}s, or once everyone has said: ready"
}

fn Market.declare_done(edit self, id: PlayerId) {
  _ = @seat_of(id)
  @player(id).is_done = true
  @announce("{@player(id).name} is done for the day.")
}

// Whether it's time to open the day, or to play its next beat. Nobody is kept waiting for the clock
// once all are ready, or all who have seats are done.
pub fn Market.is_due(self, now: MonotonicTime) -> Bool {
  match @phase {
    :waiting => false
    :opening(at) => now >= at or @players.all(player => player.is_ready)
    :open(today) =>
      now >= today.next_beat_at() or @players.all(player => player.is_done or player.seat is none)
  }
}

// Does whatever has come due.
pub fn Market.advance(edit self, now: MonotonicTime) {
  // **The call lasts.** Only the next closing call replaces it.
  claim identical(@last_call, old @last_call) or Market.end_day called
  claim if not (old self).is_due(now) { identical(self, old self) }

  while @is_due(now) {
    if @phase is :open(_) { @play_beat(now) } else { @begin_day(now) }
  }
}

fn Market.begin_day(edit self, now: MonotonicTime) {
  column_shift = Random.below(seats.row_size)
  var names = regular_names
  for place, name in regular_names {
    names[seats.seat_for(place, @days_played, column_shift)] = name
  }

  for edit player in @players {
    seat = seats.seat_for(player.place, @days_played, column_shift)
    names[seat] = player.name
    player.seat = seat
    player.is_ready = false
    @last_places[player.name] = player.place
  }

  today = Day {
    number: @days_played + 1,
    names,
    greeds: seats.all.map(_ => regulars.draw_greed()),
    secret_margins: seats.all.map(_ => regulars.draw_secret_margins()),
    pen: Pen.draw(),
    opened_at: now,
    length: @day_length,
  }

  for seat in seats.all { @tell_seat(seat, screens.opening(today, seat)) }
  @phase = :open(today)
}

fn Market.play_beat(edit self, now: MonotonicTime) {
  // **Own seat.** A regular never makes an offer from a seat that a player has, though a player's
  // pass may follow it.
  claim before Trading.offer(_, offer) {
    every player in old @players { player.seat != offer.link.party(offer.side) }
  }

  claim Trading.withdraw never called

  // The day keeps its deals, unless it's closed with them.
  claim keeps_deals(old @phase, @phase) or Market.end_day called
  claim before Market.end_day(market) { keeps_deals(old @phase, market.phase) }
  claim identical(@last_call, old @last_call) or Market.end_day called

  @play_regular_turn()

  :open(today) = edit @phase else panic("only an open day has beats")
  is_early = now < today.next_beat_at()  // Everyone is done, so the day is being played out.
  today.beats_played += 1
  if today.is_over() {
    @end_day()
  } else if today.beats_played == day.warning_beat and not is_early {
    @announce("! {screens.countdown(today, now)}")
  }
}
