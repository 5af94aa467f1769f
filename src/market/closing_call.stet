// The end of a day: its closing call is worked out and told, and its gains go into the totals.
part of market

fn Market.end_day(edit self) {
  // The closing call is worked out from all of the day's deals, and from its own worths.
  claim before closing.close(deals, pen) {
    (old @phase) is :open(today) and deals == today.trading.cloth.lift() and pen == today.pen
  }

  :open(today) = replace(edit @phase, :waiting) else panic("only an open day ends")
  outcome = closing.close(today.trading.cloth.lift(), today.pen)
  gains = seats.all.map(seat => outcome.gain(seat, today.pen))
  var totals = @fair_totals()
  for seat, gain in gains { totals.get_or_insert(today.names[seat], 0) += gain }

  recap = @write_recap(today, outcome, results.standings(today, gains, totals))
  @make_call(Call { recap, totals })

  for edit player in @players {
    player.seat = none
    player.is_done = false
  }

  @days_played = today.number % day.days_per_fair
  if @days_played == 0 { @last_places.clear() }
}

// What each name has gained in the current fair. Until its first call, the last call is another
// fair's.
fn Market.fair_totals(self) -> Map<Name, Int> {
  if @days_played > 0 and @last_call is some(call) { call.totals } else { Map() }
}

fn Market.make_call(edit self, take call: Call) {
  // **Word for word.** The call that's remembered has just the parts that were told, each to its
  // reader.
  claim @last_call is some(latest) and identical(latest.value, call)
  claim @notices
    == old @notices
      + @players.map(it => Notice {
        to: it.id,
        text: "\n== The closing call ==\n{call.recap.announcement}",
      })
      + call.recap.receipts.map((id, text) => Notice { to: id, text })
      + @players.map(it => Notice {
        to: it.id,
        text: "{call.recap.standings}\n{results.advice(call.recap.day_number)}",
      })

  @announce("\n== The closing call ==\n{call.recap.announcement}")
  @tell_each(call.recap.receipts)
  @announce("{call.recap.standings}\n{results.advice(call.recap.day_number)}")
  @last_call = Frozen.of(call)
}
