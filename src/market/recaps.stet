// Putting a closing call into words, and showing those again to a player who says `recap`.
part of market

fn Market.write_recap(self, today: Day, outcome: Closing, take standings: Text) -> Recap {
  // **Own prices.** Each player who has a seat gets a receipt, and it's for their own seat.
  claim every player in @players { player.seat is none or result.receipts.has(player.id) }
  claim every id, text in result.receipts {
    any seat: Seat {
      is_seated(id, seat, @players) and text == results.receipt(today, outcome, seat)
    }
  }

  // What's remembered under a name is for the seat that had that name, and has no prices.
  claim every name, text in result.unpriced_receipts {
    any seat: Seat {
      today.names[seat] == name and text == results.unpriced_receipt(today, outcome, seat)
    }
  }

  var receipts = Map<PlayerId, Text>()
  for player in @players {
    if player.seat is some(seat) { receipts[player.id] = results.receipt(today, outcome, seat) }
  }

  // Nobody can come back under a regular's name.
  played = seats.all.filter(seat => not regular_names.has(today.names[seat]))
  Recap {
    day_number: today.number,
    announcement: results.announcement(today, outcome),
    receipts,
    unpriced_receipts: Map.of(
      played,
      seat => (today.names[seat], results.unpriced_receipt(today, outcome, seat)),
    ),
    standings,
  }
}

fn Market.recap(edit self, id: PlayerId) {
  call = @last_call else fail Refusal.no_call
  @tell(id, call.recap.shown_to(id, @player(id).name))
}
