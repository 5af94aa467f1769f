// Carries out one player's move. The claims on `make_move` cover the parts that it calls, too.
part of market

// The day has to have been advanced to `now`, or a late offer could get in before the closing call.
pub fn Market.make_move(edit self, id: PlayerId, move: Move, now: MonotonicTime) {
  // **Own seat.** A move offers just what its line said, and only from its player's seat.
  claim before Trading.offer(_, offer) {
    move is :offer(side, camel, other, price)
      and offer.side == side
      and offer.link.camel == camel
      and offer.price == price
      and is_seated(id, offer.link.party(side), old @players)
      and (old @phase) is :open(today)
      and today.names[offer.link.party(side.opposite())] == other
  }

  claim before Trading.withdraw(_, link, side) {
    move is :withdraw(camel, other)
      and link.camel == camel
      and is_seated(id, link.party(side), old @players)
      and (old @phase) is :open(today)
      and today.names[link.party(side.opposite())] == other
  }

  claim before Trading.set_pass(_, pass) {
    move == :pass(pass.camel, pass.margin) and is_seated(id, pass.seat, old @players)
  }

  claim before Trading.stop_pass(_, seat, camel) {
    move == :stop_pass(camel) and is_seated(id, seat, old @players)
  }

  // **Audience.** A player is shown only their own seat. Unless a move is `ready` or `done`, only
  // its player, the person that it names and those next to a pass for its camel are told anything.
  claim before screens.look(_, seat, _) { is_seated(id, seat, old @players) }
  claim if move is not (:ready | :done) {
    every at, notice in @notices {
      if at >= old @notices.size { may_hear(notice.to, id, move, old self) }
    }
  }

  claim keeps_deals(old @phase, @phase)
  claim identical(@last_call, old @last_call)

  // **Recap.** It's refused only before the first call. It changes nothing, and its player alone is
  // sent the last call, as it's shown to their own connection and name.
  claim if move is :recap {
    identical(self, Market { ..old self, notices: @notices })
      and if @last_call is some(call) {
        succeeds
          and @players.any(
            player => player.id == id
              and @notices
                == old @notices + [Notice { to: id, text: call.recap.shown_to(id, player.name) }]
          )
      } else {
        fails and @notices == old @notices
      }
  }

  match move {
    :who => @tell(id, "Playing at {@name}: {@players.map(player => player.name).join(", ")}.")
    :ready => @declare_ready(id, now)
    :done => @declare_done(id)
    :look => @tell(id, screens.look(@open_day(), @seat_of(id), now))
    :recap => @recap(id)
    :offer(side, camel, other, price) => {
      seat = @seat_of(id)
      link = Link.between(seat, side, @open_day().acquaintance(seat, other), camel)
      @make_offers([Offer { link, side, price }])
    }
    :withdraw(camel, other) => @withdraw(@seat_of(id), camel, other)
    :pass(camel, margin) => @set_pass(Pass { seat: @seat_of(id), camel, margin })
    :stop_pass(camel) => @stop_pass(@seat_of(id), camel)
    :say(other, message) => @whisper(@seat_of(id), other, message)
  }
}

fn Market.whisper(edit self, seat: Seat, other_name: Str, message: Str) {
  other = @open_day().acquaintance(seat, other_name)
  if not @has_player(other) { fail Refusal.not_listening }
  @tell_seat(seat, screens.whisper_made(other_name, message))
  @tell_seat(other, screens.whisper_received(@open_day().names[seat], message))
}
