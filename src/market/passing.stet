// Setting and stopping a pass, and telling players what passes have done.
part of market

fn Market.set_pass(edit self, pass: Pass) {
  // **Secrecy.** Everyone else hears only what they would if the broker were trading by hand.
  claim before Market.tell_seat(_, seat, text) { seat == pass.seat or is_usual_news(seat, text) }
  claim keeps_deals(old @phase, @phase)
  claim every at, notice in @notices {
    at < old @notices.size
      or is_seated(notice.to, pass.seat, old @players)
      or is_near_pass(notice.to, pass.camel, old self)
      or is_next_to(notice.to, pass.seat, pass.camel, old @players)
  }

  (typed, events) = @open_day().trading.set_pass(pass)
  for offer in typed { @tell_withdrawal(offer.link, offer.side) }

  @tell_seat(pass.seat, screens.pass_set(pass.camel, pass.margin))
  @tell_events(events)
}

fn Market.stop_pass(edit self, seat: Seat, camel: Camel) {
  claim before Market.tell_seat(_, listener, text) {
    listener == seat or is_usual_news(listener, text)
  }

  events = @open_day().trading.stop_pass(seat, camel)
  @tell_seat(seat, screens.pass_stopped(camel))
  @tell_events(events)
}

// Others hear what a pass does as if its broker had typed it. The broker hears only the handshakes.
fn Market.tell_events(edit self, events: [Event]) {
  claim before Market.tell_seat(_, seat, text) { is_usual_news(seat, text) }
  claim identical(self, Market { ..old self, notices: @notices })
  claim @phase is not :open(_) or succeeds
  claim every at, notice in @notices {
    if at < old @notices.size {
      notice == old @notices[at]
    } else {
      events.any(event => is_party(notice.to, event.link(), @players))
    }
  }

  claim @notices.size >= old @notices.size

  for event in events {
    match event {
      :offered(offer) => @tell_offers(offer.link.party(offer.side.opposite()), [offer])
      :withdrawn(link, side) => @tell_other_of_withdrawal(link, side)
      :agreed(terms) => @tell_handshake(terms)
    }
  }
}
