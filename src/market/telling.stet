// How a market tells its players things, and how much news they may be sent.
part of market

// The most that players are told of who has come, left or is ready. Anyone can cause that news, and
// a new connection starts with a new allowance of moves, so the market needs a limit of its own.
const news_limit = rate_limit.WindowLimit { n: 60, per: 12s }

// One or more lines for one player, without the last newline.
pub data Notice { to: PlayerId, text: Text }

// Returns all that players have been told since the last call.
pub fn Market.take_notices(edit self) -> List<Notice> { replace(edit @notices, []) }

fn Market.tell(edit self, to: PlayerId, text: Str) { @notices.push(Notice { to, text }) }

// Does nothing if no player has the seat.
fn Market.tell_seat(edit self, seat: Seat, text: Str) {
  claim identical(self, Market { ..old self, notices: @notices })
  claim if @has_player(seat) {
    @players.any(
      player => player.seat == seat and @notices == old @notices + [Notice { to: player.id, text }]
    )
  } else {
    @notices == old @notices
  }

  if @players.first_where(player => player.seat == seat) is some(player) { @tell(player.id, text) }
}

fn Market.announce(edit self, text: Str) {
  claim @notices == old @notices + @players.map(player => Notice { to: player.id, text })

  for player in @players { @notices.push(Notice { to: player.id, text }) }
}

fn Market.tell_each(edit self, texts: Map<PlayerId, Text>) {
  @notices.append(texts.map((id, text) => Notice { to: id, text }))
}

// Counts one piece of news, or returns false if there has been too much of it lately.
fn Market.allow_news(edit self, now: MonotonicTime) -> Bool {
  @recent_news.try_take(news_limit, now) is :allowed
}
