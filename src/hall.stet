// The state that all connections share: the markets, and what each player has yet to be sent. A
// change runs on a draft, so one that's refused or panics leaves no trace.
part kept_markets

import shared_state { KeyQueue, SharedState, Table, Tx, Visitor }
import tasks
import ./commands { Move }
import ./identity { Name, PlayerId }
import ./market { Market }

const max_outbox_size = 64 << 10  // A player who falls further behind than this is disconnected.
const tick = 200ms
const output_added = tasks.Notify.new()

pub shared port Shared = SharedState<Hall>

// If `is_last` is set, the connection ends once the text has been sent.
pub data Outbox { text: Text = "", is_last: Bool = false }

// A market in the hall. `kept_until` is set while it has no player.
data Entry { market: Market, kept_until: MonotonicTime? = none }

// `kept` names the markets that have no player, from the one that's been empty longest. The
// listener's limit on connections bounds the other markets, and the outboxes.
pub type Hall {
  day_length: Duration,
  markets: Table<Text, Entry> = Table(),
  kept: KeyQueue<Text> = KeyQueue(),
  outboxes: Table<PlayerId, Outbox> = Table(),
  joins: Int = 0,
}

fn Hall.visit_tables(edit self, edit visitor: Visitor) {
  @markets.visit(edit visitor)
  @kept.visit(edit visitor)
  @outboxes.visit(edit visitor)
}

pub fn new(day_length: Duration) -> SharedState<Hall> {
  shared_state.new(Hall { day_length }, Hall.visit_tables)
}

// ## What players do
//
// Each of these first does whatever the clock was due to, in a change of its own. So a refusal
// can't undo that, and it makes no difference whose line comes first once a day is due.

pub fn join(market_name: Name, name: Name) -> PlayerId {
  now = Clock.monotonic()
  advance(market_name, now)
  shared_state.change(Shared, (hall, tx) => hall.join(edit tx, market_name, name, now))
}

pub fn play(market_name: Str, id: PlayerId, move: Move) {
  now = Clock.monotonic()
  advance(market_name, now)
  shared_state.change(Shared, (hall, tx) => {
    hall.update(edit tx, market_name, market => market.make_move(id, move, now))
  })

  advance(market_name, now)  // Everyone may now be ready, or done.
}

// It's safe to call this again, as a cleanup may.
pub fn leave(market_name: Str, id: PlayerId, has_quit: Bool = false) {
  now = Clock.monotonic()
  advance_or_log(market_name, now)
  shared_state.change(Shared, (hall, tx) => hall.leave(edit tx, market_name, id, has_quit, now))
}

// Starts a new market, unless one of that name has players, or was kept for this one.
fn Hall.join(
  edit self,
  edit tx: Tx,
  market_name: Name,
  name: Name,
  now: MonotonicTime,
) -> PlayerId {
  @joins += 1
  id = PlayerId(@joins)
  @outboxes.put(id, Outbox {})

  // The name hasn't been checked yet. If it's refused, this whole draft is dropped, so a kept
  // market stays as it was, and no new one is left behind.
  was_kept = @resume_or_end(market_name, name, now)
  if not @markets.has(market_name) {
    @markets.put(market_name, Entry { market: Market(market_name, @day_length) })
  }

  @update(edit tx, market_name, market => market.join(id, name, now))
  if was_kept { @post(edit tx, id, kept_notice) }
  id
}

fn Hall.leave(
  edit self,
  edit tx: Tx,
  market_name: Str,
  id: PlayerId,
  has_quit: Bool,
  now: MonotonicTime,
) {
  if not @outboxes.has(id) { return }
  @update(edit tx, market_name, market => market.leave(id, now))
  @outboxes.remove(id)
  if @markets.at(market_name).market.is_empty() { @keep_or_end(market_name, has_quit, now) }
}

// Changes a market, and posts whatever it has to tell its players.
fn Hall.update<E>(edit self, edit tx: Tx, market_name: Str, change: fn(edit Market) fails E) {
  edit market = @markets.at_to_edit(market_name).market
  change(edit market)
  for notice in market.take_notices() { @post(edit tx, notice.to, notice.text) }
}

// ## Outboxes

pub fn Hall.post(edit self, edit tx: Tx, id: PlayerId, text: Str) {
  edit outbox = @outboxes.at_to_edit(id)
  if outbox.is_last { return }
  outbox.is_last = outbox.text.size + text.size > max_outbox_size
  outbox.text.add(if outbox.is_last { "You have fallen too far behind.\n" } else { "{text}\n" })
  tx.wake_all(output_signal(id))
}

// Wakes whenever something is added to this player's outbox.
pub fn output_signal(id: PlayerId) -> tasks.Notify { output_added.derive(Int(id)) }

pub fn Hall.has_output(self, id: PlayerId) -> Bool { @outboxes.at(id).text != "" }

pub fn Hall.take_outbox(edit self, id: PlayerId) -> Outbox {
  replace(edit @outboxes.at_to_edit(id), Outbox {})
}

// ## The clock

// Opens and closes each market's days as they come due, and ends those that nobody came back to,
// until it's canceled.
pub fn keep_time() {
  while tasks.sleep(tick) is :woke {
    now = Clock.monotonic()
    shared_state.change(Shared, (hall, _) => hall.trim_kept(now))
    due = shared_state.read(
      Shared,
      hall => hall.markets.keys_where((_, entry) => entry.market.is_due(now)),
    )
    for name in due {
      if tasks.is_canceled() { return }  // A shutdown leaves every open day due to be played out.
      advance_or_log(name, Clock.monotonic())
    }
  }
}

// For a caller that has to carry on, even if the market panics.
fn advance_or_log(market_name: Str, now: MonotonicTime) {
  tasks.isolated(() => advance(market_name, now)) catch why {
    Log.line("a market couldn't advance: {why}")
  }
}

// Does nothing if there's no such market.
fn advance(market_name: Str, now: MonotonicTime) {
  shared_state.change(Shared, (hall, tx) => {
    if hall.markets.get(market_name)?.market.is_due(now) != true { return }
    hall.update(edit tx, market_name, market => market.advance(now))
  })
}
