// The whole rule for a market whose last player has gone: whether it's kept, for how long, for
// whom, and how many are.
part of hall

const keeping_time = 10m
const max_kept_markets = 1000

const kept_notice = "The market was kept for you. To see the last closing call, say: recap"

fn Entry.is_kept(self, now: MonotonicTime) -> Bool { @kept_until is some(end) and now <= end }

// For a market that its last player has just left. It's kept unless they quit, or it has no closing
// call to come back to. An open day counts, since the regulars play it out before anyone can join.
fn Hall.keep_or_end(edit self, market_name: Str, has_quit: Bool, now: MonotonicTime) {
  if has_quit or not @markets.at(market_name).market.has_opened_a_day() {
    @markets.remove(market_name)
  } else {
    @markets.at_to_edit(market_name).kept_until = now + keeping_time
    @kept.push_back(market_name)
    @trim_kept(now)
  }
}

// For someone who's about to join. A kept market carries on if they're in time and named in its
// standings, and otherwise ends. Returns whether one was kept for them.
fn Hall.resume_or_end(edit self, market_name: Str, name: Name, now: MonotonicTime) -> Bool {
  if not @kept.has(market_name) { return false }
  @kept.remove(market_name)
  entry = @markets.at(market_name)
  if entry.is_kept(now) and entry.market.is_in_standings(name) {
    @markets.at_to_edit(market_name).kept_until = none
    true
  } else {
    @markets.remove(market_name)
    false
  }
}

// Ends the kept markets whose time has run out, and any that are over the limit.
fn Hall.trim_kept(edit self, now: MonotonicTime) {
  while @kept.first() is some(oldest)
      and (@kept.size() > max_kept_markets or not @markets.at(oldest).is_kept(now)) {
    @kept.remove(oldest)
    @markets.remove(oldest)
  }
}
