// Ann joins a market alone, opens its day, and is cut off.
fn abandon(market_name: Name) {
  id = join(market_name, "ann")
  play(market_name, id, :ready)
  leave(market_name, id)
}

fn is_kept_for(name: Name, market_name: Name) -> Bool {
  collect(join(market_name, name)).text.contains("The market was kept for you.")
}

fn market_count() -> Size { shared_state.read(Shared, hall => hall.markets.size()) }

test "a market is kept for ten minutes from the last time that it was left" with Shared = new(3m) {
  abandon("burco")
  wait(9m)
  abandon("burco")
  absence = each(0s, 10m, 10m + 1ms)
  wait(absence)
  expect is_kept_for("ann", "burco") == (absence <= 10m)
}

test "a market isn't kept for its last player, if they've never had a seat in it"
    with Shared = new(3m) {
  (ann, bo) = open_day_for_two()
  cy = join("burco", "cy")
  for id in [ann, bo, cy] { leave("burco", id) }
  name: Name = each("ann", "cy")
  expect is_kept_for(name, "burco") == (name == "ann")
}

test "a market whose first countdown is called off ends" with Shared = new(3m) {
  (ann, bo) = (join("burco", "ann"), join("burco", "bo"))
  send(ann, :ready)
  for id in [ann, bo] { leave("burco", id) }
  expect market_count() == 0
}

test "the clock ends a kept market that nobody comes back to, and no other" with Shared = new(3m) {
  for market_name in ["burco", "berbera"] { abandon(Name(market_name)) }
  expect is_kept_for("ann", "burco")
  _ = tasks.within(10m - 1s, keep_time)
  expect market_count() == 2
  _ = tasks.within(2s, keep_time)
  expect shared_state.read(Shared, hall => hall.markets.keys()) == ["burco"]
}

test "for one more than 1,000 kept markets, the one that's been empty longest ends"
    with Shared = new(3m) {
  for i in 0..1000 { abandon("m{i}") }
  abandon("m0")

  // Markets that end, or that have players, don't count.
  leave("burco", join("burco", "ann"))
  _ = join("berbera", "ann")
  expect market_count() == 1001

  abandon("m1000")
  expect market_count() == 1001
  expect [0, 1, 2, 1000].map(i => is_kept_for("ann", "m{i}")) == [true, false, true, true]
}
