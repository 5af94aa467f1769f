// Runs the real main on a simulated network and clock, so a wait takes no time and a race can be
// repeated. The tests here start and stop the server, and those in src/scenes/ play on it.
import random
import server/scenarios { checkpoint, send_sigterm, write_bytes, write_bytes_until }

pub fn with_server(scenario: fn()) { with_days_of("3m", scenario) }

pub fn with_days_of(length: Str, scenario: fn()) {
  scenarios.run(main, settings: ["--listen", "127.0.0.1:8090", "--day", length], scenario)
}

// Gives each run of the server the same draws.
shared type SeededRandom { rng: random.Rng }

SeededRandom is Random {
  fn below(edit self, n: Int) -> Int { @rng.below(n) }

  fn bytes(edit self, n: Int) -> List<u8> { List.filled_by(n, _ => u8(@rng.below(256))) }
}

// Its days last 20 minutes, and the seed decides all that it draws.
pub fn with_seeded_server(seed: Int, scenario: fn()) {
  scenarios.run(
    () => with Random = SeededRandom { rng: random.new(seed) } { main() },
    settings: ["--listen", "127.0.0.1:8090", "--day", "20m"],
    scenario,
  )
}

// Sends text on the named connection, which stays open, and returns what arrives within a second.
pub fn send(connection: Str, text: Str) -> Text {
  write_bytes(connection, text, 1s).bytes().utf8_lossy()
}

pub fn receive(connection: Str) -> Text { send(connection, "") }

// Like `send`, but it doesn't wait for a reply, so the clock has no turn before the next step.
pub fn send_now(connection: Str, text: Str) {
  _ = write_bytes_until(connection, text, 0s, _ => true)
}

// Joins as a player, on a connection of the same name. Returns all that's said after the greeting.
pub fn join(name: Str, market_name: Str = "") -> ignorable Text {
  heard = send(name, "join {name} {market_name}\n")
  expect heard.contains("Welcome")
  heard.cut_text("For the rules and the commands, say: help\n").1 else heard
}

// Ann is an inland broker who sells to Bo, and Bo is a port broker who sells to Cy, a buyer.
pub fn open_day_for_three() {
  names = ["ann", "bo", "cy"]
  for name in names { join(name) }
  for name in names { _ = send(name, "ready\n") }
  for name in names { _ = receive(name) }
}

pub const no_call_yet = "No: this market hasn't had a closing call yet.\n"

test "a shutdown says goodbye, and doesn't wait for an idle player" with scenarios {
  with_server(() => {
    join("ann")
    since = checkpoint()
    send_sigterm()
    expect since.exit_codes() == [0]
    elapsed_ms = checkpoint().at - since.at
    expect elapsed_ms < 3000
    expect receive("ann") == "The server is shutting down. Goodbye.\n"
  })
}

test "a day shorter than a second or longer than 20 minutes is a bad option" with scenarios {
  length = each("999ms", "21m")
  with_server(() => {
    ending = scenarios.run_command("--listen 127.0.0.1:8091 --day {length}")
    expect ending.exit_code == 2 and ending.stdout == ""
    expect ending.stderr.lines().first() == "error: --day must be 1s to 20m"
  })
}

test "a day may last 20 minutes" with scenarios {
  with_days_of("20m", () => {
    join("ann")
    expect send("ann", "ready\n").contains("\nThe closing call is in 20:00.\n")
  })
}

test "a second server on a port that's in use exits with 1" with scenarios {
  with_server(() => {
    expect scenarios.run_command("--listen 127.0.0.1:8090").exit_code == 1
    join("ann")
  })
}
