// These tests run the real main on a simulated network and clock, so a wait takes no time and a
// race can be repeated.
import random
import tasks
import server/scenarios { checkpoint, close, send_sigterm, wait, write_bytes, write_bytes_until }

pub fn with_server(scenario: fn()) { with_days_of("3m", scenario) }

pub fn with_days_of(length: Str, scenario: fn()) {
  scenarios.run(main, settings: ["--listen", "127.0.0.1:8090", "--day", length], scenario)
}

// Gives each run of the server the same draws.
shared type SeededRandom { rng: random.Rng }

SeededRandom is Random {
  fn below(edit self, n: Int) -> Int { @rng.below(n) }

  fn bytes(edit self, n: Int) -> List<u8> { List.filled_by(n, _ => u8(@rng.below(256))) }
}

// Its days last 20 minutes, and the seed decides all that it draws.
pub fn with_seeded_server(seed: Int, scenario: fn()) {
  scenarios.run(
    () => with Random = SeededRandom { rng: random.new(seed) } { main() },
    settings: ["--listen", "127.0.0.1:8090", "--day", "20m"],
    scenario,
  )
}

// Sends text on the named connection, which stays open, and returns what arrives within a second.
pub fn send(connection: Str, text: Str) -> Text {
  write_bytes(connection, text, 1s).bytes().utf8_lossy()
}

pub fn receive(connection: Str) -> Text { send(connection, "") }

// Like `send`, but it doesn't wait for a reply, so the clock has no turn before the next step.
pub fn send_now(connection: Str, text: Str) {
  _ = write_bytes_until(connection, text, 0s, _ => true)
}

// Joins as a player, on a connection of the same name. Returns all that's said after the greeting.
pub fn join(name: Str, market_name: Str = "") -> ignorable Text {
  heard = send(name, "join {name} {market_name}\n")
  expect heard.contains("Welcome")
  heard.cut_text("For the rules and the commands, say: help\n").1 else heard
}

// Ann is an inland broker who sells to Bo, and Bo is a port broker who sells to Cy, a buyer.
pub fn open_day_for_three() {
  names = ["ann", "bo", "cy"]
  for name in names { join(name) }
  for name in names { _ = send(name, "ready\n") }
  for name in names { _ = receive(name) }
}

pub const no_call_yet = "No: this market hasn't had a closing call yet.\n"

test "players see who comes and goes in their own market, and in no other" with scenarios {
  with_server(() => {
    join("ann")
    join("bo")
    join("cy", "berbera")
    expect receive("ann") == "bo has come to the market.\n"
    expect send("bo", "who\r\n") == "Playing at burco: ann, bo.\n"

    expect write_bytes("bo", "quit\n", 1s).is_closed()
    expect receive("ann") == "bo has left.\n"
    expect receive("cy") == ""
  })
}

test "a bad line is refused, and the connection carries on" with scenarios {
  with_server(() => {
    long_line = "x".repeat(5000)
    expect receive("ann").starts_with("PRICES UNDER THE CLOTH\n")
    expect send("ann", "who\n").starts_with("No: first take a place")
    expect send("ann", "{long_line}\n") == "No: that line is too long.\n"

    join("ann")
    expect send("ann", "join bo\n") == "No: you are already in a market.\n"
    expect send("ann", "{long_line}\n\nwho\n")
      == "No: that line is too long.\nPlaying at burco: ann.\n"
  })
}

test "a line may have 256 bytes before its newline, and no more" with scenarios {
  with_server(() => {
    join("ann")
    expect send("ann", "{"who".pad_end(256)}\n") == "Playing at burco: ann.\n"
    expect send("ann", "{"who".pad_end(257)}\n") == "No: that line is too long.\n"
    expect send("ann", "who\n") == "Playing at burco: ann.\n"
  })
}

test "a market holds twelve, and a dropped connection frees its place and name" with scenarios {
  with_server(() => {
    for i in 0..12 { join("player{i}") }
    expect send("late", "join late\n").contains("No: that market is full.")

    close("player3")
    wait(1s)
    expect send("late", "join player3\n").contains("Welcome")
  })
}

test "of clients that ask for one name at once, just one gets it" with scenarios {
  with_server(() => {
    replies = simulate(only: [], () => tasks.map_index(3, i => send("client-{i}", "join ann\n")))
    expect replies.count(reply => reply.contains("Welcome")) == 1
    expect replies.count(reply => reply.contains("No: someone in that market has that name.")) == 2
  })
}

test "a shutdown says goodbye, and doesn't wait for an idle player" with scenarios {
  with_server(() => {
    join("ann")
    since = checkpoint()
    send_sigterm()
    expect since.exit_codes() == [0]
    elapsed_ms = checkpoint().at - since.at
    expect elapsed_ms < 3000
    expect receive("ann") == "The server is shutting down. Goodbye.\n"
  })
}

test "a day shorter than a second or longer than 20 minutes is a bad option" with scenarios {
  length = each("999ms", "21m")
  with_server(() => {
    ending = scenarios.run_command("--listen 127.0.0.1:8091 --day {length}")
    expect ending.exit_code == 2 and ending.stdout == ""
    expect ending.stderr.lines().first() == "error: --day must be 1s to 20m"
  })
}

test "a day may last 20 minutes" with scenarios {
  with_days_of("20m", () => {
    join("ann")
    expect send("ann", "ready\n").contains("\nThe closing call is in 20:00.\n")
  })
}

test "a second server on a port that's in use exits with 1" with scenarios {
  with_server(() => {
    expect scenarios.run_command("--listen 127.0.0.1:8090").exit_code == 1
    join("ann")
  })
}

test "help works before and after joining" with scenarios {
  with_server(() => {
    expect send("ann", "help\n").contains("buy CAMEL NAME PRICE")
    join("ann")
    expect send("ann", "help\n").contains("buy CAMEL NAME PRICE")
    expect send("ann", "help\n").contains("pass CAMEL MARGIN")
    expect send("ann", "help\n").contains("\n  recap ")
  })
}

test "a flood of moves is slowed down, and none is lost" with scenarios {
  with_server(() => {
    open_day_for_three()
    _ = send("ann", "say bo hello\n".repeat(100))
    early = receive("bo").count("ann whispers: hello")
    expect 25 < early < 45
    wait(15s)
    expect early + receive("bo").count("ann whispers: hello") == 100
  })
}

test "a player who stops reading is dropped, and the others play on" with scenarios {
  with_server(() => {
    open_day_for_three()
    var heard = ""
    for _ in 0..16 {
      heard += send("ann", "say bo {"x".repeat(240)}\n".repeat(50))
      wait(10s)
    }

    expect (heard + receive("ann")).contains("bo has left.")
    expect send("cy", "who\n").ends_with("Playing at burco: ann, cy.\n")
  })
}

test "a client can quit before it joins" with scenarios {
  with_server(() => { expect write_bytes("ann", "quit\n", 1s).is_closed() })
}

test "a player who's silent for 30 minutes is dropped, even while others talk" with scenarios {
  with_server(() => {
    join("ann")
    join("bo")
    wait(29m)
    expect send("bo", "ready\n").contains("bo is ready.")
    wait(50s)
    expect not receive("bo").contains("ann has left.")
    wait(20s)
    expect receive("bo").contains("ann has left.")
    expect receive("ann").ends_with("You have been silent for too long. Goodbye.\n")
  })
}

test "a stranger who keeps reconnecting can't bury a player in notices" with scenarios {
  with_server(() => {
    open_day_for_three()
    for i in 0..200 { _ = write_bytes("visit-{i}", "join pest\nquit\n", 10ms) }
    expect receive("ann").count("pest") <= 60
    expect send("ann", "look\n").contains("You are a broker.")
  })
}
