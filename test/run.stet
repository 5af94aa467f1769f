// Tries the built server on real sockets. It runs in an empty folder, with the program's path in
// PROGRAM and a free port in PORT.
import exec
import net
import settings
import tasks

const full_market_count = 25
const solo_market_count = 100
const max_kept_markets = 1000
const recap_count = 10
const camels: List<Text> = ["dhudi", "cawlo", "siigo", "gool", "xiito", "idin"]

// Reads until the text that has arrived contains `wanted`, and returns that text.
fn read_until(client: net.Conn, wanted: Str) -> Text {
  var bytes = List<u8>()
  while not bytes.contains(wanted) {
    bytes.extend(client.next() else panic("the connection ended before: {wanted}"))
  }

  bytes.utf8_lossy()
}

// The names on the line of a player's opening screen that begins with `prefix`.
fn names_after(screen: Str, prefix: Str) -> List<Text> {
  line = screen.lines().first_where(line => line.starts_with(prefix)) else return []
  line.trim_prefix(prefix).words().filter(word => not word.starts_with("(")).map(word => "{word}")
}

// Lines that offer this price for every camel, to each acquaintance on an opening screen.
fn offers_to_all(screen: Str, price: Int) -> Text {
  var lines = ""
  for camel in camels {
    for name in names_after(screen, "You buy from ") { lines.add("buy {camel} {name} {price}\n") }
    for name in names_after(screen, "You sell to ") { lines.add("sell {camel} {name} {price}\n") }
  }

  lines
}

// Fills markets whose names begin with `prefix`, and opens a day in each. Returns every player's
// connection, and their opening screens in the same order.
fn open_full_markets(port: net.Port, prefix: Str) -> (List<net.Conn>, List<Text>) {
  var clients = List<net.Conn>()
  for _ in 0..12 * full_market_count { clients.push(net.connect("127.0.0.1", port)) }
  for i, client in clients { client.add("join player{i} {prefix}{i / 12}\n".bytes) }
  for client in clients { _ = read_until(client, "Welcome") }
  for client in clients { client.add("ready\n".bytes) }
  screens = clients.map(client => read_until(client, "The closing call is in"))
  (clients, screens)
}

// The busiest day that there can be: twelve players agree on every camel along every link. Each
// then asks for its closing call again, in a burst.
fn play_full_markets(port: net.Port) {
  (clients, screens) = open_full_markets(port, "full")
  for i, client in clients { client.add("{offers_to_all(screens[i], 100)}done\n".bytes) }

  var recaps = List<Text>()
  for client in clients {
    report = read_until(client, "For the next day")
    sold =
      report.lines().filter(line => line.contains(" > ")).map(line => "{line.trim().cut(' ').0}")
    if sold.sorted() != camels.sorted() { panic("each camel should be sold once: {report}") }

    call = report.cut_text("== The closing call ==\n").1 else panic("no call: {report}")
    recap = "== The closing call of day 1, again ==\n{call.cut_text("For the next day").0}"
    recaps.push(recap)
    client.add("{"recap\n".repeat(recap_count)}who\n".bytes)
  }

  for i, client in clients {
    heard = read_until(client, "Playing at")
    if heard.count(recaps[i]) != recap_count { panic("each recap should be the call: {heard}") }
  }
}

// Every broker passes every camel that they can. The herders and buyers then haggle toward each
// other through all of those passes, until the buyers take what they're asked.
fn play_passing_markets(port: net.Port) {
  (clients, screens) = open_full_markets(port, "passing")

  rounds: List<(Text, Int)> = [
    ("broker", 7),
    ("herder", 999),
    ("buyer", 1),
    ("herder", 100),
    ("buyer", 999),
  ]
  for (role, amount) in rounds {
    actors =
      List.filled_by(clients.size, i => i).filter(i => screens[i].contains("You are a {role}."))
    for i in actors {
      lines = if role == "broker" {
        camels.map(camel => "pass {camel} {amount}\n").join("")
      } else {
        offers_to_all(screens[i], amount)
      }

      clients[i].add("{lines}who\n".bytes)
    }

    for i in actors { _ = read_until(clients[i], "Playing at") }
  }

  for client in clients { client.add("done\n".bytes) }
  for client in clients {
    report = read_until(client, "For the next day")
    chains = report.lines().filter(line => line.contains(" > "))
    if chains.is_empty() or chains.any(line => line.count("(+7)") != line.count(" > ") - 1) {
      panic("each broker in a chain should gain 7: {report}")
    }
  }
}

// The most work for the server: eleven regulars play out four days at once, in each market.
fn play_solo_fairs(port: net.Port) {
  var clients = List<net.Conn>()
  for _ in 0..solo_market_count { clients.push(net.connect("127.0.0.1", port)) }
  for i, client in clients {
    client.add("join ann solo{i}\n{"ready\ndone\n".repeat(4)}".bytes)
  }

  for client in clients { _ = read_until(client, "The fair is won by") }
}

// Joins as ann, and hangs up on the reply to `line`. Returns all that was said.
fn visit(port: net.Port, market: Str, line: Str, reply: Str) -> Text {
  client = net.connect("127.0.0.1", port)
  client.add("join ann {market}\n{line}\n".bytes)
  read_until(client, reply)
}

// One more lone player than can be kept is cut off during a day.
fn fill_kept_markets(port: net.Port) {
  for i in 0..=max_kept_markets {
    _ = visit(port, "kept{i}", "ready", "is open")
    _ = tasks.sleep(if i == 0 or i == max_kept_markets { 1s } else { 0s })  // So that it's seen.
  }

  for i in 0..=max_kept_markets {
    heard = visit(port, "kept{i}", "recap\nwho", "Playing at")
    if heard.contains("The closing call of day 1, again") != (i > 0) {
      panic("all but the first should be kept: {heard}")
    }
  }
}

fn main() {
  program = Env.get("PROGRAM") else panic("PROGRAM isn't set")
  port = settings.port("PORT") else panic("PORT isn't set")
  command = exec.any_program(program, ["--listen", "127.0.0.1:{port}", "--day", "10m"])
  :started(server) = exec.start(command, exec.Start { output: :pipe, error: :inherit })
    else panic("the server didn't start")
  if Exec.stream(server, :output)?.next() is none { panic("the server didn't start") }

  play_full_markets(port)
  play_passing_markets(port)
  play_solo_fairs(port)
  fill_kept_markets(port)

  if exec.stop(server, :term, 10s) is not :exited(0) { panic("the server didn't stop cleanly") }
}
