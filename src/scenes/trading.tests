// Offers, passes and recaps from several connections, often at once.
import tasks
import server/scenarios { close, wait }
import ../main { join, no_call_yet, open_day_for_three, receive, send, with_server }

// The same three, with nine silent players so that no regular offers them anything.
fn open_day_without_regulars() {
  names = ["ann", "bo", "cy"].map(name => "{name}") + List.filled_by(9, i => "silent{i}")
  for name in names { join(name) }
  for name in names { _ = send(name, "ready\n") }
  for name in names { _ = receive(name) }
}

// Sends the lines at once, and returns the deals that Bo then has.
fn race_around_bo(lines: [(Str, Str)]) -> List<Text> {
  _ = simulate(only: [], () => tasks.map(lines, ((name, line)) => send(name, line)))
  send("bo", "look\n")
    .split_text("agreed: ")
    .map(rest => "{rest.cut('\n').0.cut('|').0.trim()}")[1..]
}

test "four players carry a camel from herder to buyer" with scenarios {
  with_server(() => {
    names = ["ann", "bo", "cy", "di"]
    for name in names { join(name) }
    for name in names { _ = send(name, "ready\n") }
    screen = send("di", "look\n")
    herd_line =
      screen.lines().first_where(line => line.contains("di's herd")) else panic("no camel")
    camel = herd_line.trim().cut(' ').0

    for (seller, buyer, price) in [("bo", "cy", 777), ("di", "ann", 555), ("ann", "bo", 600)] {
      _ = send(seller, "sell {camel} {buyer} {price}\n")
      expect send(buyer, "buy {camel} {seller} {price}\n").contains("Handshake")
    }

    wait(3m)
    report = receive("di")
    expect report.contains("di > ann (+45) > bo (+177) > cy\n")
    expect report.contains("sell {camel} to ann for 555: SETTLED\n")
    expect not report.contains("600") and not report.contains("777")
  })
}

test "two players who name the same price at once shake hands once" with scenarios {
  with_server(() => {
    open_day_for_three()
    lines = [("ann", "sell gool bo 80\n"), ("bo", "buy gool ann 80\n")]
    heard =
      simulate(only: [], () => tasks.map(lines, ((name, line)) => send(name, line) + receive(name)))
    expect heard.map(text => text.count("Handshake")) == [1, 1]
    expect not receive("cy").contains("ann")
  })
}

test "an offer that's taken as it's withdrawn is a deal for both, or for neither" with scenarios {
  with_server(() => {
    open_day_for_three()
    _ = send("ann", "sell gool bo 80\n")
    lines = [("ann", "withdraw gool bo\n"), ("bo", "buy gool ann 80\n")]
    heard =
      simulate(only: [], () => tasks.map(lines, ((name, line)) => send(name, line) + receive(name)))
    was_withdrawn = heard[0].contains("You withdraw")
    expect heard.all(text => text.contains("Handshake") != was_withdrawn)
  })
}

test "players who bargain at once in two markets, under the same names, hear only their own"
    with scenarios {
  with_server(() => {
    markets = [("burco", 771), ("berbera", 882)]
    for (market_name, _) in markets {
      for name in ["ann", "bo"] {
        _ = send("{name}-{market_name}", "join {name} {market_name}\n")
      }

      for name in ["ann", "bo"] { _ = send("{name}-{market_name}", "ready\n") }
    }

    lines = markets.flat_map(((market_name, price)) => [
      ("ann-{market_name}", "sell gool bo {price}\n"),
      ("bo-{market_name}", "buy gool ann {price}\n"),
    ])
    heard =
      simulate(only: [], () => tasks.map(lines, ((name, line)) => send(name, line) + receive(name)))
    expect heard.map(text => text.count("Handshake")) == [1, 1, 1, 1]
    expect heard.map(text => text.contains("771")) == [true, true, false, false]
    expect heard.map(text => text.contains("882")) == [false, false, true, true]
  })
}

test "a pass that's met as the price behind it goes makes both handshakes or neither"
    with scenarios {
  with_server(() => {
    open_day_without_regulars()
    _ = send("ann", "sell gool bo 100\n")
    _ = send("bo", "pass gool 10\n")
    retreat =
      each(("ann", "withdraw gool bo\n"), ("ann", "sell gool bo 101\n"), ("bo", "pass gool off\n"))
    deals = race_around_bo([retreat, ("cy", "buy gool bo 110\n")])
    expect deals.is_empty() or deals == ["you buy from ann for 100", "you sell to cy for 110"]
  })
}

test "a pass that's met from both sides at once is used up by the first" with scenarios {
  with_server(() => {
    open_day_without_regulars()
    _ = send("ann", "sell gool bo 100\n")
    _ = send("cy", "buy gool bo 90\n")
    _ = send("bo", "pass gool 10\n")
    deals = race_around_bo([("ann", "sell gool bo 80\n"), ("cy", "buy gool bo 110\n")])
    expect deals == ["you buy from ann for 100", "you sell to cy for 110"]
      or deals == ["you buy from ann for 80", "you sell to cy for 90"]
  })
}

test "recap is refused until a market's first call, and again once that market has ended"
    with scenarios {
  with_server(() => {
    _ = receive("ann")
    expect send("ann", "recap\n").starts_with("No: first take a place")
    for name in ["ann", "bo"] { join(name) }
    _ = receive("ann")
    expect send("ann", "recap\n") == no_call_yet

    for name in ["bo", "ann"] { _ = send(name, "ready\n") }
    expect send("ann", "recap\n").contains(no_call_yet)

    for name in ["bo", "ann"] { _ = send(name, "done\n") }
    expect send("ann", "recap\n").starts_with("== The closing call of day 1, again ==\n")

    for name in ["ann", "bo"] { close(name) }
    wait(1s)
    join("di")
    expect send("di", "recap\n") == no_call_yet
  })
}

test "a flood of recaps is slowed down, none is lost, and nobody else hears of it" with scenarios {
  with_server(() => {
    open_day_for_three()
    for name in ["bo", "cy", "ann"] { _ = send(name, "done\n") }
    _ = receive("bo")
    early = send("ann", "recap\n".repeat(60)).count(", again ==")
    expect 25 < early < 45
    wait(7s)
    expect early + receive("ann").count(", again ==") == 60
    expect receive("bo") == ""
  })
}

test "of clients that ask for a recap at once, only the one who stayed is shown their price"
    with scenarios {
  with_server(() => {
    open_day_for_three()
    _ = send("ann", "sell gool bo 777\n")
    _ = send("bo", "buy gool ann 777\n")
    close("bo")
    for name in ["ann", "cy"] { _ = send(name, "done\n") }
    for name in ["ann", "cy"] { _ = receive(name) }

    lines = [("ann", "recap\n"), ("bo-again", "join bo\nrecap\n"), ("cy", "recap\n")]
    heard =
      simulate(only: [], () => tasks.map(lines, ((name, line)) => send(name, line) + receive(name)))
    expect heard.map(text => text.count(", again ==")) == [1, 1, 1]
    expect heard[0].contains("\n  sell gool to bo for 777: ")
    expect heard[1].contains("\n  buy gool from ann: ") and not heard[1].contains("for 777")
    expect heard[2].contains("Your handshakes:\n  none\n")
  })
}
