// A day from its countdown to its closing call, and who may do what at each point.
import server/scenarios { close, wait }
import ../main { join, open_day_for_three, receive, send, send_now, with_days_of, with_server }

test "a silent player delays the opening by 30 seconds, and the closing call not at all"
    with scenarios {
  with_server(() => {
    join("ann")
    join("bo")
    expect send("ann", "ready\n").contains("The day opens in 30s")
    wait(28s)
    expect receive("ann") == ""
    wait(2s)
    expect receive("bo").contains("== Day 1 of 4 is open ==")

    _ = send("ann", "done\n")
    wait(150s)
    expect receive("bo").contains("! The closing call is in 0:30.")
    wait(26s)
    expect not receive("bo").contains("== The closing call ==")
    wait(4s)
    expect receive("bo").contains("== The closing call ==")
  })
}

test "someone who comes during the countdown is warned, and has a seat when it ends"
    with scenarios {
  with_server(() => {
    join("ann")
    join("bo")
    _ = send("ann", "ready\n")
    wait(12.4s)
    expect send("cy", "join cy\n")
      .ends_with("The day opens in 18s, or once everyone has said: ready\n")
    wait(18s)
    expect receive("cy").contains("== Day 1 of 4 is open ==")
  })
}

test "saying ready again doesn't put the opening off" with scenarios {
  with_server(() => {
    for name in ["ann", "bo"] { join(name) }
    _ = send("ann", "ready\n")
    wait(10s)
    expect send("ann", "ready\n") == "ann is ready.\n"
    wait(18.5s)
    expect receive("ann") == ""  // This listens until the last half second.
    wait(0.5s)
    expect receive("ann").contains("== Day 1 of 4 is open ==")
  })
}

test "the countdown goes on for the others if the only player who's ready quits" with scenarios {
  with_server(() => {
    for name in ["ann", "bo"] { join(name) }
    _ = send("ann", "ready\nquit\n")
    expect receive("bo").ends_with("ann has left.\n")
    wait(28.5s)
    expect receive("bo") == ""  // This listens until the last half second.
    wait(0.5s)
    expect receive("bo").contains("== Day 1 of 4 is open ==")
  })
}

test "between days, a move that needs a seat is refused, and nobody else hears of it"
    with scenarios {
  with_server(() => {
    for name in ["ann", "bo"] { join(name) }
    _ = receive("ann")
    for line in ["done", "say bo hi", "withdraw gool bo"] {
      expect send("ann", "{line}\n") == "No: the market isn't open. For the next day, say: ready\n"
    }

    expect receive("bo") == ""
  })
}

test "someone who comes during a day hears its closing call, and plays the next" with scenarios {
  with_server(() => {
    join("ann")
    _ = send("ann", "ready\n")
    expect send("bo", "join bo\n").contains("you'll have a seat when the next day opens")
    close("ann")
    wait(1s)
    expect receive("bo").contains("== The closing call ==")
    expect send("bo", "ready\n").contains("== Day 2 of 4 is open ==")
  })
}

test "a day ends once all who have seats are done, however often one of them says so"
    with scenarios {
  // The day is long, so that no regular makes an offer between these lines.
  with_days_of("20m", () => {
    for name in ["ann", "bo"] { join(name) }
    for name in ["ann", "bo"] { _ = send(name, "ready\n") }
    join("cy")
    for line in ["done", "say bo hi"] {
      expect send("cy", "{line}\n") == "No: you'll have a seat when the next day opens.\n"
    }

    expect send("cy", "ready\n") == "No: the market is already open.\n"

    for _ in 0..2 { _ = send("ann", "done\n") }
    expect receive("bo") == "cy has come to the market.\n{"ann is done for the day.\n".repeat(2)}"
    expect receive("cy") == "ann is done for the day.\n".repeat(2)

    calls = [send("bo", "done\n"), receive("ann"), receive("cy")]
    expect calls.map(heard => heard.count("== The closing call ==")) == [1, 1, 1]
    expect calls.map(heard => heard.contains("Your handshakes:")) == [true, true, false]
  })
}

test "a buyer who's cut off and comes back herds next, though an earlier place is free"
    with scenarios {
  with_server(() => {
    open_day_for_three()
    for name in ["ann", "bo", "cy"] { _ = send(name, "done\n") }
    for name in ["bo", "cy"] { close(name) }
    wait(1s)

    _ = send("cy-again", "join cy\nready\n")
    _ = send("ann", "ready\n")
    expect receive("cy-again").contains("== Day 2 of 4 is open ==\nYou are a herder.")
  })
}

test "a one-second day has one warning and then its call, whenever it opens" with scenarios {
  with_days_of("1s", () => {
    for i in 0..120 {
      send_now("ann{i}", "join ann m{i}\nready\n")
      wait(5ms)
    }

    wait(2s)
    for i in 0..120 {
      heard = receive("ann{i}")
      (before, after) = heard.cut_text("== The closing call ==")
      expect after is not none and before.contains("\n! The closing call is in 0:0")
      expect heard.count("\n! ") == 1
    }
  })
}

test "a day that ends at once has no warning" with scenarios {
  with_server(() => {
    heard = send("ann", "join ann\nready\ndone\n")
    expect heard.contains("== The closing call ==") and not heard.contains("\n! ")
  })
}
