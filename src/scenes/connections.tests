// Joining and leaving, bad lines, and clients that are silent or slow, flood or keep reconnecting.
import tasks
import server/scenarios { close, wait, write_bytes }
import ../main { join, open_day_for_three, receive, send, with_server }

test "players see who comes and goes in their own market, and in no other" with scenarios {
  with_server(() => {
    join("ann")
    join("bo")
    join("cy", "berbera")
    expect receive("ann") == "bo has come to the market.\n"
    expect send("bo", "who\r\n") == "Playing at burco: ann, bo.\n"

    expect write_bytes("bo", "quit\n", 1s).is_closed()
    expect receive("ann") == "bo has left.\n"
    expect receive("cy") == ""
  })
}

test "a market holds twelve, and a dropped connection frees its place and name" with scenarios {
  with_server(() => {
    for i in 0..12 { join("player{i}") }
    expect send("late", "join late\n").contains("No: that market is full.")

    close("player3")
    wait(1s)
    expect send("late", "join player3\n").contains("Welcome")
  })
}

test "of clients that ask for one name at once, just one gets it" with scenarios {
  with_server(() => {
    replies = simulate(only: [], () => tasks.map_index(3, i => send("client-{i}", "join ann\n")))
    expect replies.count(reply => reply.contains("Welcome")) == 1
    expect replies.count(reply => reply.contains("No: someone in that market has that name.")) == 2
  })
}

test "a client can quit before it joins" with scenarios {
  with_server(() => { expect write_bytes("ann", "quit\n", 1s).is_closed() })
}

test "help works before and after joining" with scenarios {
  with_server(() => {
    expect send("ann", "help\n").contains("buy CAMEL NAME PRICE")
    join("ann")
    expect send("ann", "help\n").contains("buy CAMEL NAME PRICE")
    expect send("ann", "help\n").contains("pass CAMEL MARGIN")
    expect send("ann", "help\n").contains("\n  recap ")
  })
}

test "a bad line is refused, and the connection carries on" with scenarios {
  with_server(() => {
    long_line = "x".repeat(5000)
    expect receive("ann").starts_with("PRICES UNDER THE CLOTH\n")
    expect send("ann", "who\n").starts_with("No: first take a place")
    expect send("ann", "{long_line}\n") == "No: that line is too long.\n"

    join("ann")
    expect send("ann", "join bo\n") == "No: you are already in a market.\n"
    expect send("ann", "{long_line}\n\nwho\n")
      == "No: that line is too long.\nPlaying at burco: ann.\n"
  })
}

test "a line may have 256 bytes before its newline, and no more" with scenarios {
  with_server(() => {
    join("ann")
    expect send("ann", "{"who".pad_end(256)}\n") == "Playing at burco: ann.\n"
    expect send("ann", "{"who".pad_end(257)}\n") == "No: that line is too long.\n"
    expect send("ann", "who\n") == "Playing at burco: ann.\n"
  })
}

test "a flood of moves is slowed down, and none is lost" with scenarios {
  with_server(() => {
    open_day_for_three()
    _ = send("ann", "say bo hello\n".repeat(100))
    early = receive("bo").count("ann whispers: hello")
    expect 25 < early < 45
    wait(15s)
    expect early + receive("bo").count("ann whispers: hello") == 100
  })
}

test "a player who stops reading is dropped, and the others play on" with scenarios {
  with_server(() => {
    open_day_for_three()
    var heard = ""
    for _ in 0..16 {
      heard += send("ann", "say bo {"x".repeat(240)}\n".repeat(50))
      wait(10s)
    }

    expect (heard + receive("ann")).contains("bo has left.")
    expect send("cy", "who\n").ends_with("Playing at burco: ann, cy.\n")
  })
}

test "a player who's silent for 30 minutes is dropped, even while others talk" with scenarios {
  with_server(() => {
    join("ann")
    join("bo")
    wait(29m)
    expect send("bo", "ready\n").contains("bo is ready.")
    wait(50s)
    expect not receive("bo").contains("ann has left.")
    wait(20s)
    expect receive("bo").contains("ann has left.")
    expect receive("ann").ends_with("You have been silent for too long. Goodbye.\n")
  })
}

test "a stranger who keeps reconnecting can't bury a player in notices" with scenarios {
  with_server(() => {
    open_day_for_three()
    for i in 0..200 { _ = write_bytes("visit-{i}", "join pest\nquit\n", 10ms) }
    expect receive("ann").count("pest") <= 60
    expect send("ann", "look\n").contains("You are a broker.")
  })
}
