// The example in README.md, which has to run as it's shown whatever is drawn.
import server/scenarios
import ../main { receive, send, with_seeded_server }

// Each line that's typed, and the part of what ann then sees that's the same on every run.
const first_day: List<(Text, Text, Text)> = [
  ("ann", "join ann", "Welcome to the market at burco, ann.\n"),
  ("bo", "join bo", "bo has come to the market.\n"),
  ("ann", "ready", "ann is ready.\nThe day opens in 30s, or once everyone has said: ready\n"),
  ("bo", "ready", "bo is ready.\n\n== Day 1 of 4 is open ==\nYou are a broker."),
  ("ann", "sell gool bo 120", "You ask bo 120 for gool.\n"),
  ("bo", "buy gool ann 120", "* Handshake: you sell gool to bo for 120, if a chain settles"),
  ("ann", "done", "ann is done for the day.\n"),
  (
    "bo",
    "done",
    "Your handshakes:\n  sell gool to bo for 120: void, its chain was never completed\n",
  ),
]

test "a newcomer's first day goes as the README shows" (seed: Int) with scenarios {
  with_seeded_server(seed, () => {
    for (name, line, expected) in first_day {
      reply = send(name, "{line}\n")
      seen = if name == "ann" { reply } else { receive("ann") }
      expect seen.contains(expected)
    }
  })
}
