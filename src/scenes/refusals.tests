// A refused line changes no draw, and its refusal comes after the news that it rests on.
import random
import tasks
import server/scenarios { close, wait, write_bytes, write_bytes_until }
import ../main { join, receive, send, send_now, with_days_of, with_seeded_server, with_server }
import ../refusals { Refusal }

// ## The draw

// What `look` shows a player of who sits where, and of what the camels are worth.
fn seen_of_draw(name: Str) -> List<Text> {
  wait(1s)  // So that an opening screen that's due isn't taken for part of the reply.
  _ = receive(name)
  send(name, "look\n")
    .lines()
    .filter(line => line.starts_with("You ") or line.contains("'s herd"))
    .map(line => "{line}")
}

// Four people come, go, get ready and finish, mostly between two ticks of the clock. Returns all
// that they see of the draws. With `is_noisy`, they also send lines that are sure to be refused.
fn play_draws(seed: Int, is_noisy: Bool) -> List<Text> {
  names: List<Text> = ["ann", "bo", "cy", "di"]
  var rng = random.new(seed), here = Set<Text>(), seen = List<Text>()
  for _ in 0..40 {
    name = names[rng.below(4)]
    if here.add(name) {
      send_now(name, "join {name}\n")
    } else {
      match rng.below(10) {
        0..=3 => send_now(name, "ready\n")
        4 | 5 => send_now(name, "done\n")
        6 | 7 => {
          send_now(name, "quit\n")
          wait(1ms)
          close(name)
          here.swap_remove(name)
        }
        8 => {
          send_now(name, "ready\n")
          wait(30s)
        }
        else => seen.append(seen_of_draw(name))
      }
    }

    wait(1ms)
    (sender, line) = (names[rng.below(4)], ["sell gool nobody 5", "join abdi"][rng.below(2)])
    if is_noisy { send_now(sender, "{line}\n") }
    wait(1ms)
  }

  seen + here.keys().flat_map(name => seen_of_draw(name))
}

test "an offer that's repeated as the day comes due doesn't choose my seat" with scenarios {
  does_bo_quit = each(true, false)
  with_server(() => {
    var best_seats = 0
    for i in 0..300 {
      for name in ["ann", "bo"] { join(name, "m{i}") }
      send_now("ann", "ready\n")
      if does_bo_quit { send_now("bo", "quit\n") } else { wait(30s) }
      wait(1ms)
      screen = send("ann", "sell dhudi roble 999\n".repeat(15))
      expect screen.contains("You are a broker.")
      if screen.contains(" (buyer)") { best_seats += 1 }
      for name in ["ann", "bo"] { close(name) }
    }

    expect 65 <= best_seats <= 135
  })
}

test "no refused line changes who gets which seat, or what anything is worth" (seed: Int)
    with scenarios {
  var runs = List<List<Text>>()
  for is_noisy in [false, true] {
    with_seeded_server(seed, () => runs.push(play_draws(seed, is_noisy)))
  }

  expect runs[0] == runs[1]
}

// ## News before refusals

// What a player can tell from the lines so far, if all of their moves are for one camel and person.
data Knowledge {
  is_open: Bool = false,
  has_offer: Bool = false,
  has_agreed: Bool = false,
  is_passing: Bool = false,
  has_other_left: Bool = false,
}

// Takes in one line. A refusal mustn't be a surprise.
fn Knowledge.hear(edit self, line: Str) {
  if line.ends_with(" is open ==") { self = Knowledge { is_open: true } }
  if line == "== The closing call ==" { self = Knowledge {} }
  if line.starts_with("You bid ") or line.starts_with("You ask ") { @has_offer = true }
  if line.starts_with("You withdraw ") { @has_offer = false }
  if line.starts_with("You pass ") { @is_passing = true }
  if line.starts_with("You stop passing ") { @is_passing = false }
  if line.ends_with(" has left.") { @has_other_left = true }
  if line.starts_with("* Handshake: ") {
    self = Knowledge { ..self, has_offer: false, has_agreed: true, is_passing: false }
  }

  refusal = Refusal.all.first_where(it => line == "No: {it.message}") else return
  expect match refusal {
    :not_open => not @is_open
    :already_open => @is_open
    :no_offer => not @has_offer
    :already_agreed | :already_dealt => @has_agreed
    :no_pass => not @is_passing
    :not_listening => @has_other_left
    else => true
  }
}

test "if my bid was taken just before I withdraw it, I hear of the handshake first" with scenarios {
  herders = ["deeqa", "sahra", "nimco"]  // Any of them may have dhudi.
  with_server(() => {
    var handshakes = 0
    for i in 0..30 {
      join("ann", "m{i}")
      send_now("ann", "ready\n{herders.map(name => "buy dhudi {name} 400\n").join("")}")
      wait(650ms)
      heard = send("ann", herders.map(name => "withdraw dhudi {name}\n").join(""))
      (before, after) = heard.cut_text("* Handshake: you buy dhudi")
      if after is not none {
        handshakes += 1
        expect not before.contains("No: you have no such offer standing.")
      }

      close("ann")
    }

    expect handshakes > 0
  })
}

test "a look just after the day's end gets the whole closing call, and then its refusal"
    with scenarios {
  with_days_of("1s", () => {
    join("ann")
    wait(each(0ms, 50ms, 100ms, 150ms))  // The day opens at any point between two ticks.
    send_now("ann", "ready\n")
    wait(1010ms)
    heard = send("ann", "look\n")
    expect heard.count("== The closing call ==") == 1
    expect heard.ends_with(
      "\nFor the next day, say: ready\nNo: the market isn't open. For the next day, say: ready\n"
    )
  })
}

test "whatever two players send, and whenever, each hears the news before a refusal that rests on it" (
  seed: Int,
) with scenarios {
  with_days_of("2s", () => {
    players = [("ann", "sell", "bo"), ("bo", "buy", "ann")]
    for (name, _, _) in players { join(name) }
    transcripts = tasks.map(players, ((name, side, other)) => {
      lines = ["ready", "done", "look", "{side} gool {other} 80", "withdraw gool {other}"].map(
        line => "{line}"
      ) + ["pass gool 5", "pass gool off", "say {other} hi"]

      // They send enough to be slowed down, so news also comes while a line is waiting its turn.
      var rng = random.new(seed +% name.size), heard = ""
      for _ in 0..rng.between(5, 15) {
        wait(1ms * rng.below(400))
        burst = List.filled_by(rng.between(1, 12), _ => "{lines[rng.below(lines.size)]}\n")
        heard += write_bytes(name, burst.join(""), 0s).bytes().utf8_lossy()
      }

      goodbye = write_bytes_until(name, "quit\n", 1m, reply => reply.is_closed())
      heard + goodbye.bytes().utf8_lossy()
    })

    for heard in transcripts {
      var knowledge = Knowledge {}
      for line in heard.lines() { knowledge.hear(line) }
    }
  })
}
