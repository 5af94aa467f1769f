// Handles one connection: it reads each line, and sends the player's outbox.
import net
import rate_limit
import shared_state
import tasks
import server/listener
import ./commands { Command, Move }
import ./hall { Shared }
import ./identity { PlayerId }
import ./refusals { Refusal }

const max_line_size = 256

// A faster player is slowed down, so that they can't bury an acquaintance in notices.
const pace = rate_limit.BucketLimit { n: 5, per: 1s, burst: 30 }

const greeting = """
  PRICES UNDER THE CLOTH
  Take a place with: join NAME, or for a market of your own: join NAME MARKET
  For the rules and the commands, say: help
  """

pub const options: listener.Options = listener.Options {
  idle_timeout: 30m,
  shutdown_timeout: 4s,
  files_per_connection: 0,
  memory_per_connection: 100 << 10,  // Its outbox, and a market if it's alone in one.
  limits: tasks.Limits { cpu: :per_slice(10s), memory: 4 << 20 },
}

// However the connection ends, even in a panic, its Member is dropped, and the player leaves.
unique type Member { market: Text, id: PlayerId } cleanup hall.leave(market, id)

pub fn handle_connection(edit connection: listener.Connection) {
  connection.send("{greeting}\n")
  member = admit(edit connection) else return
  var allowance = rate_limit.Bucket.full(pace, Clock.monotonic())
  loop {
    outbox = shared_state.change(Shared, (state, _) => state.take_outbox(member.id))
    connection.send(outbox.text)
    if outbox.is_last { return }

    {
      match read_command(edit connection, member) else continue {
        :join(_, _) => fail Refusal.already_joined
        :play(move) => make_move(edit connection, edit allowance, member, move)
        :help => connection.send("{commands.help}\n")
        :quit => return hall.leave(member.market, member.id, has_quit: true)
      }
    } catch Refusal(refusal) {
      // It waits its turn in the outbox, behind any news that explains it.
      shared_state.change(Shared, (state, tx) => state.post(edit tx, member.id, refusal.reply()))
    }
  }
}

// Reads lines until the client has joined a market. Returns none if it quits first.
fn admit(edit connection: listener.Connection) -> Member? {
  loop {
    {
      connection.mark_idle()
      line = connection.read_line(max_line_size) catch :too_long { skip_long_line(edit connection) }
      match commands.parse(line) else continue {
        :join(name, market_name) => {
          id = hall.join(market_name, name)
          return Member { market: market_name, id }
        }
        :play(_) => fail Refusal.join_first
        :help => connection.send("{commands.help}\n")
        :quit => return none
      }
    } catch Refusal(refusal) {
      connection.send("{refusal.reply()}\n")
    }
  }
}

// Returns none if the line is blank, or if the member has something to be sent first.
fn read_command(edit connection: listener.Connection, member: Member) -> Command? {
  connection.mark_idle()
  line = connection.read_line_or(
    max_line_size,
    hall.output_signal(member.id),
    () => shared_state.read(Shared, state => state.has_output(member.id)),
  ) catch :too_long {
    skip_long_line(edit connection)
  }

  commands.parse(try line)
}

fn make_move(
  edit connection: listener.Connection,
  edit allowance: rate_limit.Bucket,
  member: Member,
  move: Move,
) {
  while allowance.try_take(pace, Clock.monotonic()) is :wait(delay) {
    connection.flush()
    if tasks.sleep(delay) is not :woke { fail listener.EndReason.draining }
  }

  hall.play(member.market, member.id, move)
}

fn skip_long_line(edit connection: listener.Connection) -> never {
  connection.skip_line()
  fail Refusal.too_long
}

// The listener calls this whenever a connection ends, unless handle_connection returned normally.
pub fn send_goodbye(socket: net.Conn, reason: listener.EndReason) {
  match reason {
    :full => _ = Net.write(socket, "The server is full. Try again later.\n")
    :idle => _ = Net.write(socket, "You have been silent for too long. Goodbye.\n")
    :draining => _ = Net.write(socket, "The server is shutting down. Goodbye.\n")
    :too_long | :stopped(_) | :closed | :aborted => {}
  }
}
