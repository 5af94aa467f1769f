// cloth --listen HOST:PORT [--day 3m]
//
// Serves Prices Under the Cloth, a market game. README.md says how to play.
import cli
import net
import tasks
import server/listener
import ./hall { Shared }
import ./secrecy
import ./talk

// At its longest, a day still ends before a silent player is disconnected.
type DayLength = Duration where 1s <= it <= 20m

data Options is cli.Cli {
  listen: net.Address,  // where players connect
  day: DayLength = 3m,  // the time from a market's opening to its closing call
}

// The exit code is 2 for a bad option, and 1 for any other failure.
fn main() {
  Options { listen: address, day } = cli.read<Options>("cloth")
  with Shared = hall.new(day) {
    has_listened = listener.serve(
      address.host,
      address.port,
      talk.options,
      port => Console.line("listening on {address.line_with_port(port)}"),
      connection => talk.handle_connection(edit connection),
      talk.send_goodbye,
      background: hall.keep_time,
    )
    if not has_listened { tasks.quit(1) }
  }
}
