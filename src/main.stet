// cloth --listen HOST:PORT [--day 3m]
//
// Serves Prices Under the Cloth, a market game. README.md says how to play.
import cli
import net
import tasks
import server/listener
import ./cloth
import ./hall { Shared }
import ./market
import ./secrecy  // Its lemmas are only proved if the program imports it.
import ./talk
import ./trading

// The claims on these functions cover every way to bargain, and to see everyone's deals.
claim never uses trading.Trading.offer except [market.Market.make_move, market.Market.play_beat]
claim never uses trading.Trading.withdraw except [market.Market.make_move]
claim never uses trading.Trading.set_pass except [market.Market.make_move]
claim never uses trading.Trading.stop_pass except [market.Market.make_move]
claim never uses cloth.Cloth.offer except [market.Market.make_move, market.Market.play_beat]
claim never uses cloth.Cloth.withdraw except [market.Market.make_move, market.Market.play_beat]
claim never uses cloth.Cloth.lift except [market.Market.end_day]

// A day is drawn only in the clock's own change, where no player's refusal can undo it.
claim never uses market.Market.begin_day except [hall.advance]

// At its longest, a day still ends before a silent player is disconnected.
type DayLength = Duration where 1s <= it <= 20m

data Options is cli.Cli {
  listen: net.Address,  // where players connect
  day: DayLength = 3m,  // the time from a market's opening to its closing call
}

// The exit code is 2 for a bad option, and 1 for any other failure.
fn main() {
  Options { listen: address, day } = cli.read<Options>("cloth")
  with Shared = hall.new(day) {
    has_listened = listener.serve(
      address.host,
      address.port,
      talk.options,
      port => Console.line("listening on {address.line_with_port(port)}"),
      connection => talk.handle_connection(edit connection),
      talk.send_goodbye,
      background: hall.keep_time,
    )
    if not has_listened { tasks.quit(1) }
  }
}
