// One market: who is playing in it, and what each of them is told.
import ./commands { Name }
import ./refusals { Refusal }

const max_players = 12

// Stands for one connection. It's never used again, though a name may be.
pub type PlayerId = distinct Int

// One or more lines for one player, without the last newline.
pub data Notice { to: PlayerId, text: Text }

data Player { id: PlayerId, name: Name }

pub type Market { name: Name, players: List<Player> = [], notices: List<Notice> = [] }

pub fn Market.new(take name: Name) -> Market { Market { name } }

pub fn Market.is_empty(self) -> Bool { @players.is_empty() }

// Returns all that players have been told since the last call.
pub fn Market.take_notices(edit self) -> List<Notice> { replace(edit @notices, []) }

fn Market.tell(edit self, to: PlayerId, text: Str) { @notices.push(Notice { to, text }) }

fn Market.announce(edit self, text: Str) {
  for player in @players { @notices.push(Notice { to: player.id, text }) }
}

fn Market.player(self, id: PlayerId) -> edit Player {
  @players.first_where(player => player.id == id) else panic("only a player has this market's name")
}

pub fn Market.join(edit self, id: PlayerId, name: Name) {
  if @players.any(player => player.name == name) { fail Refusal.name_taken }
  if @players.size >= max_players { fail Refusal.market_full }

  @announce("{name} has come to the market.")
  @players.push(Player { id, name })
  @tell(id, "Welcome to the market at {@name}, {name}.")
}

pub fn Market.leave(edit self, id: PlayerId) {
  name = @player(id).name
  @players.retain(player => player.id != id)
  @announce("{name} has left.")
}

pub fn Market.who(edit self, id: PlayerId) {
  @tell(id, "Playing at {@name}: {@players.map(player => player.name).join(", ")}.")
}
