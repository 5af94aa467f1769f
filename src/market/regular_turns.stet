// The regulars of a market, who have each seat that no player does. src/regulars.stet has how they
// bargain.
part of market

// Whoever has each place while no player does.
const regular_names: List<Name> = [
  "abdi", "hodan", "warsame", "sahra", "guled", "ifrah", "liban", "nimco", "bile", "ubah", "roble",
  "deeqa",
]

// Does nothing if it's the turn of a seat that a player has.
fn Market.play_regular_turn(edit self) {
  seat = @open_day().whose_turn()
  if not @has_player(seat) { @make_offers(@open_day().regular_offers(seat)) }
}
