// The words of a closing call, so that they can be shown again.
import ./identity { Name, PlayerId }

// Each part is in the words that were said, so that nothing that happens later can change it.
// `receipts` has what each player who had a seat was told of their own handshakes.
//
// Anyone may take an absent player's name, so prices are only found under a connection's id. What
// a name leads to is in `unpriced_receipts`.
pub data Recap {
  day_number: Size,
  announcement: Text,
  receipts: Map<PlayerId, Text>,
  unpriced_receipts: Map<Name, Text>,
  standings: Text,
}

pub fn Recap.shown_to(self, reader: PlayerId, name: Name) -> Text {
  heading = "== The closing call of day {@day_number}, again =="
  own = @receipts.get(reader) else @unpriced_receipts.get(name)
  receipt = own else return "{heading}\n{@announcement}\n{@standings}"
  "{heading}\n{@announcement}\n{receipt}\n{@standings}"
}

// A recap depends on no other connection's receipt, and on no other name's. Nothing calls this.
pub proof fn recap_shows_no_secret(a: Recap, b: Recap, reader: PlayerId, name: Name) {
  require a.day_number == b.day_number
  require a.announcement == b.announcement and a.standings == b.standings
  require a.receipts.get(reader) == b.receipts.get(reader)
  require a.unpriced_receipts.get(name) == b.unpriced_receipts.get(name)

  claim a.shown_to(reader, name) == b.shown_to(reader, name)
}
