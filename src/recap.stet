// A closing call that's kept, so that it can be shown again.
import ./commands { Name }
import ./market { PlayerId }

// Each part is kept in the words that were said, so that nothing that happens later can change it.
// `receipts` has what each player who had a seat was told of their own handshakes.
//
// Anyone may take an absent player's name, so prices are only kept under a connection's id. What's
// kept under each seat's name is in `unpriced_receipts`.
pub data Call {
  day_number: Size,
  announcement: Text,
  receipts: Map<PlayerId, Text>,
  unpriced_receipts: Map<Name, Text>,
  standings: Text,
}

pub fn Call.recap(self, reader: PlayerId, name: Name) -> Text {
  heading = "== The closing call of day {@day_number}, again =="
  own = @receipts.get(reader) else @unpriced_receipts.get(name)
  receipt = own else return "{heading}\n{@announcement}\n{@standings}"
  "{heading}\n{@announcement}\n{receipt}\n{@standings}"
}
