// A closing call that's kept, so that it can be shown again.
import ./market { PlayerId }

// Each part is kept in the words that were said, so that nothing that happens later can change it.
// `receipts` has what each player who had a seat was told of their own handshakes.
pub data Call {
  day_number: Size,
  announcement: Text,
  receipts: Map<PlayerId, Text>,
  standings: Text,
}

pub fn Call.recap(self, reader: PlayerId) -> Text {
  heading = "== The closing call of day {@day_number}, again =="
  receipt = @receipts.get(reader) else return "{heading}\n{@announcement}\n{@standings}"
  "{heading}\n{@announcement}\n{receipt}\n{@standings}"
}
