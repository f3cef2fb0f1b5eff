// An errand with no words, for tests that are only about its piece and its hours.
pub fn errand(
  kind: Kind,
  earliest: Minute,
  latest: Minute,
  minutes: Minute = 5,
  is_in_turn: Bool = false,
) -> Errand {
  Errand {
    verb: "",
    doing: "",
    noun: "",
    furniture: kind,
    earliest,
    latest,
    length: :lasting(minutes),
    is_in_turn,
  }
}
