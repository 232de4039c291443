part of row

// The text that each part of a row is written as, which ties what was read to what's written.

spec fn BirdField.written_for(self, alternative: Int) -> [u8] {
  match self {
    :call(call) => calls.written_for(call, alternative)
    :values(values) => values.written_for(alternative)
  }
}

spec fn written_bird(bird: [BirdField], alternative: Int) -> [u8] {
  bird.map(field => field.written_for(alternative)).join(":")
}
