// What a reader finds in a combined line, and which rows can be combined, in terms of their text.

// A bird's value under a key, where `keys` are FORMAT's. It's a dot if the bird has none.
pub spec fn value_under(key: [u8], keys: [[u8]], bird: [u8]) -> [u8] {
  place = keys.find(key) else return "."
  bird.parts(':').get(place) else "."
}

pub spec fn are_distinct(keys: [[u8]]) -> Bool {
  every i in 0..keys.size {
    every j in 0..i { keys[i] != keys[j] }
  }
}
