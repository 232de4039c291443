// What a reader finds in a combined line, and which rows can be combined, in terms of their text.

// A bird's value under a key, where `keys` are FORMAT's. It's a dot if the bird has none.
pub spec fn value_under(key: [u8], keys: [[u8]], bird: [u8]) -> [u8] {
  place = keys.find(key) else return "."
  bird.parts(':').get(place) else "."
}

pub spec fn are_distinct(keys: [[u8]]) -> Bool {
  every i in 0..keys.size {
    every j in 0..i { keys[i] != keys[j] }
  }
}

// The value that a line, or a record, has for the bird at this index under this key.
pub spec fn value_in(line: [u8], bird: Int, key: [u8]) -> [u8] {
  columns = line.parts('\t')
  value_under(key, (columns.get(8) else ".").parts(':'), columns.get(9 + bird) else ".")
}

pub spec fn repeats_a_key(text: [u8]) -> Bool {
  columns = text.parts('\t')
  not are_distinct(info_keys((columns.get(7) else ".").parts(';')))
    or not are_distinct((columns.get(8) else ".").parts(':'))
}

// A dot, or nothing between two semicolons, is no key.
pub spec fn info_keys(entries: [[u8]]) -> [[u8]] {
  last = entries.last() else return []
  before = info_keys(entries[..entries.size - 1])
  if last == "" or last == "." { before } else { before + [last.cut('=').0] }
}
