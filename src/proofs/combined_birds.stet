part of combined_birds

// The columns that a share is written as, and what a reader finds in them.

pub spec fn Share.bird_count(self) -> Int {
  match self {
    :record(_, birds) => birds.size
    :unknown(count) => count
  }
}

pub spec fn Share.value(self, bird: Int, key: [u8]) -> [u8] {
  :record(keys, birds) = self else return "."
  value_under(key, keys, birds.get(bird) else ".")
}

spec fn field_at(bird: [u8], place: Int?) -> [u8] {
  at = place else return "."
  bird.parts(':').get(at) else "."
}

spec fn Share.has_key(self, key: [u8]) -> Bool {
  self is :record(keys, _) and any own in keys { own == key }
}

spec fn is_key(text: [u8]) -> Bool { not text.has('\t') and not text.has(':') }

// No piece has a separator that would make it two.
pub spec fn Share.is_in_pieces(self) -> Bool {
  :record(keys, birds) = self else return true
  (every key in keys { is_key(key) }) and every bird in birds { not bird.has('\t') }
}

spec fn Share.column(self, bird: Int, keys: [[u8]]) -> [u8] {
  keys.map(key => @value(bird, key)).join(":")
}

spec fn Share.columns(self, keys: [[u8]]) -> [[u8]] {
  range_list(0, @bird_count()).map(bird => @column(bird, keys))
}

// How many birds the tables before this one have.
pub spec fn birds_before(shares: [Share], index: Int) -> Int {
  claim result >= 0
  decreases index

  if not 0 < index <= shares.size { return 0 }
  birds_before(shares, index - 1) + shares[index - 1].bird_count()
}

spec fn all_columns(shares: [Share], count: Int, keys: [[u8]]) -> [[u8]] {
  claim result.size == birds_before(shares, count)
  decreases count

  if not 0 < count <= shares.size { return [] }
  all_columns(shares, count - 1, keys) + shares[count - 1].columns(keys)
}

proof fn column_is_in_place(shares: [Share], count: Int, keys: [[u8]], index: Int, bird: Int) {
  require 0 <= index < count <= shares.size, 0 <= bird < shares[index].bird_count()
  claim birds_before(shares, index) + bird < birds_before(shares, count)
    and all_columns(shares, count, keys)[birds_before(shares, index) + bird]
      == shares[index].column(bird, keys)
  decreases count

  if index < count - 1 { column_is_in_place(shares, count - 1, keys, index, bird) }
}

proof fn value_lacks_separators(share: Share, bird: Int, key: [u8]) {
  require share.is_in_pieces()
  claim is_key(share.value(bird, key))
}

proof fn column_reads_back(share: Share, bird: Int, keys: [[u8]]) {
  require share.is_in_pieces(), keys.size > 0
  claim not share.column(bird, keys).has('\t')
  claim share.column(bird, keys).parts(':') == keys.map(key => share.value(bird, key))

  spec values = keys.map(key => share.value(bird, key))
  prove every i, value in values { is_key(value) } by {
    value_lacks_separators(share, bird, keys[i])
  }
}

proof fn value_reads_back(share: Share, bird: Int, keys: [[u8]], key: [u8]) {
  require share.is_in_pieces(), keys.size > 0, keys.has(key) or not share.has_key(key)
  claim value_under(key, keys, share.column(bird, keys)) == share.value(bird, key)
}

spec fn are_keys_for(keys: [[u8]], shares: [Share]) -> Bool {
  keys.size > 0 and (every key in keys { is_key(key) }) and every share in shares {
    if share is :record(own, _) {
      every key in own { keys.has(key) }
    }
  }
}

// The columns are FORMAT and the birds. Each bird has a value under every key, which is its own.
pub spec fn shows_shares(columns: [[u8]], shares: [Share]) -> Bool {
  columns.size == 1 + birds_before(shares, shares.size) and every i, share in shares {
    every bird in 0..share.bird_count() {
      columns.get(1 + birds_before(shares, i) + bird) is some(column)
        and shows_bird(columns[0].parts(':'), column, share, bird)
    }
  }
}

pub spec fn shows_bird(keys: [[u8]], column: [u8], share: Share, bird: Int) -> Bool {
  column.parts(':').size == keys.size
    and every key: [u8] { value_under(key, keys, column) == share.value(bird, key) }
}

proof fn shares_read_back(shares: [Share], keys: [[u8]]) {
  require are_keys_for(keys, shares), every share in shares { share.is_in_pieces() }
  claim shows_shares([keys.join(":")] + all_columns(shares, shares.size, keys), shares)

  prove every i, share in shares {
    every bird in 0..share.bird_count() {
      all_columns(shares, shares.size, keys).get(birds_before(shares, i) + bird) is some(column)
        and shows_bird(keys, column, share, bird)
    }
  } by {
    column_is_in_place(shares, shares.size, keys, i, bird)
    prove every key: [u8] {
      value_under(key, keys, share.column(bird, keys)) == share.value(bird, key)
    } by {
      value_reads_back(share, bird, keys, key)
    }
  }
}
