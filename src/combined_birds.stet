// FORMAT and the birds' columns of a combined line.

part proofs/combined_birds

import ./proofs/pieces { joined_lacks }
import ./rules/combined { are_distinct, value_under }

// What one table has for a line, which is a record or just some birds that it says nothing about.
pub type Share = record(keys: List<Str>, birds: List<Str>) | unknown(bird_count: Size)

// Takes a record's FORMAT and birds. A FORMAT of `.` has no keys, unless that would lose a value.
pub fn Share.of(format: Str, take birds: List<Str>) -> Share {
  claim result.bird_count() == (old birds).size
  claim every i, bird in old birds {
    every key: [u8] {
      result.value(i, key) == value_under(key, format.parts(':'), bird)
    }
  }

  claim if not format.has('\t') and every bird in old birds { not bird.has('\t') } {
    result.is_in_pieces()
  }

  if format == "." and birds.all(bird => bird == ".") { return :unknown(birds.size) }
  :record(keys: format.split(':').list(), birds)
}

// Writes FORMAT and then each bird, with a tab before each. There's a share for every table.
pub fn write_birds(edit out: Text, shares: [Share]) {
  proved require every share in shares { share.is_in_pieces() }

  spec start = (old out).parts('\t').size
  claim out.parts('\t').size > start
    and out.parts('\t')[..start] == (old out).parts('\t')
    and shows_shares(out.parts('\t')[start..], shares)

  keys = keys_of(shares)
  out.push('\t')
  out.add(keys.join(":"))
  proof joined_lacks(keys, ':', '\t')

  spec leading = out.parts('\t')
  for index, share in shares {
    invariant out.parts('\t') == leading + all_columns(shares, index, keys)

    write_share(edit out, share, keys)
  }

  proof shares_read_back(shares, keys)
}

// GT comes first, and the other keys by first appearance. If there are none, a dot stands in.
fn keys_of(shares: [Share]) -> List<Str> {
  proved require every share in shares { share.is_in_pieces() }
  claim are_distinct(result) and are_keys_for(result, shares)

  var keys = Set<Str>()
  if shares.any(share => share is :record(own, _) and own.has("GT")) { keys.add("GT") }
  for index, share in shares {
    invariant every key in keys { is_key(key) }
    invariant every done in shares[..index] {
      if done is :record(own, _) {
        every key in own { keys.has(key) }
      }
    }

    if share is :record(own, _) { keys.extend(own) }
  }

  if keys.is_empty() { ["."] } else { keys.into_list() }
}

fn write_share(edit out: Text, share: Share, keys: [Str]) {
  proved require share.is_in_pieces() and keys.size > 0 and are_distinct(keys)
  claim out.parts('\t') == (old out).parts('\t') + share.columns(keys)

  spec leading = out.parts('\t')
  match share {
    :record(own_keys, birds) => {
      places = key_places(keys, own_keys)
      for index, bird in birds {
        invariant out.parts('\t') == leading + share.columns(keys)[..index]

        spec before = out
        out.push('\t')
        write_fields_at(edit out, bird, places)
        prove places.map(place => field_at(bird, place)) == keys.map(key => share.value(index, key))
        proof column_reads_back(share, index, keys)
        proof parts_join(before, '\t', share.column(index, keys))
      }
    }
    :unknown(bird_count) => {
      var dots = ""
      write_fields_at(edit dots, ".", List.filled(keys.size, none))
      for index in 0..bird_count {
        invariant out.parts('\t') == leading + share.columns(keys)[..index]

        spec before = out
        out.push('\t')
        out.add(dots)
        prove dots == share.column(index, keys)
        proof column_reads_back(share, index, keys)
        proof parts_join(before, '\t', dots)
      }
    }
  }
}

// Returns the place of each of the line's keys among a record's own.
fn key_places(keys: [Str], own_keys: [Str]) -> List<Int?> {
  proved require are_distinct(keys)
  claim result.size == keys.size and every i, key in keys { result[i] == own_keys.find(key) }

  if keys == own_keys { return List.filled_by(keys.size, place => some(place)) }

  var places = Map<Str, Int>()
  for place, key in own_keys {
    invariant every other: Str { places.get(other) == own_keys[..place].find(other) }

    _ = places.get_or_insert(key, place)
  }

  keys.map(key => places.get(key))
}

// Writes the bird's field at each place, or a dot. A bird may have left out its record's last
// fields.
fn write_fields_at(edit out: Text, bird: Str, places: [Int?]) {
  claim out == old out + places.map(place => field_at(bird, place)).join(":")

  fields = bird.split(':').list()
  for index, place in places {
    if index > 0 { out.push(':') }
    out.add(if place is some(at) { fields.get(at) else "." } else { "." })
  }
}
