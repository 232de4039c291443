// FORMAT and the birds' columns of a combined line.

// What one table has for a line, which is a record or just some birds that it says nothing about.
pub type Share = record(keys: List<Str>, birds: List<Str>) | unknown(bird_count: Size)

// Takes a record's FORMAT and birds. A FORMAT of `.` has no keys, unless that would lose a value.
pub fn Share.of(format: Str, take birds: List<Str>) -> Share {
  if format == "." and birds.all(bird => bird == ".") { return :unknown(birds.size) }
  :record(keys: format.split(':').list(), birds)
}

// Writes FORMAT and then each bird, with a tab before each. There's a share for every table.
pub fn write_birds(edit out: Text, shares: [Share]) {
  keys = keys_of(shares)
  out.push('\t')
  out.add(keys.join(":"))

  unknown_bird = "\t" + keys.map(_ => ".").join(":")
  for share in shares {
    match share {
      :record(own_keys, birds) => {
        places = places_of(keys, own_keys)
        for bird in birds { write_bird(edit out, bird, places) }
      }
      :unknown(bird_count) => out.add(unknown_bird.repeat(bird_count))
    }
  }
}

// GT comes first, and the other keys by first appearance. If there are none, a dot stands in.
fn keys_of(shares: [Share]) -> List<Str> {
  var keys = Set<Str>()
  if shares.any(share => share is :record(own, _) and own.has("GT")) { keys.add("GT") }
  for share in shares {
    if share is :record(own, _) { keys.extend(own) }
  }

  if keys.is_empty() { ["."] } else { keys.into_list() }
}

// Returns the place of each of the line's keys among a record's own.
fn places_of(keys: [Str], own_keys: [Str]) -> List<Int?> {
  if keys == own_keys { return List.filled_by(keys.size, place => some(place)) }

  var places = Map<Str, Int>()
  for place, key in own_keys { _ = places.get_or_insert(key, place) }
  keys.map(key => places.get(key))
}

// A bird may have left out its record's last fields.
fn write_bird(edit out: Text, bird: Str, places: [Int?]) {
  fields = bird.split(':').list()
  out.push('\t')
  for index, place in places {
    if index > 0 { out.push(':') }
    out.add(if place is some(at) and at < fields.size { fields[at] } else { "." })
  }
}
