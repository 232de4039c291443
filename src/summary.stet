// The first eight columns of a combined line, which sum up its records.

// Takes the columns of one variant's records, in table order.
pub fn summary_of(records: [List<Str>]) -> Text {
  first = records[0]
  if records.size == 1 { return first[..8].join("\t") }

  id = joined_id(records.map(columns => columns[2]))
  quality = best_quality(records.map(columns => columns[5]))
  filter = joined_filter(records.map(columns => columns[6]))
  "{first[0]}\t{first[1]}\t{id}\t{first[3]}\t{first[4]}\t{quality}\t{filter}\t{first[7]}"
}

fn joined_id(ids: [Str]) -> Text {
  names = distinct_names(ids)
  if names.is_empty() { "." } else { names.join(";") }
}

// QUAL isn't checked when a row is read, so it may be anything. `to_float` only reads what's
// finite.
fn best_quality(qualities: [Str]) -> Str {
  var best: Str = ".", highest = -F64.infinity()
  for quality in qualities {
    if quality.to_float() is some(number) and number > highest {
      best = quality
      highest = number
    }
  }

  best
}

fn joined_filter(filters: [Str]) -> Text {
  failed = distinct_names(filters).filter(name => name != "PASS")
  if not failed.is_empty() { return failed.join(";") }
  if filters.all(filter => filter.split(';').has("PASS")) { "PASS" } else { "." }
}

fn distinct_names(columns: [Str]) -> List<Str> {
  var names = Set<Str>()
  for column in columns { names.extend(entries_in(column)) }
  names.keys()
}

// What ID, FILTER or INFO lists between its semicolons.
fn entries_in(column: Str) -> List<Str> { column.split(';').filter(entry => entry is not "" | ".") }
