// The first eight columns of a combined line, which sum up its records.

// Takes the columns of one variant's records, in table order.
pub fn summary_of(records: [List<Str>]) -> Text {
  first = records[0]
  if records.size == 1 { return first[..8].join("\t") }

  id = joined_id(records.map(columns => columns[2]))
  quality = best_quality(records.map(columns => columns[5]))
  filter = joined_filter(records.map(columns => columns[6]))
  info = joined_info(records.map(columns => columns[7]))
  "{first[0]}\t{first[1]}\t{id}\t{first[3]}\t{first[4]}\t{quality}\t{filter}\t{info}"
}

fn joined_id(ids: [Str]) -> Text {
  names = distinct_names(ids)
  if names.is_empty() { "." } else { names.join(";") }
}

// QUAL isn't checked when a row is read, so it may be anything. `to_float` only reads what's
// finite.
fn best_quality(qualities: [Str]) -> Str {
  var best: Str = ".", highest = -F64.infinity()
  for quality in qualities {
    if quality.to_float() is some(number) and number > highest {
      best = quality
      highest = number
    }
  }

  best
}

fn joined_filter(filters: [Str]) -> Text {
  failed = distinct_names(filters).filter(name => name != "PASS")
  if not failed.is_empty() { return failed.join(";") }
  if filters.all(filter => filter.split(';').has("PASS")) { "PASS" } else { "." }
}

fn distinct_names(columns: [Str]) -> List<Str> {
  var names = Set<Str>()
  for column in columns { names.extend(entries_in(column)) }
  names.keys()
}

fn joined_info(infos: [Str]) -> Text {
  // No record repeats a key, so a key that has as many entries as there are records is in them all.
  var by_key = Map<Str, List<Str>>()
  for info in infos {
    for entry in entries_in(info) { by_key.get_or_insert(entry.cut('=').0, []).push(entry) }
  }

  var joined = List<Text>()
  for key, entries in by_key {
    if key is "AC" | "AN" | "NS" | "DP" | "AD" | "ADF" | "ADR" {
      sums = sums_of(entries, infos.size) else continue
      joined.push("{key}={sums.map(sum => "{sum}").join(",")}")
    } else if key == "AF" {
      some([copies]) = sums_of(by_key.get("AC") else continue, infos.size) else continue
      some([total]) = sums_of(by_key.get("AN") else continue, infos.size) else continue
      if total > 0 { joined.push("AF={ratio_text(copies, total)}") }
    } else if entries.size == infos.size and entries.all(entry => entry == entries[0]) {
      joined.push(entries[0])
    }
  }

  if joined.is_empty() { "." } else { joined.join(";") }
}

// Adds up one key's entries place by place. Returns none unless every record gives equally many
// Integers, and the sums are Integers too.
fn sums_of(entries: [Str], record_count: Size) -> List<Int>? {
  if entries.size != record_count { return none }

  var sums = List<i128>()
  for index, entry in entries {
    values = (try entry.cut('=').1).split(',').list()
    if index == 0 { sums.grow_to(values.size, 0) }
    if values.size != sums.size { return none }
    for place, value in values { sums[place] += try value.to_int() }
  }

  fitting = sums.filter_map(sum => Int.of(sum))
  if fitting.size == sums.size { fitting } else { none }
}

const million = 1_000_000

// Has six decimals. It's worked out in whole numbers, since a Float can't hold most halves exactly.
fn ratio_text(part: Int, whole: Int) -> Text {
  millionths = rounded_millionths(part, whole)
  sign = if millionths < 0 { "-" } else { "" }
  "{sign}{millionths.abs() / million}.{Int(millionths.abs() % million).zero_pad(6)}"
}

// Halves are rounded up.
fn rounded_millionths(part: Int, whole: Int) -> i128 {
  require whole > 0

  (i128(part) * 2 * million + whole).floor_div(i128(whole) * 2)
}

// What ID, FILTER or INFO lists between its semicolons.
pub fn entries_in(column: Str) -> List<Str> {
  column.split(';').filter(entry => entry is not "" | ".")
}
