// The first eight columns of a combined line, which sum up its records.

import ./header {
  Declaration, filter_column, format_column, id_column, info_column, quality_column,
}
import ./values { fits_one_alternative }

// Takes the columns of one variant's records, in table order, and the combined header's INFO
// fields.
pub fn summary_of(records: [List<Str>], fields: Map<Text, Declaration>) -> Text {
  proved require every columns in records { lack_tabs(columns) }
  claim result.parts('\t').size == 8
  claim every i, column in result.parts('\t') {
    if records.size == 1 or i is 0 | 1 | 3 | 4 { column == records[0][i] }
  }

  var summary = copy records[0][..format_column]
  if records.size == 1 { return summary.join("\t") }

  id = joined_id(records.map(columns => columns[id_column]))
  filter = joined_filter(records.map(columns => columns[filter_column]))
  info = joined_info(records.map(columns => columns[info_column]), fields)
  summary[id_column] = id
  summary[quality_column] = best_quality(records.map(columns => columns[quality_column]))
  summary[filter_column] = filter
  summary[info_column] = info
  summary.join("\t")
}

pub spec fn lack_tabs(texts: [[u8]]) -> Bool {
  every text in texts { not text.has('\t') }
}

fn joined_id(ids: [Str]) -> Text {
  claim if lack_tabs(ids) { not result.has('\t') }

  names = distinct_names(ids)
  if names.is_empty() { "." } else { names.join(";") }
}

// QUAL isn't checked when a row is read, so it may be anything. `to_float` only reads what's
// finite.
fn best_quality(qualities: [Str]) -> Str {
  claim result == "." or qualities.has(result)

  var best: Str = ".", highest = -F64.infinity()
  for quality in qualities {
    if quality.to_float() is some(number) and number > highest {
      best = quality
      highest = number
    }
  }

  best
}

fn joined_filter(filters: [Str]) -> Text {
  claim if lack_tabs(filters) { not result.has('\t') }

  failed = distinct_names(filters).filter(name => name != "PASS")
  if not failed.is_empty() { return failed.join(";") }
  if filters.all(filter => filter.split(';').has("PASS")) { "PASS" } else { "." }
}

fn distinct_names(columns: [Str]) -> List<Str> {
  claim if lack_tabs(columns) { lack_tabs(result) }

  var names = Set<Str>()
  for column in columns {
    invariant if lack_tabs(columns) {
      every kept in names { not kept.has('\t') }
    }

    for name in column.split(';') {
      if not is_placeholder(name) { names.add(name) }
    }
  }

  names.into_list()
}

fn joined_info(infos: [Str], fields: Map<Text, Declaration>) -> Text {
  claim if lack_tabs(infos) { not result.has('\t') }

  tallies = Tallies.of(infos)

  // The result is usually about as long as one record's INFO, so it seldom has to grow from that.
  var joined = ""
  joined.reserve(infos[0].size)
  for key, tally in tallies.by_key {
    invariant if lack_tabs(infos) { not joined.has('\t') }

    match tallies.outcome_of(key, tally, fields) {
      :worked_out(values) => joined.add("{key}={values};")
      :copied => joined.add("{tally.first_entry};")
      :left_out => {}
    }
  }

  joined.strip_suffix(";") else "."
}

// How the records' values of an INFO key are joined.
type Joining = by_sum | by_frequency | by_agreement

fn joining_of(key: Str) -> Joining {
  match key {
    "AC" | "AN" | "NS" | "DP" | "AD" | "ADF" | "ADR" => :by_sum
    "AF" => :by_frequency
    else => :by_agreement
  }
}

// What becomes of an INFO key on a shared line.
type Outcome = worked_out(values: Text) | copied | left_out

fn Tallies.outcome_of(self, key: Str, tally: Tally, fields: Map<Text, Declaration>) -> Outcome {
  claim if result is :worked_out(values) { not values.has('\t') }

  match joining_of(key) {
    :by_sum => kept_if_fitting(tally.total(@record_count), key, fields)
    :by_frequency => kept_if_fitting(@frequency(), key, fields)
    :by_agreement => {
      is_agreed = tally.record_count == @record_count and tally.is_unanimous
      if is_agreed and not may_be_count(key, fields) { :copied } else { :left_out }
    }
  }
}

// Whoever reads a line would refuse all of it for values that don't fit their declaration.
fn kept_if_fitting(take values: Text?, key: Str, fields: Map<Text, Declaration>) -> Outcome {
  claim if result is :worked_out(kept) { kept == old values }

  text = values else return :left_out
  if fits_one_alternative(text, fields.get(key)) { :worked_out(text) } else { :left_out }
}

// Labs that each counted 5 have 10 between them, so it's not enough that they agree on a count.
fn may_be_count(key: Str, fields: Map<Text, Declaration>) -> Bool {
  key is not "END" | "SVLEN" | "MQ" and fields.get(key)?.value_type is some(:integer)
}

// What a line's records have given for each INFO key, in the order that the keys first appear.
data Tallies { by_key: Map<Str, Tally>, record_count: Size }

// What they've given for one key. No record repeats a key.
data Tally {
  first_entry: Str,
  record_count: Int = 0,
  is_unanimous: Bool = true,
  // These are only kept for a summed key, while every record gives equally many Integers, none
  // below 0.
  sums: List<i128>? = none,
}

spec fn tallies_lack_tabs(by_key: Map<Str, Tally>) -> Bool {
  every key, tally in by_key { not key.has('\t') and not tally.first_entry.has('\t') }
}

fn Tallies.of(infos: [Str]) -> Tallies {
  claim if lack_tabs(infos) { tallies_lack_tabs(result.by_key) }

  // The records usually have the same keys, so the map seldom has to grow from the first one's.
  var by_key = Map<Str, Tally>()
  by_key.reserve(infos[0].count(";") + 1)
  for info in infos {
    invariant if lack_tabs(infos) { tallies_lack_tabs(by_key) }

    for entry in info.split(';') {
      if is_placeholder(entry) { continue }
      (key, values) = entry.cut('=')
      prove if lack_tabs(infos) { not entry.has('\t') and not key.has('\t') }
      edit tally = by_key.get_or_insert(key, Tally { first_entry: entry })
      if joining_of(key) is :by_sum { tally.add_values(values else "") }
      if entry != tally.first_entry { tally.is_unanimous = false }
      tally.record_count += 1
    }
  }

  Tallies { by_key, record_count: infos.size }
}

// One record whose values can't be added leaves the key with no sums, whatever comes after it.
fn Tally.add_values(edit self, values: Str) {
  claim @first_entry == old @first_entry

  count = values.count(",") + 1
  if @record_count == 0 { @sums = List.filled(count, i128(0)) }

  edit sums = @sums else return
  was_added = sums.size == count and add_counts(edit sums, values)
  if not was_added { @sums = none }
}

// Takes a value for each sum. Returns false, with only some added, if one isn't a count.
fn add_counts(edit sums: [i128], values: Str) -> Bool {
  var place = 0
  for value in values.split(',') {
    number = value.to_int() else return false
    if number < 0 { return false }  // Some labs write -1 for unknown.
    sums[place] += number
    place += 1
  }

  true
}

// Returns none unless every record is in the sums, and they fit an Integer.
fn Tally.sums_over(self, record_count: Size) -> [i128]? {
  sums = try @sums
  if @record_count < record_count or sums.any(sum => Int.of(sum) is none) { return none }
  sums[..]
}

fn Tally.total(self, record_count: Size) -> Text? {
  claim if result is some(text) { not text.has('\t') }

  var text = ""
  for place, sum in try @sums_over(record_count) {
    if place > 0 { text.push(',') }
    text.add_int(Int(sum))
  }

  text
}

// Returns the summed AC over the summed AN, whether or not those fit their own declarations.
fn Tallies.frequency(self) -> Text? {
  claim if result is some(text) { not text.has('\t') }

  some([copies]) = (try @by_key.get("AC")).sums_over(@record_count) else return none
  some([total]) = (try @by_key.get("AN")).sums_over(@record_count) else return none
  if total > 0 { ratio_text(Int(copies), Int(total)) } else { none }
}

const million = 1_000_000

// Has six decimals. It's worked out in whole numbers, since a Float can't hold most halves exactly.
fn ratio_text(part: Int, whole: Int) -> Text {
  require part >= 0
  claim not result.has('\t')

  millionths = rounded_millionths(part, whole)
  "{millionths / million}.{Int(millionths % million).zero_pad(6)}"
}

// Halves are rounded up.
fn rounded_millionths(part: Int, whole: Int) -> i128 {
  require whole > 0
  claim (2 * result - 1) * whole <= 2 * 1_000_000 * part < (2 * result + 1) * whole

  (i128(part) * 2 * million + whole).floor_div(i128(whole) * 2)
}

// Whether this is no name or key, where it stands between the semicolons of ID, FILTER or INFO.
pub fn is_placeholder(entry: Str) -> Bool { entry is "" | "." }
