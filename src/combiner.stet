part of finch

// Combines several tables on one reference into one table, which has all of their birds.
pub type Combiner { header_text: Text, tables: List<Normalizer> }

// Takes each table's whole header. From then on, a table is known by its index here, from 0.
export fn Combiner.new(headers: [Text]) -> Combiner fails CombineProblem {
  require headers.size > 0, "there are no tables to combine"

  (header_text, own_headers) = combine_headers(headers)
  var tables = List<Normalizer>()
  for header in take own_headers { tables.push(Normalizer { header }) }
  Combiner { header_text, tables }
}

// Returns the header to write before the lines. Each of its lines ends with a line feed.
export fn Combiner.header_text(self) -> Text { @header_text }

// Adds a row of one table, as `Normalizer.add_row` does. The tables' rows may come in any order.
export fn Combiner.add_row(edit self, table_index: Size, line: Str, reference: Reference)
    fails CombinedRowProblem {
  require table_index < @tables.size, "there's no table at that index"

  edit own = @tables[table_index]
  held_before = own.records.size
  own.add_row(line, reference) catch problem { fail :bad_row(problem) }

  // This comes last, so that a row with another problem is reported as it would be in its own
  // table.
  refuse_repeated_key(line) catch problem {
    own.records.truncate(held_before)
    fail problem
  }
}

// Takes a row that can be read, and has birds.
fn refuse_repeated_key(line: Str) fails CombinedRowProblem {
  columns = line.split_n('\t', first_bird_column + 1)
  var entries = columns[7].split(';').list()
  entries.retain(entry => not is_placeholder(entry))
  if first_repeat(entries.map(entry => entry.cut('=').0)) is some(key) {
    fail :repeated_key("INFO", key)
  }

  if first_repeat(columns[format_column].split(':').list()) is some(key) {
    fail :repeated_key("FORMAT", key)
  }
}

fn first_repeat(keys: [Str]) -> Text? {
  // Most rows have few keys, and needn't pay for a set.
  if keys.size <= 16 {
    for index, key in keys {
      if keys[..index].has(key) { return key }
    }

    return none
  }

  var seen = Set<Str>()
  for key in keys {
    if not seen.add(key) { return key }
  }

  none
}

// Joins the records that have been added since the last call, and returns their lines, sorted and
// with no line feed. A variant's records only share a line if they're taken together.
export fn Combiner.take_lines(edit self) -> List<Text> {
  bird_counts = @tables.map(own => Size(own.header.columns.size - first_bird_column))
  var held = List<HeldRecord>()
  for table_index, edit own in @tables {
    for record in take own.records.take() { held.push(HeldRecord { table_index, record }) }
  }

  var lines = List<Text>()
  for group in take group_by_line(sorted_by_table(held)) { lines.push(line_of(group, bird_counts)) }
  lines
}

data HeldRecord { table_index: Size, record: Record }

// Sorts as one table's records are sorted. Ties go by table, and then keep their order.
fn sorted_by_table(take held: List<HeldRecord>) -> List<HeldRecord> {
  held.sort_by(
    item => (
      item.record.contig_rank,
      item.record.contig[..],
      item.record.site.position,
      item.record.site.reference[..],
      item.record.site.alternative[..],
      item.table_index,
    )
  )

  held
}

// Deals each table's records of a variant onto that variant's lines, starting from the first.
fn group_by_line(take held: List<HeldRecord>) -> List<List<HeldRecord>> {
  var groups = List<List<HeldRecord>>(), first = 0, at = 0
  for item in take held {
    if groups.get(at)?.last() is some(previous) and can_share(previous.record, item.record) {
      at = if previous.table_index == item.table_index { at + 1 } else { first }
    } else {
      first = groups.size
      at = first
    }

    if at == groups.size { groups.push([item]) } else { groups[at].push(item) }
  }

  groups
}

// Two records such as <DEL> may be different changes, which only their other fields tell apart.
fn can_share(a: Record, b: Record) -> Bool {
  a.site == b.site and a.contig == b.contig and is_dna(a.site.alternative)
}

fn line_of(group: [HeldRecord], bird_counts: [Size]) -> Text {
  var shares = bird_counts.map(count => Share.unknown(count)), leading = List<List<Str>>()
  for item in group {
    var columns = item.record.line.split('\t').list()
    birds = columns.split_off(first_bird_column)
    shares[item.table_index] = Share.of(columns[format_column], birds)
    leading.push(columns)
  }

  var line = summary_of(leading)
  write_birds(edit line, shares)
  line
}
