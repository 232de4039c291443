part of finch

// Combines several tables on one reference into one table, which has all of their birds.
pub type Combiner { header_text: Text, tables: List<Normalizer> }
  claim every own in @tables {
    every record in own.records { record.line.parts('\t').size == own.header.columns.size }
  }

// Takes each table's whole header. From then on, a table is known by its index here, from 0.
export fn Combiner.new(headers: [Text]) -> Combiner fails CombineProblem {
  require headers.size > 0, "there are no tables to combine"
  claim if succeeds {
    identical(result.tables.map(own => own.header), combine_headers(headers).1)
      and names_birds(result.header_text, result.tables.map(own => own.header.columns))
      and every own in result.tables { own.records.is_empty() }
  }

  (header_text, own_headers) = combine_headers(headers)
  spec given = own_headers
  var tables = List<Normalizer>()
  for index, header in take own_headers {
    invariant tables.size == index
      and every i, own in tables { own.records.is_empty() and identical(own.header, given[i]) }

    tables.push(Normalizer { header })
  }

  prove tables.map(own => own.header.columns) == given.map(header => header.columns)
  Combiner { header_text, tables }
}

// Returns the header to write before the lines. Each of its lines ends with a line feed.
export fn Combiner.header_text(self) -> Text { @header_text }

// Adds a row of one table, as `Normalizer.add_row` does. The tables' rows may come in any order.
export fn Combiner.add_row(edit self, table_index: Size, line: Str, reference: Reference)
    fails CombinedRowProblem {
  require table_index < @tables.size, "there's no table at that index"

  spec before = (old @tables)[table_index]
  claim succeeds == (rules.is_accepted(line, before.header, reference) and not repeats_a_key(line))
  claim (fails :bad_row(:other_table)) == row_rules.starts_other_table(line, before.header)
  claim identical(@header_text, old @header_text) and @tables.size == (old @tables).size
  claim every i, own in @tables {
    identical(own.header, (old @tables)[i].header)
      and ((succeeds and i == table_index) or own.records == (old @tables)[i].records)
  }

  claim if succeeds {
    records = @tables[table_index].records
    records.size == before.records.size + rules.alt_alleles_in(line).size
      and records[..before.records.size] == before.records
      and every i, record in records[before.records.size..] {
        rules.is_standard_site(record.site, line, i, reference)
          and record.contig == row_rules.columns_in(line)[0]
          and record.line
            == row_rules.columns_for(row_rules.columns_in(line), before.header, i + 1, record.site)
              .join("\t")
      }
  }

  edit own = @tables[table_index]
  held_before = own.records.size
  own.add_row(line, reference) catch problem { fail :bad_row(problem) }
  prove every i, record in own.records[held_before..] {
    record.line.parts('\t').size == own.header.columns.size
  } by {
    site_reads_back(line, own.header, reference, i, record.site)
  }

  // This comes last, so that a row with another problem is reported as it would be in its own
  // table.
  refuse_repeated_key(line) catch problem {
    own.records.truncate(held_before)
    fail problem
  }
}

// Takes a row that can be read, and has birds.
fn refuse_repeated_key(line: Str) fails CombinedRowProblem {
  claim fails == repeats_a_key(line)
  claim never fails :bad_row(_)

  columns = line.split('\t').list()
  entries = columns[info_column].split(';').list()
  var keys = List<Str>()
  for index, entry in entries {
    invariant keys == info_keys(entries[..index])

    if not is_placeholder(entry) { keys.push(entry.cut('=').0) }
  }

  if first_repeat(keys) is some(key) { fail :repeated_key("INFO", key) }

  if first_repeat(columns[format_column].split(':').list()) is some(key) {
    fail :repeated_key("FORMAT", key)
  }
}

fn first_repeat(keys: [Str]) -> Text? {
  claim (result is none) == are_distinct(keys)

  // Most rows have few keys, and needn't pay for a set.
  if keys.size <= 16 {
    for index, key in keys {
      if keys[..index].has(key) { return key }
    }

    return none
  }

  var seen = Set<Str>()
  for key in keys {
    if not seen.add(key) { return key }
  }

  none
}

// Joins the records that have been added since the last call, and returns their lines, sorted and
// with no line feed. A variant's records only share a line if they're taken together.
export fn Combiner.take_lines(edit self) -> List<Text> {
  spec groups = grouped((old @tables).map(own => own.records))
  claim result.size == groups.size
    and every i, line in result { is_line_of(line, groups[i], (old self).bird_counts()) }
  claim identical(@header_text, old @header_text) and @tables.size == (old @tables).size
  claim every i, own in @tables {
    own.records.is_empty() and identical(own.header, (old @tables)[i].header)
  }

  bird_counts = @bird_counts()
  var by_table = List<List<Record>>()
  for edit own in @tables { by_table.push(own.records.take()) }
  prove by_table == (old @tables).map(own => own.records)
  prove every item: HeldRecord {
    if times_held(by_table, item) > 0 { has_its_birds(item, bird_counts) }
  }

  var lines = List<Text>()
  fields = @tables[0].header.info_fields  // Every table is read by the combined declarations.
  for group in take grouped(by_table) { lines.push(line_of(group, bird_counts, fields)) }
  lines
}

fn Combiner.bird_counts(self) -> List<Size> {
  @tables.map(own => Size(own.header.columns.size - first_bird_column))
}

data HeldRecord { table_index: Size, record: Record }

// Takes each table's records, and returns each line's.
fn grouped(take by_table: List<List<Record>>) -> List<List<HeldRecord>> {
  claim are_in_order(result)

  // Every record is on exactly one line, and nothing else is on any.
  claim every item: HeldRecord { times_in(result, item) == times_held(old by_table, item) }
  claim every group in result {
    every item in group { times_held(old by_table, item) > 0 }
  }

  var held = List<HeldRecord>()
  for table_index, records in take by_table {
    invariant every item: HeldRecord {
      held.count_of(item) == times_held((old by_table)[..table_index], item)
    }

    spec own = records
    for index, record in take records {
      invariant every item: HeldRecord {
        held.count_of(item)
          == if item.table_index == table_index {
            own[..index].count_of(item.record)
          } else {
            times_held((old by_table)[..table_index], item)
          }
      }

      held.push(HeldRecord { table_index, record })
    }
  }

  group_by_line(sorted_by_table(held))
}

// Sorts as one table's records are sorted. Ties go by table, and then keep their order.
fn sorted_by_table(take held: List<HeldRecord>) -> List<HeldRecord> {
  claim is_permutation(result, old held) and is_sorted_by_table(result)

  held.sort_by(item => item.record.sort_key(item.table_index))
  held
}

// Deals each table's records of a variant onto that variant's lines, starting from the first.
fn group_by_line(take held: List<HeldRecord>) -> List<List<HeldRecord>> {
  proved require is_sorted_by_table(held)
  claim are_in_order(result)
  claim every item: HeldRecord { times_in(result, item) == (old held).count_of(item) }

  var groups = List<List<HeldRecord>>(), first = 0, at = 0
  for index, item in take held {
    invariant are_in_order(groups)
    invariant every other: HeldRecord {
      times_in(groups, other) == (old held)[..index].count_of(other)
    }

    invariant if index == 0 {
      groups.is_empty() and at == 0
    } else {
      is_dealt(groups, first, at, (old held)[index - 1])
    }

    if groups.get(at)?.last() is some(previous) and can_share(previous.record, item.record) {
      at = if previous.table_index == item.table_index { at + 1 } else { first }
    } else {
      first = groups.size
      at = first
    }

    if at == groups.size { groups.push([item]) } else { groups[at].push(item) }
  }

  groups
}

// Two records such as <DEL> may be different changes, which only their other fields tell apart.
fn can_share(a: Record, b: Record) -> Bool {
  a.site == b.site
    and a.contig_rank == b.contig_rank
    and a.contig == b.contig
    and is_dna(a.site.alternative)
}

fn line_of(group: [HeldRecord], bird_counts: [Size], fields: Map<Text, Declaration>) -> Text {
  proved require is_group(group) and every item in group { has_its_birds(item, bird_counts) }
  claim is_line_of(result, group, bird_counts)

  var shares = bird_counts.map(count => Share.unknown(count)), leading = List<List<Str>>()
  for index, item in group {
    invariant are_shares_of(shares, group[..index], bird_counts)
    invariant leading.size == index
      and every i, columns in leading { columns == group[i].record.line.parts('\t')[..9] }

    var columns = item.record.line.split('\t').list()
    birds = columns.split_off(first_bird_column)
    shares[item.table_index] = Share.of(columns[format_column], birds)
    leading.push(columns)
  }

  var line = summary_of(leading, fields)
  write_birds(edit line, shares)
  proof line_reads_back(line, shares, group, bird_counts)
  line
}
