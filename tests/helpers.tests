// What several files of tests share. Rows and lines are given and returned with spaces in place of
// tabs.

import ../finch { Combiner, Normalizer }
import ../src/reference { Reference }

// Most rows are on 1A, whose repeat is in lower case, as a masked one is.
pub fn genome() -> Reference {
  var reference = Reference.new()
  for name in ["Un2", "Un1", "1A"] { reference.add_contig(name, "GGGCacacAGGG") }
  reference.add_contig("Z", "AAACGTTTTG")
  reference
}

// A whole header that has these ## lines. It has no FORMAT column if there are no birds.
pub fn header_of(lines: [Text], birds: Str = "", version: Str = "4.3") -> Text {
  var columns = "#CHROM POS ID REF ALT QUAL FILTER INFO"
  if birds != "" { columns.add(" FORMAT {birds}") }

  var header = "##fileformat=VCFv{version}\n"
  for line in lines { header.add("{line}\n") }
  header + with_tabs(columns) + "\n"
}

// The ## line that declares a field of INFO or FORMAT.
pub fn field_line(column: Str, id: Str, number: Str, value_type: Str) -> Text {
  "##{column}=<ID={id},Number={number},Type={value_type}>"
}

// A Normalizer with the reference that its rows are added on.
pub data TestNormalizer { inner: Normalizer, reference: Reference = genome() }

pub fn table_with(lines: [Text], birds: Str = "", version: Str = "4.3") -> TestNormalizer {
  TestNormalizer { inner: Normalizer.new(header_of(lines, birds, version)) }
}

pub fn TestNormalizer.add(edit self, row: Str) { @inner.add_row(with_tabs(row), @reference) }

pub fn TestNormalizer.taken(edit self) -> List<Text> { @inner.take_records().map(with_spaces) }

// Adds a row that has to be reported, and to add nothing, and returns the report.
pub fn TestNormalizer.report_of(edit self, row: Str) -> Text {
  @add(row) catch problem {
    expect @taken().is_empty()
    return "{problem}"
  }

  "nothing is reported, and the records are {@taken()}"
}

// The records of a table that has this header and these rows.
pub fn rewritten(header: Str, rows: [Text]) -> List<Text> {
  var normalizer = TestNormalizer { inner: Normalizer.new(header) }
  for row in rows { normalizer.add(row) }
  normalizer.taken()
}

// A Combiner of two labs' tables, whose indexes are `one` and `two`.
pub type TestCombiner { inner: Combiner }

pub const one = 0
pub const two = 1

// Takes each table's ## lines. Table one's only bird is fortis.
pub fn labs(
  in_one: [Text] = [],
  in_two: [Text] = [],
  birds_in_two: Str = "scandens magnirostris",
) -> TestCombiner {
  headers = [header_of(in_one, "fortis"), header_of(in_two, birds_in_two)]
  TestCombiner { inner: Combiner.new(headers) }
}

pub fn TestCombiner.header_text(self) -> Text { @inner.header_text() }

pub fn TestCombiner.add(edit self, table_index: Size, row: Str) {
  @inner.add_row(table_index, with_tabs(row), genome())
}

pub fn TestCombiner.taken(edit self) -> List<Text> { @inner.take_lines().map(with_spaces) }

// The lines that these rows give, if neither table declares anything.
pub fn combined(rows: [(Size, Str)]) -> List<Text> {
  var combiner = labs()
  for (table_index, row) in rows { combiner.add(table_index, row) }
  combiner.taken()
}

fn with_tabs(text: Str) -> Text { text.replace(" ", "\t") }

fn with_spaces(text: Text) -> Text { text.replace("\t", " ") }
