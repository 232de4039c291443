// Reads a VCF header: the fields and contigs that it declares, and the birds' names.

import ./attributes { Attributes }
import ./rules/special_keys as rules
import ./special_keys { mark_special_keys }

// How many values a field has, which its declaration gives as Number.
pub type Number =
  | fixed(Size)
  | per_alternative
  | per_allele  // The reference's value comes first.
  | per_genotype
  | per_called_allele  // Each value goes with the allele in the same place of the bird's call.
  | varying

pub type ValueType = integer | float | flag | character | string

pub data Declaration {
  number: Number,
  value_type: ValueType,
  // VCF ties the field's values to alleles, so a list of them is never copied to several records.
  // special_keys.stet sets this on a reserved field, and on a structural one that has Number=.
  is_allele_specific: Bool = false,
}

pub data Header {
  // The header as it was given, with each line ended by LF.
  text: Text = "",
  info_fields: Map<Text, Declaration> = Map(),
  format_fields: Map<Text, Declaration> = Map(),
  // The place of each contig in the order that they were declared.
  contig_ranks: Map<Text, Size> = Map(),
  // The length of each contig that's declared with one.
  contig_lengths: Map<Text, u64> = Map(),
  // The names on the #CHROM line.
  columns: List<Text> = [],
}

// Why a header can't be used. Lines count from 1.
pub type HeaderProblem =
  // The first line isn't ##fileformat=VCFv4.x.
  | not_vcf
  // The last line isn't #CHROM, followed by VCF's other columns in their order.
  | bad_columns
  // A line doesn't start with ##, has a CR inside it, or has a declaration that can't be read.
  | bad_line(line: Size)
  // A field's Number is one that rows can't be split by, such as VCF 4.5's LA.
  | unsupported_number(line: Size, number: Text)
  // A field is declared again, with another Number or Type, or a contig is with another length.
  | conflicting_declaration(line: Size, id: Text)

HeaderProblem is Shown {
  fn text(self) -> Text {
    match self {
      :not_vcf => "the header doesn't start with ##fileformat=VCFv4"
      :bad_columns => "the header doesn't end with a #CHROM line that has VCF's columns"
      :bad_line(line) => "line {line} of the header can't be read"
      :unsupported_number(line, number) => "line {line} has Number={number}, which isn't supported"
      :conflicting_declaration(line, id) => "line {line} declares {id} again, differently"
    }
  }
}

// Every row has the first eight columns. FORMAT comes before the birds' columns, if there are any.
const standard_columns: List<Text> = [
  "#CHROM", "POS", "ID", "REF", "ALT", "QUAL", "FILTER", "INFO", "FORMAT",
]

pub const id_column = 2
pub const quality_column = 5
pub const filter_column = 6
pub const info_column = 7
pub const format_column = 8
pub const first_bird_column = 9

pub fn Header.parse(text: Str) -> Header fails HeaderProblem {
  claim if succeeds { result.columns.size >= 8 and has_ranks_in_order(result) }

  // Some readers end a line at a CR, and would find a row after it that was never checked.
  claim if succeeds { not result.text.has('\r') }

  // A reserved field is never copied to every record, whether the header leaves it open or not.
  claim if succeeds {
    rules.keeps_reserved_lists_apart(result.info_fields, result.format_fields)
  }

  // Nor is a structural variant's list, if the header leaves its Number open.
  claim if succeeds { rules.keeps_structural_lists_apart(result.info_fields) }

  if not text.starts_with("##fileformat=VCFv4.") { fail :not_vcf }

  lines = text.trim_suffix("\r").lines()
  if lines.find_where(line => line.has('\r')) is some(index) { fail :bad_line(index + 1) }

  var header = Header { text: lines.join("\n") + "\n" }
  header.columns = parse_columns(lines[lines.size - 1]) else fail :bad_columns
  for index, line in lines[..lines.size - 1] {
    line_number = index + 1
    if line.strip_prefix("##INFO=") is some(declaration) {
      declare(edit header.info_fields, declaration, line_number)
    } else if line.strip_prefix("##FORMAT=") is some(declaration) {
      declare(edit header.format_fields, declaration, line_number)
    } else if line.strip_prefix("##contig=") is some(declaration) {
      (name, attributes) = parse_contig(declaration) else fail :bad_line(line_number)
      if not header.contig_ranks.has(name) { header.contig_ranks[name] = header.contig_ranks.size }
      declare_length(edit header.contig_lengths, name, attributes, line_number)
    } else if not line.starts_with("##") {
      fail :bad_line(line_number)
    }
  }

  mark_special_keys(edit header.info_fields, edit header.format_fields)
  header
}

// So no two contigs share a rank, and an undeclared one can have the rank after them all.
spec fn has_ranks_in_order(header: Header) -> Bool {
  every place, rank in header.contig_ranks.values() { rank == place }
}

fn parse_columns(line: Str) -> List<Text>? {
  columns = line.split('\t').map(name => Text(name))
  leading = columns.first_items(first_bird_column)
  if leading.size < format_column or leading != standard_columns[..leading.size] { return none }
  columns
}

fn declare(edit fields: Map<Text, Declaration>, text: Str, line: Size) fails HeaderProblem {
  attributes = Attributes.parse(text) else fail :bad_line(line)
  id = attributes.value_of("ID") else fail :bad_line(line)
  number = attributes.value_of("Number") else fail :bad_line(line)
  type_name = attributes.value_of("Type") else fail :bad_line(line)
  declaration = Declaration {
    number: parse_number(number) else fail :unsupported_number(line, number),
    value_type: ValueType.from_name(type_name.lower_ascii()) else fail :bad_line(line),
  }

  if fields.get_or_insert(id, declaration) != declaration {
    fail :conflicting_declaration(line, id)
  }
}

// Returns the contig's name and attributes, or none if the line is misspelled in one of the known
// ways that could hide its length, and so let another assembly's rows through.
fn parse_contig(text: Str) -> (Text, Attributes)? {
  attributes = try Attributes.parse(text)
  if attributes.has_stray_part { return none }
  if attributes.pairs.any(((key, _)) => key != "length" and key.equals_no_case_ascii("length")) {
    return none
  }

  name = try attributes.value_of("ID")
  if ["\"", "'"].any(quote => name.starts_with(quote) and name.ends_with(quote)) { return none }
  (name, attributes)
}

// A contig may be given a length any number of times, on one line or on several, but only the same.
fn declare_length(edit lengths: Map<Text, u64>, name: Str, attributes: Attributes, line: Size)
    fails HeaderProblem {
  for (key, value) in attributes.pairs {
    if key != "length" { continue }
    length = value.to_u64() else fail :bad_line(line)
    if lengths.get_or_insert(name, length) != length { fail :conflicting_declaration(line, name) }
  }
}

fn parse_number(text: Str) -> Number? {
  match text {
    "A" => :per_alternative
    "R" => :per_allele
    "G" => :per_genotype
    "P" => :per_called_allele
    "." => :varying
    else => :fixed(try Size.of(try text.to_int()))
  }
}
