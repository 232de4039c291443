// Why a row wasn't rewritten.
pub type RowProblem =
  // REF isn't what the reference has at POS.
  | reference_mismatch(in_row: Text, in_reference: Text)
  // REF starts before its contig, or ends after it.
  | outside_contig(contig_size: Size)
  // The reference has no contig with CHROM's name.
  | unknown_contig(name: Text)
  // An alternative has the same letters as REF, so it's no difference and has no leftmost position.
  | same_as_reference
  // The row doesn't have the same number of columns as the header.
  | wrong_column_count(expected: Size, found: Size)
  // POS, REF, ALT or FORMAT can't be read, or a bird has more fields than FORMAT names.
  | bad_column(name: Text)
  // The text has more than one line.
  | line_break
  // An INFO field is wrong, or one of the named bird's fields is.
  | bad_field(key: Text, bird: Text?, fault: FieldFault)
  // The row has several alternatives, and its birds list their values by local alleles (LAA).
  | local_alleles
  // The line is a #CHROM line that differs from the header's. Stop here, since the rows after it
  // would be given to the wrong birds.
  | other_table
  // ALT spells out these letters twice, so a bird's copies of them would be in different records.
  | repeated_alternative(letters: Text)
  // The header gives the row's contig another length, so the table may be of another assembly.
  | wrong_contig_length(in_header: u64, in_reference: Size)
  // As `local_alleles`, for a row that has LA and not LAA. It's a second case because the report
  // names the key, and giving the first a field for that would break the Rust jobs that match it.
  | local_alleles_in_la

// What's wrong with a field. `reserved_list` is given for a structural field too.
pub table FieldFault | description: Str {
  wrong_count        | "doesn't have as many values as its Number asks for"
  wrong_type         | "has a value that isn't of its Type"
  undeclared         | "has several values and no declaration, so it can't be split"
  bad_call           | "isn't a call of this row's alleles"
  reserved_list      | "is a list, and its Number doesn't say how to split it"
}

RowProblem is Shown {
  fn text(self) -> Text {
    match self {
      :reference_mismatch(in_row, in_reference) => {
        "REF is {in_row}, but the reference has {in_reference}"
      }
      :outside_contig(contig_size) => "REF is outside its contig, which has {contig_size} letters"
      :unknown_contig(name) => "the reference has no contig named {name}"
      :same_as_reference => "an alternative is the same as REF"
      :wrong_column_count(expected, found) => "the row has {found} columns, and not {expected}"
      :bad_column(name) => "the column {name} can't be read"
      :line_break => "the row has a line break in it"
      :bad_field(key, none, fault) => "INFO's {key} {fault.description}"
      :bad_field(key, some(bird), fault) => "{bird}'s {key} {fault.description}"
      :local_alleles => "the row has local alleles (LAA), so it can't be split"
      :local_alleles_in_la => "the row has local alleles (LA), so it can't be split"
      :other_table => "this #CHROM line starts a table with other columns"
      :repeated_alternative(letters) => "ALT has {letters} more than once"
      :wrong_contig_length(in_header, in_reference) => {
        "the header gives the contig {in_header} letters, but the reference has {in_reference}"
      }
    }
  }
}

// Why a row wasn't combined. It's a type of its own, so that a job that rewrites one table can
// still match every RowProblem.
pub type CombinedRowProblem =
  // The row couldn't be rewritten. Stop if the problem is that another table starts here.
  | bad_row(problem: RowProblem)
  // INFO or FORMAT has the key twice, and a combined line has room for just one of its values.
  | repeated_key(column: Text, key: Text)

CombinedRowProblem is Shown {
  fn text(self) -> Text {
    match self {
      :bad_row(problem) => "{problem}"
      :repeated_key(column, key) => "{column} has {key} more than once"
    }
  }
}
