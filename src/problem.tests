fn message(problem: RowProblem) -> Text { "{problem}" }

test message {
  :reference_mismatch("G", "T")         => "REF is G, but the reference has T"
  :outside_contig(12)                   => "REF is outside its contig, which has 12 letters"
  :wrong_column_count(11, 10)           => "the row has 10 columns, and not 11"
  :bad_field("AC", none, :wrong_type)   => "INFO's AC has a value that isn't of its Type"
  :bad_field("GT", "fortis", :bad_call) => "fortis's GT isn't a call of this row's alleles"
}
