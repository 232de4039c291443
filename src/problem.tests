fn message(problem: RowProblem) -> Text { "{problem}" }

test message {
  :reference_mismatch("G", "T")           => "REF is G, but the reference has T"
  :outside_contig(12)                     => "REF is outside its contig, which has 12 letters"
  :unknown_contig("W")                    => "the reference has no contig named W"
  :same_as_reference                      => "an alternative is the same as REF"
  :bad_column("POS")                      => "the column POS can't be read"
  :line_break                             => "the row has a line break in it"
  :wrong_column_count(11, 10)             => "the row has 10 columns, and not 11"
  :bad_field("AC", none, :wrong_type)     => "INFO's AC has a value that isn't of its Type"
  :bad_field("AC", none, :wrong_count)    => "INFO's AC doesn't have as many values as its Number asks for"
  :bad_field("X", none, :undeclared)      => "INFO's X has several values and no declaration, so it can't be split"
  :bad_field("GT", "fortis", :bad_call)   => "fortis's GT isn't a call of this row's alleles"
  :bad_field("AD", "hen", :reserved_list) => "hen's AD is a list, and its Number doesn't say how to split it"
  :local_alleles                          => "the row has local alleles (LAA), so it can't be split"
  :local_alleles_in_la                    => "the row has local alleles (LA), so it can't be split"
  :other_table                            => "this #CHROM line starts a table with other columns"
  :repeated_alternative("T")              => "ALT has T more than once"
  :wrong_contig_length(500, 12)           => "the header gives the contig 500 letters, but the reference has 12"
}

expect "{CombinedRowProblem.bad_row(:line_break)}" == "the row has a line break in it"
expect "{CombinedRowProblem.repeated_key("FORMAT", "AD")}" == "FORMAT has AD more than once"
