// Why a row wasn't rewritten.
pub type RowProblem =
  // REF isn't what the reference has at POS.
  | reference_mismatch(in_row: Text, in_reference: Text)
  // REF starts before its contig, or ends after it.
  | outside_contig(contig_size: Size)
  // An alternative has the same letters as REF, so it's no difference and has no leftmost position.
  | same_as_reference

RowProblem is Shown {
  fn text(self) -> Text {
    match self {
      :reference_mismatch(in_row, in_reference) => {
        "REF is {in_row}, but the reference has {in_reference}"
      }
      :outside_contig(contig_size) => "REF is outside its contig, which has {contig_size} letters"
      :same_as_reference => "an alternative is the same as REF"
    }
  }
}
