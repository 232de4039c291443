// One difference from a contig (a chromosome or a scaffold), and the standard way to write it.

// Replaces the contig's letters in start..end, counted from 0, with `letters`. As in VCF, neither
// side is ever empty, so an insertion or a deletion includes one letter that doesn't change.
pub data Variant { start: Size, end: Size, letters: List<u8> }
  where start < end and letters.size > 0

// The sequence that a bird with this variant has.
pub spec fn applied(contig: [u8], variant: Variant) -> [u8] {
  contig[..variant.start] + variant.letters + contig[variant.end..]
}

// Trimmed and left-aligned, as Tan, Abecasis and Kang (2015) define them: the two sides end with
// different letters, and start with different ones unless one side has no other. The exception is
// an insertion or a deletion at the very start, whose unchanged letter has to come after it.
pub spec fn is_standard(contig: [u8], variant: Variant) -> Bool {
  has_single_letter = variant.end - variant.start == 1 or variant.letters.size == 1
  ends_differ = contig[variant.end - 1] != variant.letters[variant.letters.size - 1]
  starts_differ = contig[variant.start] != variant.letters[0]
  (ends_differ or (variant.start == 0 and has_single_letter))
    and (starts_differ or has_single_letter)
}

// Trims the letters that both sides share, and shifts an insertion or a deletion to the left.
pub fn standardize(contig: [u8], variant: Variant) -> Variant {
  require variant.end <= contig.size
  claim result.end <= contig.size
  claim applied(contig, result) == applied(contig, variant)
  claim is_standard(contig, result)
  claim every letter in result.letters { contig.has(letter) or variant.letters.has(letter) }

  spec changed = applied(contig, variant)

  // Compare the contig with the changed sequence, from the right. Going on past the variant's own
  // start is what shifts it through a repeat.
  var old_end = variant.end, new_end = variant.start + variant.letters.size
  while min(old_end, new_end) > 1
      and contig[old_end - 1] == changed_letter(contig, variant, new_end - 1) {
    invariant every i in old_end..contig.size { contig[i] == changed[i - old_end + new_end] }

    old_end -= 1
    new_end -= 1
  }

  // Then compare from the left, leaving each side at least one letter.
  last_start = min(old_end, new_end) - 1
  var start = min(variant.start, last_start)
  while start < last_start and contig[start] == changed_letter(contig, variant, start) {
    start += 1
  }

  letters = List.filled_by(new_end - start, i => changed_letter(contig, variant, start + i))
  Variant { start, end: old_end, letters }
}

// Reads the changed sequence, up to the end of the variant, without building it.
fn changed_letter(contig: [u8], variant: Variant, at: Int) -> u8 {
  if at < variant.start { contig[at] } else { variant.letters[at - variant.start] }
}

// A sequence has just one standard variant, so two rows that mean the same are written the same.
pub proof fn standard_form_is_unique(contig: [u8], a: Variant, b: Variant) {
  require a.end <= contig.size, b.end <= contig.size
  require is_standard(contig, a), is_standard(contig, b)
  require applied(contig, a) == applied(contig, b)
  claim a == b
}
