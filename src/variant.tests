// Takes and returns a variant as VCF writes it, with a position that counts from 1.
fn rewritten(contig: Str, position: Int, from: Str, to: Str) -> Text {
  start = position - 1
  expect contig[start..start + from.size] == from
  variant = standardize(contig, Variant { start, end: start + from.size, letters: copy to.bytes })
  "{variant.start + 1} {contig[variant.start..variant.end]} {variant.letters.utf8_lossy()}"
}

test "shared letters are trimmed from both ends" {
  expect rewritten("GATTC", 2, "A", "C") == "2 A C"
  expect rewritten("GATTC", 1, "GATT", "GCTT") == "2 A C"
  expect rewritten("GATTC", 1, "GATTC", "GCTGC") == "2 ATT CTG"
  expect rewritten("GATTC", 1, "GATT", "GCT") == "2 AT C"
}

test "each way to delete one unit of a repeat gives the leftmost" {
  (position, from, to) =
    each((8, "CAG", "G"), (6, "CAC", "C"), (3, "GCACA", "GCA"), (2, "GGCA", "GG"))
  expect rewritten("GGGCACACAGGG", position, from, to) == "3 GCA G"
}

test "an insertion is rotated as it shifts" {
  expect rewritten("TCAGCAGCT", 8, "C", "CAGC") == "1 T TCAG"
}

test "at the start of a contig, the unchanged letter comes after the change" {
  expect rewritten("AAAC", 2, "AA", "A") == "1 AA A"
  expect rewritten("CACAT", 2, "ACA", "A") == "1 CAC C"
  expect rewritten("CACAT", 4, "A", "ACA") == "1 C CAC"
  expect rewritten("A", 1, "A", "TA") == "1 A TA"
}

fn words(size: Size) -> List<List<u8>> {
  List.filled_by(1 << size, bits => {
    List.filled_by(size, i => if (bits >> i) % 2 == 0 { u8('A') } else { u8('C') })
  })
}

test "all the variants that give one sequence get one form, which gives it too" {
  contig = words(5)[each(0..32)]
  var forms = Map<List<u8>, Variant>()
  for start in 0..contig.size {
    for end in start + 1..=contig.size {
      for letters in words(1) + words(2) + words(3) {
        sequence = contig[..start] + letters + contig[end..]
        form = standardize(contig, Variant { start, end, letters })
        expect contig[..form.start] + form.letters + contig[form.end..] == sequence
        expect forms.get_or_insert(sequence, form) == form
      }
    }
  }
}
