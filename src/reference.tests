test "masked repeats, which are in lower case, read like any other letters" {
  var reference = Reference.new()
  reference.add_contig("Z", "ACgtnR")
  expect reference.contig("Z") is some(letters) and letters == "ACGTNR".bytes
  expect reference.contig("z") is none
}

test "a contig that's refused changes nothing" {
  var reference = Reference.new()
  reference.add_contig("Z", "AC")
  expect reference.add_contig("Z", "GG") fails :repeated_name("Z")
  expect reference.add_contig("W", "AC\nGT") fails :not_dna(contig: "W", position: 3)
  expect reference.contig("Z") is some(letters) and letters == "AC".bytes
  expect reference.contig("W") is none
}

fn message(problem: ContigProblem) -> Text { "{problem}" }

test message {
  :repeated_name("Z") => "the reference already has a contig named Z"
  :not_dna("W", 3)    => "position 3 of W isn't a DNA letter"
}
