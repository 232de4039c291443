// Combining several tables. shared_lines.tests has what becomes of a shared line's INFO.

import ./helpers { combined, header_of, labs, one, rewritten, two }

expect labs().header_text() == header_of([], "fortis scandens magnirostris")
expect combined([]).is_empty()

// Which records share a line, and the order of lines.

test "one variant shares a line however it was written, and whichever row came first" {
  var rows: List<(Size, Str)> = [
    (one, "1A 7 . ACA ATA,A . . . GT:AD 1/2:0,8,5"),
    (two, "1A 3 . GCA G . . . GT:PL:AD 1/1:90,9,0:0,7 ./."),
  ]
  if each(false, true) { rows.reverse() }
  expect combined(rows) == [
    "1A 3 . GCA G . . . GT:AD:PL 0/1:0,5:. 1/1:0,7:90,9,0 ./.:.:.",
    "1A 8 . C T . . . GT:AD 0/1:0,8 .:. .:.",
  ]
}

test "a table's second record of a variant goes on a second line" {
  expect combined([
    (one, "1A 7 . ACA A . . . GT 0/1"),
    (one, "1A 3 . GCA G . . . GT 0/0"),
    (two, "1A 5 . ACA A . . . GT 1/1 0|1"),
  ]) == ["1A 3 . GCA G . . . GT 0/1 1/1 0|1", "1A 3 . GCA G . . . GT 0/0 . ."]
}

test "records that aren't spelled out never share, and go by table and then by arrival" {
  alt = each("<DEL>", "*", ".", "A[Z:5[", "A.")
  call = if alt == "." { "0" } else { "1" }
  expect combined([
    (two, "1A 5 . A {alt} . . END=7 GT 0/{call} 0/0"),
    (one, "1A 5 . A {alt} . . END=9 GT {call}/{call}"),
    (two, "1A 5 . A {alt} . . END=6 GT 0/0 0/0"),
  ])
    == [
      "1A 5 . A {alt} . . END=9 GT {call}/{call} . .",
      "1A 5 . A {alt} . . END=7 GT . 0/{call} 0/0",
      "1A 5 . A {alt} . . END=6 GT . 0/0 0/0",
    ]
}

test "an all-reference row, and a change that's written letter by letter, keep their own lines" {
  var combiner = labs(birds_in_two: "scandens")
  combiner.add(one, "1A 5 . A . . . . GT 0/0")
  combiner.add(one, "1A 5 . AC TG . . . GT 0/1")
  combiner.add(two, "1A 5 . A T . . . GT 0|1")
  combiner.add(two, "1A 6 . C G . . . GT 0|1")
  expect combiner.taken() == [
    "1A 5 . A . . . . GT 0/0 .",
    "1A 5 . A T . . . GT . 0|1",
    "1A 5 . AC TG . . . GT 0/1 .",
    "1A 6 . C G . . . GT . 0|1",
  ]
}

test "contigs come in the combined header's order, and the same site on two doesn't share" {
  var combiner = labs(["##contig=<ID=Z>"], ["##contig=<ID=1A,length=12>", "##contig=<ID=Z>"])
  combiner.add(one, "1A 4 . C T . . . GT 1")
  combiner.add(two, "Z 4 . C T . . . GT 0 1")
  expect combiner.taken() == ["Z 4 . C T . . . GT . 0 1", "1A 4 . C T . . . GT 1 . ."]
}

test "taking joins only what's held" {
  var combiner = labs()
  combiner.add(one, "Z 1 . A T . . . GT 1")
  expect combiner.taken() == ["Z 1 . A T . . . GT 1 . ."]
  combiner.add(two, "Z 1 . A T . . . GT 0 1")
  expect combiner.taken() == ["Z 1 . A T . . . GT . 0 1"]
  expect combiner.taken().is_empty()
}

// FORMAT and the birds.

test "GT comes first, even if only a later table has it" {
  expect combined([(one, "Z 8 . TT T . . . AD 8,5"), (two, "Z 5 . GT G . . . GT:DP 1:7 0|1:9")])
    == ["Z 5 . GT G . . . GT:AD:DP .:8,5:. 1:.:7 0|1:.:9"]
}

test "a line has no GT if none of its records has" {
  expect combined([(two, "Z 1 . A T . . . DP:GQ 7 9:30")]) == ["Z 1 . A T . . . DP:GQ .:. 7:. 9:30"]
}

test "a FORMAT that's a dot is no key, unless a bird has a value under it" {
  (site, called) = ("Z 1 . A T . . .", "Z 1 . A T . . . GT 0/1 1/1")
  expect combined([(one, "{site} . .")]) == ["{site} . . . ."]
  expect combined([(one, "{site} . ."), (two, called)]) == ["{site} GT . 0/1 1/1"]
  expect combined([(one, "{site} . 7"), (two, called)]) == ["{site} GT:. .:7 0/1:. 1/1:."]
}

// How a row is read.

test "a row is read by the combined declarations" {
  var combiner = labs(
    ["##INFO=<ID=MQ,Number=1,Type=Integer>"],
    ["##INFO=<ID=MQ,Number=1,Type=Float>", "##FORMAT=<ID=XA,Number=A,Type=Integer>"],
  )

  combiner.add(one, "Z 1 . A C,G . . MQ=1.5 XA 3,4")
  expect combiner.taken() == ["Z 1 . A C . . MQ=1.5 XA 3 . .", "Z 1 . A G . . MQ=1.5 XA 4 . ."]
}

test "a row is read by its own table's #CHROM line" {
  var combiner = labs()
  expect combiner.add(one, "Z 1 . A T . . . GT 1 1") fails :bad_row(:wrong_column_count(10, 11))
  expect combiner.add(two, "Z 1 . A T . . . GT 1 2") fails :bad_row(
    :bad_field("GT", "magnirostris", :bad_call)
  )
  expect combiner.add(one, header_of([], "scandens magnirostris").lines()[1]) fails :bad_row(
    :other_table
  )
}

test "a row that's reported adds nothing to the line of its variant" {
  var combiner = labs([], ["##INFO=<ID=DP,Number=1,Type=Integer>"])
  expect combiner.add(one, "1A 5 . A T . . DP=abc GT 0/1") fails :bad_row(
    :bad_field("DP", none, :wrong_type)
  )
  expect combiner.add(one, "1A 5 . A T . . . GT:AD:AD 0/1:1,2:3,4") fails :repeated_key(
    "FORMAT",
    "AD",
  )
  expect combiner.add(one, "1A 5 . G T . . . GT 0/1") fails :bad_row(:reference_mismatch("G", "A"))
  combiner.add(two, "1A 5 . A T . . DP=8;AF=0.25 GT 0/1 0/0")
  expect combiner.taken() == ["1A 5 . A T . . DP=8;AF=0.25 GT . 0/1 0/0"]
}

// Repeated keys.

test "a repeated INFO key costs all of its row's records, and no others" {
  info = each("X=1;X=1", "X=1;DB;X=2", "X;X", "X;X=1")
  var combiner = labs()
  combiner.add(one, "Z 1 . A T . . X=1;x=1;XX;;.;;. GT:X 1:1")
  expect combiner.add(one, "Z 1 . A C,G . . {info} GT 1") fails :repeated_key("INFO", "X")
  expect combiner.taken() == ["Z 1 . A T . . X=1;x=1;XX;;.;;. GT:X 1:1 .:. .:."]
}

test "a repeat is found among any number of keys" {
  keys = List.filled_by(each(1, 15, 16, 17, 100), i => "K{i}")
  again = each(keys[0], keys[keys.size - 1])
  var combiner = labs()
  combiner.add(one, "Z 1 . A T . . {keys.join(";")} {keys.join(":")} 1")
  expect combiner.add(one, "Z 1 . A T . . {keys.join(";")};{again} GT 1") fails :repeated_key(
    "INFO",
    key,
  ) and key == again
  expect combiner.add(one, "Z 1 . A T . . . {keys.join(":")}:{again} 1") fails :repeated_key(
    "FORMAT",
    key,
  ) and key == again
}

test "any other reason comes before a repeated key" {
  var combiner = labs()
  expect combiner.add(one, "Z 1 . G T . . X;X GT 1") fails :bad_row(:reference_mismatch("G", "A"))
  expect combiner.add(one, "Z 1 . A T . . . GT:GT 1:1") fails :bad_row(:bad_column("FORMAT"))
  expect combiner.add(one, "#CHROM 1 . A T . . X;X GT 1") fails :bad_row(:other_table)
}

test "a table that's rewritten by itself may still repeat a key" {
  row = "1A 5 . A T . . DP=1;DP=2 GT:AD:AD 0/1:1,2:3,4"
  expect rewritten(header_of([], "fortis"), [row]) == [row]
}
