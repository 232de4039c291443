// Combines table one, which has fortis, with table two, which has scandens and magnirostris.

import ./helpers { combined, field_line, header_of, labs, one, rewritten, two }

expect labs().header_text() == header_of([], "fortis scandens magnirostris")
expect combined([]).is_empty()

test "one variant shares a line however it was written, and whichever row came first" {
  var rows: List<(Size, Str)> = [
    (one, "1A 7 . ACA ATA,A . . . GT:AD 1/2:0,8,5"),
    (two, "1A 3 . GCA G . . . GT:PL:AD 1/1:90,9,0:0,7 ./."),
  ]
  if each(false, true) { rows.reverse() }
  expect combined(rows) == [
    "1A 3 . GCA G . . . GT:AD:PL 0/1:0,5:. 1/1:0,7:90,9,0 ./.:.:.",
    "1A 8 . C T . . . GT:AD 0/1:0,8 .:. .:.",
  ]
}

test "every table's unphased calls are put in order" {
  expect combined([
    (one, "1A 7 . ACA ATA,A . . . GT:AD 1/2:0,8,5"),
    (two, "1A 8 . C T . . . GT 1/0 1|0"),
  ]) == ["1A 3 . GCA G . . . GT:AD 0/1:0,5 .:. .:.", "1A 8 . C T . . . GT:AD 0/1:0,8 0/1:. 1|0:."]
}

test "values move with their alleles if any table declares them with Number=P" {
  var combiner = labs([], ["##FORMAT=<ID=XP,Number=P,Type=Integer>"])
  combiner.add(one, "1A 8 . C T . . . GT:XP 1/0:8,5")
  combiner.add(two, "1A 8 . C T . . . GT:XP 1/0 1|0:7,4")
  expect combiner.taken() == ["1A 8 . C T . . . GT:XP 0/1:5,8 0/1:. 1|0:7,4"]
}

test "the records of a line are summed up in its first eight columns" {
  expect combined([
    (two, "1A 5 rs2;rs1 A T 30 q10 DB;MQ=40;AN=4;AC=3;AF=0.75;AD=5,15 GT 0/1 1/1"),
    (one, "1A 5 rs1 A T 9.5 PASS AC=1;AN=2;AF=0.5;DP=10;MQ=60;AD=6,4;DB GT 0/1"),
  ]) == ["1A 5 rs1;rs2 A T 30 q10 AC=4;AN=6;AF=0.666667;AD=11,19;DB GT 0/1 0/1 1/1"]

  expect combined([
    (one, "1A 5 . A T . PASS AC=1;AF=0.5 GT 0/1"),
    (two, "1A 5 . A T . . AC=.;AF=0.5 GT 0/1 1/1"),
  ]) == ["1A 5 . A T . . . GT 0/1 0/1 1/1"]
}

test "a shared line leaves out a count that a lab gave as -1, and a line of one record keeps it" {
  (info, joined) = each(
    ("DP=-1;AC=1;AN=2;AF=0.5", "AC=4;AN=6;AF=0.666667"),
    ("DP=0;AC=-1;AN=2;AF=0.5", "DP=10;AN=6"),
  )

  row = "1A 5 . A T . . {info} GT 0/1"
  expect combined([(one, row), (two, "1A 5 . A T . . DP=10;AC=3;AN=4 GT 0/1 1/1")])
    == ["1A 5 . A T . . {joined} GT 0/1 0/1 1/1"]
  expect combined([(one, row)]) == ["{row} . ."]
}

test "a table's second record of a variant goes on a second line" {
  expect combined([
    (one, "1A 7 . ACA A . . . GT 0/1"),
    (one, "1A 3 . GCA G . . . GT 0/0"),
    (two, "1A 5 . ACA A . . . GT 1/1 0|1"),
  ]) == ["1A 3 . GCA G . . . GT 0/1 1/1 0|1", "1A 3 . GCA G . . . GT 0/0 . ."]
}

test "records that aren't spelled out never share, and go by table and then by arrival" {
  alt = each("<DEL>", "*", ".", "A[Z:5[", "A.")
  call = if alt == "." { "0" } else { "1" }
  expect combined([
    (two, "1A 5 . A {alt} . . END=7 GT 0/{call} 0/0"),
    (one, "1A 5 . A {alt} . . END=9 GT {call}/{call}"),
    (two, "1A 5 . A {alt} . . END=6 GT 0/0 0/0"),
  ])
    == [
      "1A 5 . A {alt} . . END=9 GT {call}/{call} . .",
      "1A 5 . A {alt} . . END=7 GT . 0/{call} 0/0",
      "1A 5 . A {alt} . . END=6 GT . 0/0 0/0",
    ]
}

test "GT comes first, even if only a later table has it" {
  expect combined([(one, "Z 8 . TT T . . . AD 8,5"), (two, "Z 5 . GT G . . . GT:DP 1:7 0|1:9")])
    == ["Z 5 . GT G . . . GT:AD:DP .:8,5:. 1:.:7 0|1:.:9"]
}

test "a line has no GT if none of its records has" {
  expect combined([(two, "Z 1 . A T . . . DP:GQ 7 9:30")]) == ["Z 1 . A T . . . DP:GQ .:. 7:. 9:30"]
}

test "a FORMAT that's a dot is no key, unless a bird has a value under it" {
  (site, called) = ("Z 1 . A T . . .", "Z 1 . A T . . . GT 0/1 1/1")
  expect combined([(one, "{site} . .")]) == ["{site} . . . ."]
  expect combined([(one, "{site} . ."), (two, called)]) == ["{site} GT . 0/1 1/1"]
  expect combined([(one, "{site} . 7"), (two, called)]) == ["{site} GT:. .:7 0/1:. 1/1:."]
}

test "contigs come in the combined header's order, and the same site on two doesn't share" {
  var combiner = labs(["##contig=<ID=Z>"], ["##contig=<ID=1A,length=12>", "##contig=<ID=Z>"])
  combiner.add(one, "1A 4 . C T . . . GT 1")
  combiner.add(two, "Z 4 . C T . . . GT 0 1")
  expect combiner.taken() == ["Z 4 . C T . . . GT . 0 1", "1A 4 . C T . . . GT 1 . ."]
}

test "taking joins only what's held" {
  var combiner = labs()
  combiner.add(one, "Z 1 . A T . . . GT 1")
  expect combiner.taken() == ["Z 1 . A T . . . GT 1 . ."]
  combiner.add(two, "Z 1 . A T . . . GT 0 1")
  expect combiner.taken() == ["Z 1 . A T . . . GT . 0 1"]
  expect combiner.taken().is_empty()
}

test "a row is read by the combined declarations" {
  var combiner = labs(
    ["##INFO=<ID=MQ,Number=1,Type=Integer>"],
    ["##INFO=<ID=MQ,Number=1,Type=Float>", "##FORMAT=<ID=XA,Number=A,Type=Integer>"],
  )

  combiner.add(one, "Z 1 . A C,G . . MQ=1.5 XA 3,4")
  expect combiner.taken() == ["Z 1 . A C . . MQ=1.5 XA 3 . .", "Z 1 . A G . . MQ=1.5 XA 4 . ."]
}

test "a row that's reported adds nothing to the line of its variant" {
  var combiner = labs([], ["##INFO=<ID=DP,Number=1,Type=Integer>"])
  expect combiner.add(one, "1A 5 . A T . . DP=abc GT 0/1") fails :bad_row(
    :bad_field("DP", none, :wrong_type)
  )
  expect combiner.add(one, "1A 5 . A T . . . GT:AD:AD 0/1:1,2:3,4") fails :repeated_key(
    "FORMAT",
    "AD",
  )
  expect combiner.add(one, "1A 5 . G T . . . GT 0/1") fails :bad_row(:reference_mismatch("G", "A"))
  combiner.add(two, "1A 5 . A T . . DP=8;AF=0.25 GT 0/1 0/0")
  expect combiner.taken() == ["1A 5 . A T . . DP=8;AF=0.25 GT . 0/1 0/0"]
}

test "a repeated INFO key costs all of its row's records, and no others" {
  info = each("X=1;X=1", "X=1;DB;X=2", "X;X", "X;X=1")
  var combiner = labs()
  combiner.add(one, "Z 1 . A T . . X=1;x=1;XX;;.;;. GT:X 1:1")
  expect combiner.add(one, "Z 1 . A C,G . . {info} GT 1") fails :repeated_key("INFO", "X")
  expect combiner.taken() == ["Z 1 . A T . . X=1;x=1;XX;;.;;. GT:X 1:1 .:. .:."]
}

test "a repeat is found among any number of keys" {
  keys = List.filled_by(each(1, 15, 16, 17, 100), i => "K{i}")
  again = each(keys[0], keys[keys.size - 1])
  var combiner = labs()
  combiner.add(one, "Z 1 . A T . . {keys.join(";")} {keys.join(":")} 1")
  expect combiner.add(one, "Z 1 . A T . . {keys.join(";")};{again} GT 1") fails :repeated_key(
    "INFO",
    key,
  ) and key == again
  expect combiner.add(one, "Z 1 . A T . . . {keys.join(":")}:{again} 1") fails :repeated_key(
    "FORMAT",
    key,
  ) and key == again
}

test "any other reason comes before a repeated key" {
  var combiner = labs()
  expect combiner.add(one, "Z 1 . G T . . X;X GT 1") fails :bad_row(:reference_mismatch("G", "A"))
  expect combiner.add(one, "Z 1 . A T . . . GT:GT 1:1") fails :bad_row(:bad_column("FORMAT"))
  expect combiner.add(one, "#CHROM 1 . A T . . X;X GT 1") fails :bad_row(:other_table)
}

test "a row is read by its own table's #CHROM line" {
  var combiner = labs()
  expect combiner.add(one, "Z 1 . A T . . . GT 1 1") fails :bad_row(:wrong_column_count(10, 11))
  expect combiner.add(two, "Z 1 . A T . . . GT 1 2") fails :bad_row(
    :bad_field("GT", "magnirostris", :bad_call)
  )
  expect combiner.add(one, header_of([], "scandens magnirostris").lines()[1]) fails :bad_row(
    :other_table
  )
}

test "a table that's rewritten by itself may still repeat a key" {
  row = "1A 5 . A T . . DP=1;DP=2 GT:AD:AD 0/1:1,2:3,4"
  expect rewritten(header_of([], "fortis"), [row]) == [row]
}

// Combines two tables' records of `3 GCA G` under these header lines, and returns their INFO.
fn shared_info(in_one: [Text], in_two: [Text], first: Str, second: Str) -> Text {
  var combiner = labs(in_one, in_two)
  combiner.add(one, "1A 3 . GCA G . . {first} GT 0/1")
  combiner.add(two, "1A 3 . GCA G . . {second} GT 0/1 1/1")
  [line] = combiner.taken() else panic("the records share a line")
  line.split(' ').list()[7]
}

test "an Integer that isn't summed is left out of a shared line, though the labs agree on it" {
  lines: List<Text> = [
    "##INFO=<ID=MLEAC,Number=A,Type=Integer>",
    "##INFO=<ID=AO,Number=A,Type=Integer>",
    "##INFO=<ID=DP4,Number=4,Type=Integer>",
    "##INFO=<ID=MQ,Number=1,Type=Integer>",
    "##INFO=<ID=END,Number=1,Type=Integer>",
    "##INFO=<ID=MLEAF,Number=A,Type=Float>",
    "##INFO=<ID=DB,Number=0,Type=Flag>",
  ]
  row = "1A 5 . A T . . AC=1;AN=2;DP=10;MLEAC=1;MLEAF=0.5;AO=5;DP4=2,3,2,3;MQ=60;END=5;DB GT 0/1"
  var combiner = labs(lines, lines)
  combiner.add(one, row)
  combiner.add(two, "{row} 0/0")
  expect combiner.taken()
    == ["1A 5 . A T . . AC=2;AN=4;DP=20;MLEAF=0.5;MQ=60;END=5;DB GT 0/1 0/1 0/0"]

  combiner.add(one, row)
  expect combiner.taken() == ["{row} . ."]
}

test "it's the combined header that says whether a key is an Integer" {
  (svlen, ao) =
    (field_line("INFO", "SVLEN", "A", "Integer"), field_line("INFO", "AO", "A", "Integer"))
  info = "SVLEN=2;AO=5"
  expect shared_info([svlen], [svlen, ao], info, info) == "SVLEN=2"
  expect shared_info([svlen], [svlen], info, info) == info
  expect shared_info([ao], [field_line("INFO", "AO", "A", "Float")], info, info) == info
}

test "whatever a count is called, a shared line has the labs' total or nothing" {
  key = each("AC", "AN", "DP", "AD", "AO", "RO", "MQ0", "CN", "end", "SVLEN2", "X")
  (number, size) = each(("1", 1), ("A", 1), ("R", 2), ("G", 3), ("4", 4), ("P", 2))
  var headers: List<List<Text>> = [[], []]
  headers[each(one, two)].push(field_line("INFO", key, number, "Integer"))

  other = each(5, 7)
  entries = [5, other, 5 + other].map(n => "{key}={List.filled(size, "{n}").join(",")}")
  info = shared_info(headers[one], headers[two], entries[0], entries[1])
  expect info == "." or info == entries[2]
}

test "an AF or a sum that wouldn't fit its declaration is left out, and nothing else is" {
  (declared, first, second, joined) = each(
    (
      field_line("INFO", "AF", "R", "Float"),
      "AC=1;AN=2;AF=0.5,0.5",
      "AC=2;AN=2;AF=0,1",
      "AC=3;AN=4",
    ),
    (field_line("INFO", "AF", "A", "Integer"), "AC=1;AN=2;AF=1", "AC=2;AN=2;AF=1", "AC=3;AN=4"),
    (
      field_line("INFO", "AF", "1", "Float"),
      "AC=1;AN=2;AF=0.5",
      "AC=2;AN=2;AF=1",
      "AC=3;AN=4;AF=0.750000",
    ),
    (field_line("INFO", "DP", "1", "Character"), "DP=7", "DP=7", "."),
    (field_line("INFO", "DP", "1", "Character"), "DP=7", "DP=2", "DP=9"),
    (field_line("INFO", "AN", "1", "Character"), "AC=1;AN=8;AF=.", "AC=3;AN=8", "AC=4;AF=0.250000"),
  )

  var combiner = labs([declared], [declared])
  combiner.add(one, "1A 5 . A T . . {first} GT 0/1")
  combiner.add(two, "1A 5 . A T . . {second} GT 1/1 ./.")
  lines = combiner.taken()
  expect lines == ["1A 5 . A T . . {joined} GT 0/1 1/1 ./."]
  expect rewritten(combiner.header_text(), lines) == lines
}

test "however a field is declared, a combined table is rewritten unchanged" {
  column = each("INFO", "FORMAT")
  key = each("AC", "AN", "AF", "DP", "AD", "END", "SVLEN", "MQ", "PL", "X", ".")
  number = each("0", "1", "2", "A", "R", "G", "P", ".")
  value_type = each("Integer", "Float", "Flag", "Character", "String")
  var combiner = labs([], [field_line(column, key, number, value_type)])

  // The other keys let AF be worked out, or else aren't kept on a shared line.
  others = if key == "AF" { ["AC=1;AN=4", "AC=2;AN=4"] } else { ["Y=1", "Y=2"] }
  for site in ["5 . A T", "9 . AG AT", "7 . ACA A,ATA", "5 . A <DEL>", "5 . A ."] {
    for values in ["", ".", "2", "7", "0.5", "7,7", "7,.", "7,7,7", "7,7,7,7,7,7"] {
      entry = if values == "" { Text(key) } else { "{key}={values}" }
      for table_index, call in ["0/0", "0 ./."] {
        fields = if column == "INFO" {
          "{entry};{others[table_index]} GT {call}"
        } else if table_index == one {
          "{others[one]} {key} {values}"
        } else {
          "{others[two]} GT {call}"
        }

        // Many of these rows don't fit the declaration themselves.
        combiner.add(table_index, "1A {site} . . {fields}") catch :bad_row(:bad_field(_, _, _)) {}
      }

      lines = combiner.taken()
      expect rewritten(combiner.header_text(), lines) == lines
    }
  }
}

test "an empty INFO fits a header that declares a field named with a dot" {
  var combiner = labs([field_line("INFO", ".", "1", "Integer")])
  combiner.add(one, "1A 5 . A T . . X=1 GT 0/1")
  combiner.add(two, "1A 5 . A T . . X=2 GT 1/1 0/0")
  lines = combiner.taken()
  expect lines == ["1A 5 . A T . . . GT 0/1 1/1 0/0"]
  expect rewritten(combiner.header_text(), lines) == lines
}
