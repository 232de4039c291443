// What a line that several tables' records share has in its first eight columns, and above all in
// its INFO.

import ./helpers { combined, field_line, labs, one, rewritten, two }

// Combines two tables' records of `3 GCA G` under these header lines, and returns their INFO.
fn shared_info(in_one: [Text], in_two: [Text], first: Str, second: Str) -> Text {
  var combiner = labs(in_one, in_two)
  combiner.add(one, "1A 3 . GCA G . . {first} GT 0/1")
  combiner.add(two, "1A 3 . GCA G . . {second} GT 0/1 1/1")
  [line] = combiner.taken() else panic("the records share a line")
  line.split(' ').list()[7]
}

test "the records of a line are summed up in its first eight columns" {
  expect combined([
    (two, "1A 5 rs2;rs1 A T 30 q10 DB;MQ=40;AN=4;AC=3;AF=0.75;AD=5,15 GT 0/1 1/1"),
    (one, "1A 5 rs1 A T 9.5 PASS AC=1;AN=2;AF=0.5;DP=10;MQ=60;AD=6,4;DB GT 0/1"),
  ]) == ["1A 5 rs1;rs2 A T 30 q10 AC=4;AN=6;AF=0.666667;AD=11,19;DB GT 0/1 0/1 1/1"]

  expect combined([
    (one, "1A 5 . A T . PASS AC=1;AF=0.5 GT 0/1"),
    (two, "1A 5 . A T . . AC=.;AF=0.5 GT 0/1 1/1"),
  ]) == ["1A 5 . A T . . . GT 0/1 0/1 1/1"]
}

// Counts.

test "a shared line leaves out a count that a lab gave as -1, and a line of one record keeps it" {
  (info, joined) = each(
    ("DP=-1;AC=1;AN=2;AF=0.5", "AC=4;AN=6;AF=0.666667"),
    ("DP=0;AC=-1;AN=2;AF=0.5", "DP=10;AN=6"),
  )

  row = "1A 5 . A T . . {info} GT 0/1"
  expect combined([(one, row), (two, "1A 5 . A T . . DP=10;AC=3;AN=4 GT 0/1 1/1")])
    == ["1A 5 . A T . . {joined} GT 0/1 0/1 1/1"]
  expect combined([(one, row)]) == ["{row} . ."]
}

test "an Integer that isn't summed is left out of a shared line, though the labs agree on it" {
  lines: List<Text> = [
    "##INFO=<ID=MLEAC,Number=A,Type=Integer>",
    "##INFO=<ID=AO,Number=A,Type=Integer>",
    "##INFO=<ID=DP4,Number=4,Type=Integer>",
    "##INFO=<ID=MQ,Number=1,Type=Integer>",
    "##INFO=<ID=END,Number=1,Type=Integer>",
    "##INFO=<ID=MLEAF,Number=A,Type=Float>",
    "##INFO=<ID=DB,Number=0,Type=Flag>",
  ]
  row = "1A 5 . A T . . AC=1;AN=2;DP=10;MLEAC=1;MLEAF=0.5;AO=5;DP4=2,3,2,3;MQ=60;END=5;DB GT 0/1"
  var combiner = labs(lines, lines)
  combiner.add(one, row)
  combiner.add(two, "{row} 0/0")
  expect combiner.taken()
    == ["1A 5 . A T . . AC=2;AN=4;DP=20;MLEAF=0.5;MQ=60;END=5;DB GT 0/1 0/1 0/0"]

  combiner.add(one, row)
  expect combiner.taken() == ["{row} . ."]
}

test "it's the combined header that says whether a key is an Integer" {
  (svlen, ao) =
    (field_line("INFO", "SVLEN", "A", "Integer"), field_line("INFO", "AO", "A", "Integer"))
  info = "SVLEN=2;AO=5"
  expect shared_info([svlen], [svlen, ao], info, info) == "SVLEN=2"
  expect shared_info([svlen], [svlen], info, info) == info
  expect shared_info([ao], [field_line("INFO", "AO", "A", "Float")], info, info) == info
}

test "whatever a count is called, a shared line has the labs' total or nothing" {
  key = each("AC", "AN", "DP", "AD", "AO", "RO", "MQ0", "CN", "end", "SVLEN2", "X")
  (number, size) = each(("1", 1), ("A", 1), ("R", 2), ("G", 3), ("4", 4), ("P", 2))
  var headers: List<List<Text>> = [[], []]
  headers[each(one, two)].push(field_line("INFO", key, number, "Integer"))

  other = each(5, 7)
  entries = [5, other, 5 + other].map(n => "{key}={List.filled(size, "{n}").join(",")}")
  info = shared_info(headers[one], headers[two], entries[0], entries[1])
  expect info == "." or info == entries[2]
}

// Every line fits its header.

test "an AF or a sum that wouldn't fit its declaration is left out, and nothing else is" {
  (declared, first, second, joined) = each(
    (
      field_line("INFO", "AF", "R", "Float"),
      "AC=1;AN=2;AF=0.5,0.5",
      "AC=2;AN=2;AF=0,1",
      "AC=3;AN=4",
    ),
    (field_line("INFO", "AF", "A", "Integer"), "AC=1;AN=2;AF=1", "AC=2;AN=2;AF=1", "AC=3;AN=4"),
    (
      field_line("INFO", "AF", "1", "Float"),
      "AC=1;AN=2;AF=0.5",
      "AC=2;AN=2;AF=1",
      "AC=3;AN=4;AF=0.750000",
    ),
    (field_line("INFO", "DP", "1", "Character"), "DP=7", "DP=7", "."),
    (field_line("INFO", "DP", "1", "Character"), "DP=7", "DP=2", "DP=9"),
    (field_line("INFO", "AN", "1", "Character"), "AC=1;AN=8;AF=.", "AC=3;AN=8", "AC=4;AF=0.250000"),
  )

  var combiner = labs([declared], [declared])
  combiner.add(one, "1A 5 . A T . . {first} GT 0/1")
  combiner.add(two, "1A 5 . A T . . {second} GT 1/1 ./.")
  lines = combiner.taken()
  expect lines == ["1A 5 . A T . . {joined} GT 0/1 1/1 ./."]
  expect rewritten(combiner.header_text(), lines) == lines
}

test "an empty INFO fits a header that declares a field named with a dot" {
  var combiner = labs([field_line("INFO", ".", "1", "Integer")])
  combiner.add(one, "1A 5 . A T . . X=1 GT 0/1")
  combiner.add(two, "1A 5 . A T . . X=2 GT 1/1 0/0")
  lines = combiner.taken()
  expect lines == ["1A 5 . A T . . . GT 0/1 1/1 0/0"]
  expect rewritten(combiner.header_text(), lines) == lines
}

test "however a field is declared, a combined table is rewritten unchanged" {
  column = each("INFO", "FORMAT")
  key = each("AC", "AN", "AF", "DP", "AD", "END", "SVLEN", "MQ", "PL", "X", ".")
  number = each("0", "1", "2", "A", "R", "G", "P", ".")
  value_type = each("Integer", "Float", "Flag", "Character", "String")
  var combiner = labs([], [field_line(column, key, number, value_type)])

  // The other keys let AF be worked out, or else aren't kept on a shared line.
  others = if key == "AF" { ["AC=1;AN=4", "AC=2;AN=4"] } else { ["Y=1", "Y=2"] }
  for site in ["5 . A T", "9 . AG AT", "7 . ACA A,ATA", "5 . A <DEL>", "5 . A ."] {
    for values in ["", ".", "2", "7", "0.5", "7,7", "7,.", "7,7,7", "7,7,7,7,7,7"] {
      entry = if values == "" { Text(key) } else { "{key}={values}" }
      for table_index, call in ["0/0", "0 ./."] {
        fields = if column == "INFO" {
          "{entry};{others[table_index]} GT {call}"
        } else if table_index == one {
          "{others[one]} {key} {values}"
        } else {
          "{others[two]} GT {call}"
        }

        // Many of these rows don't fit the declaration themselves.
        combiner.add(table_index, "1A {site} . . {fields}") catch :bad_row(:bad_field(_, _, _)) {}
      }

      lines = combiner.taken()
      expect rewritten(combiner.header_text(), lines) == lines
    }
  }
}
