// Rewriting one table. The rules that need more tests each have a file in tests/.

import ./tests/helpers { header_of, rewritten, table_with }

const declarations: List<Text> = [
  "##contig=<ID=Z>",
  "##contig=<ID=1A>",
  "##INFO=<ID=AC,Number=A,Type=Integer>",
]

const sites_header = header_of(declarations)

expect Normalizer.new(sites_header).header_text() == sites_header
expect rewritten(sites_header, []).is_empty()

// Splitting a row.

test "each alternative moves by itself, past other rows, and its values go with it" {
  expect rewritten(sites_header, ["1A 5 a A T . . AC=1", "1A 7 b ACA ATA,A,ACACA . . AC=2,3,4"])
    == [
      "1A 3 b G GCA . . AC=4",
      "1A 3 b GCA G . . AC=3",
      "1A 5 a A T . . AC=1",
      "1A 8 b C T . . AC=2",
    ]
}

test "a deletion may move over the bird's other variant, and leaves its * behind" {
  rows: List<Text> = [
    "1A 5 . A T . . . GT 1|0",
    "1A 7 . ACA A . . . GT 1|0",
    "1A 8 . C T,* . . . GT 2|1",
  ]
  expect rewritten(header_of([], "fortis"), rows) == [
    "1A 3 . GCA G . . . GT 1|0",
    "1A 5 . A T . . . GT 1|0",
    "1A 8 . C * . . . GT 1|0",
    "1A 8 . C T . . . GT 0|1",
  ]
}

test "each of a repeat's many alternatives gets its own calls and counts" {
  count = each(6, 12, 120)
  numbers = List.filled_by(count, i => "{i + 1}").join(",")
  insertions = List.filled_by(count, i => "G" + "CA".repeat(i + 1)).join(",")
  var normalizer = table_with([], "cock hen")
  normalizer.add(
    "1A 3 . G {insertions} . . AC={numbers} GT:AD:PL {count - 2}|{count}:0,{numbers} .:.:0,{numbers}"
  )

  expect normalizer.taken() == List.filled_by(count, i => {
    n = i + 1
    cock = "{Int(n == count - 2)}|{Int(n == count)}:0,{n}"
    "1A 3 . G G{"CA".repeat(n)} . . AC={n} GT:AD:PL {cock} .:.:0,{n}"
  })
}

test "a hen whose unknown call is written ./. doesn't cost the cock his row" {
  var normalizer = table_with([], "cock hen")
  start = "1A 5 . A T,G . . . GT:PL 0/1:10,0,20,30,40,50"
  normalizer.add("{start} ./.:0,1,2")
  expect normalizer.taken()
    == ["1A 5 . A G . . . GT:PL 0/0:10,30,50 ./.:0,2", "1A 5 . A T . . . GT:PL 0/1:10,0,20 ./.:0,1"]

  hen = each("./1:0,1,2", "./.:0,1,2,3")
  expect normalizer.add("{start} {hen}") fails :bad_field("PL", "hen", :wrong_count)
}

// The order of records.

test "contigs come in the header's order, and then by name" {
  rows: List<Text> = [
    "Z 2 . A T . . .", "Z 10 . G T . . .", "1A 1 . G T . . .", "Un1 2 . G T . . .",
    "Un2 1 . G T . . .",
  ]
  expect rewritten(sites_header, rows.reversed()) == rows
}

test "rows that turn out to be the same variant are both kept, in their order" {
  expect rewritten(sites_header, ["1A 7 b ACA A . . .", "1A 4 a CAC C . . ."])
    == ["1A 3 b GCA G . . .", "1A 3 a GCA G . . ."]
}

// Letters, and alternatives that repeat.

test "an ambiguity code is read in either case, and matches only itself" {
  code = each("N", "R", "Y", "S", "W", "K", "M", "B", "D", "H", "V")
  written = each(Text(code), code.lower_ascii())
  var normalizer = table_with(declarations)
  normalizer.reference.add_contig("W", "A{code.lower_ascii()}")
  normalizer.add("W 2 . {written} A . . .")
  normalizer.add("W 1 . A {written} . . .")
  expect normalizer.taken() == ["W 1 . A {code} . . .", "W 2 . {code} A . . ."]
  expect normalizer.add("1A 5 . {written} C . . .") fails :reference_mismatch(_, "A")
}

test "a bird's two copies of T aren't shared out between two records" {
  var normalizer = table_with([], "fortis")
  expect normalizer.add("1A 5 . A T,T . . . GT 1/2") fails :repeated_alternative("T")
  expect normalizer.add("1A 5 . A T,G,t . . . GT 1/3") fails :repeated_alternative("T")
  expect normalizer.taken().is_empty()
}

test "an alternative that isn't spelled out may repeat" {
  alt = each("<DEL>", "*", "A[Z:5[")
  var normalizer = table_with([], "fortis")
  normalizer.add("1A 5 . A {alt},{alt} . . SVLEN=2,4 GT 1/2")
  expect normalizer.taken()
    == ["1A 5 . A {alt} . . SVLEN=2 GT 0/1", "1A 5 . A {alt} . . SVLEN=4 GT 0/1"]
}

// Rows that are reported.

test "a row that's reported adds nothing, and the rows around it are kept" {
  var normalizer = table_with(declarations)
  normalizer.add("1A 1 . G T . . .")
  expect normalizer.add("1A 4 . T C . . .") fails :reference_mismatch("T", "C")
  expect normalizer.add("W 4 . C T . . .") fails :unknown_contig("W")
  expect normalizer.add("1A 4 . C T,c . . .") fails :same_as_reference
  normalizer.add("1A 2 . G T . . .")
  expect normalizer.taken() == ["1A 1 . G T . . .", "1A 2 . G T . . ."]
  expect normalizer.taken().is_empty()
}

test "a second table's #CHROM line has a reason of its own, unless it's the same as the first" {
  var normalizer = table_with([], "fortis scandens")
  normalizer.add("1A 5 . A T . . . GT 0/0 1/1")
  columns = "#CHROM POS ID REF ALT QUAL FILTER INFO FORMAT"
  expect normalizer.add("{columns} {each("scandens fortis", "fortis")}") fails :other_table
  expect normalizer.add("{columns} fortis scandens") fails :bad_column("POS")
  expect normalizer.taken() == ["1A 5 . A T . . . GT 0/0 1/1"]
}
