import ../tests/helpers { header_of }

const declarations: List<Text> = [
  "##INFO=<ID=AC,Number=A,Type=Integer>",
  "##INFO=<ID=AN,Number=1,Type=Integer>",
  "##INFO=<ID=DB,Number=0,Type=Flag>",
  "##FORMAT=<ID=AD,Number=R,Type=Integer>",
  "##FORMAT=<ID=PL,Number=G,Type=Integer>",
  "##FORMAT=<ID=PSL,Number=P,Type=String>",
]

const header_text = header_of(declarations, "cock hen")

// Takes and returns spaces in place of tabs.
fn split(line: Str) -> List<Text> {
  text = line.replace(" ", "\t")
  row = Row.parse(text, Header.parse(header_text))
  List.filled_by(row.sites.size, i => row.record_for(i + 1, row.sites[i]).replace("\t", " "))
}

test "each bird keeps its own call and counts, at its own ploidy" {
  expect split(
    "Z 5 v1 A C,G 50 PASS AC=1,2;DB;AN=3 GT:AD:PL 1/2:1,8,9:90,80,70,60,0,50 2:0,1,7:99,88,0"
  )
    == [
      "Z 5 v1 A C 50 PASS AC=1;DB;AN=3 GT:AD:PL 0/1:1,8:90,80,70 0:0,1:99,88",
      "Z 5 v1 A G 50 PASS AC=2;DB;AN=3 GT:AD:PL 0/1:1,9:90,60,50 1:0,7:99,0",
    ]
}

test "fields that are missing or left out stay so" {
  expect split("Z 5 . A C,G . . . GT:AD:PL ./.:. .")
    == ["Z 5 . A C . . . GT:AD:PL ./.:. .", "Z 5 . A G . . . GT:AD:PL ./.:. ."]
}

test "a row with one alternative or none comes back as it was" {
  alt = each("C", ".", "*", "<del>", "A[z:5[", "]z:5]A", "A.", ".A")
  line = "Z 5 . A {alt} . . NOTE=;X=a=b AD 3,0 ."
  expect split(line + each("", "\n", "\r\n")) == [line]
}

expect split("Z 5 . ac aT . . . GT 0 1") == ["Z 5 . AC AT . . . GT 0 1"]

test "a column that can't be read is named" {
  expect split("Z five . A C . . . GT 0 1") fails :bad_column("POS")
  expect split("Z 5 . {each("", ".", "A,C")} C . . . GT 0 1") fails :bad_column("REF")
  expect split("Z 5 . A {each("", "C,", "C,.", "-", "DEL")} . . . GT 0 0") fails :bad_column("ALT")
  expect split("Z 5 . A C . . . AD:GT . .") fails :bad_column("FORMAT")
  expect split("Z 5 . A C . . . GT 0 1:9") fails :bad_column("hen")
}

test "a wrong field is named, with its bird" {
  expect split("Z 5 . A C,G . . AC=1 GT 0 1") fails :bad_field("AC", none, :wrong_count)
  expect split("Z 5 . A C . . . GT 0/2 1") fails :bad_field("GT", "cock", :bad_call)
  expect split("Z 5 . A . . . . GT 0/0 1") fails :bad_field("GT", "hen", :bad_call)
  expect split("Z 5 . A C . . . GT:PL 0/0:0,1,2 0:0,1,2") fails :bad_field(
    "PL",
    "hen",
    :wrong_count,
  )
}

test "a missing or extra bird is refused, since the others might be in the wrong columns" {
  expect split("Z 5 . A C . . . GT 0") fails :wrong_column_count(11, 10)
  expect split("Z 5 . A C . . . GT 0 1 1") fails :wrong_column_count(11, 12)
}

expect split("Z 5 v1\nv2 A C . . . GT 0 1") fails :line_break

test "a call says how many values a bird has just when one of its alleles is known" {
  alleles = List.filled_by(each(1..=3), _ => each(".", "0", "2"))
  call = alleles.join(each("/", "|"))
  (key, counts) = each(("PL", [3, 6, 10]), ("PSL", [1, 2, 3]))
  ploidy = each(1..=3)
  line = "Z 5 . A C,G . . . GT:{key} . {call}:{List.filled(counts[ploidy - 1], "7").join(",")}"
  if ploidy == alleles.size or alleles.all(allele => allele == ".") {
    expect split(line).size == 2
  } else {
    expect split(line) fails :bad_field(named, "hen", :wrong_count) and named == key
  }
}

test "a #CHROM line is another table's if it's cut short, or has any other birds" {
  first = "#CHROM POS ID REF ALT QUAL FILTER INFO FORMAT cock hen"
  kept = first.words().list()[..each(1..=9)]
  birds = List.filled_by(each(0..=3), _ => each("cock", "hen", ""))
  line = (kept + birds).join(" ")
  ending = each("", "\n", "\r\n")
  if line == first {
    expect split(line + ending) fails :bad_column("POS")
  } else {
    expect split(line + ending) fails :other_table
  }
}

test "a #CHROM line may have lost its tabs, but a longer word doesn't start one" {
  header = Header.parse(header_text)
  expect Row.parse("#CHROM POS ID REF ALT QUAL FILTER INFO", header) fails :other_table
  expect Row.parse(each("#CHROMOSOME Z", "##source=b"), header) fails :wrong_column_count(11, 1)
}
