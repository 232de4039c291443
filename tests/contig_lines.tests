// A ##contig line's length keeps out the rows of another assembly.

import ../finch { Combiner, Normalizer }
import ../src/combined_header { CombineProblem }
import ./helpers { header_of, labs, one, table_with, two }

// The length that's declared.

test "a REF that matches by chance isn't accepted on a contig of another length" {
  var normalizer = table_with(["##contig=<ID=1A,length=500>", "##contig=<ID=Z,length=10>"], "hen")
  expect normalizer.add("1A 5 . A T . . . GT 1") fails :wrong_contig_length(500, 12)
  expect normalizer.add("1A 5 . G T . . . GT 1") fails :reference_mismatch("G", "A")
  normalizer.add("Z 4 . C T . . . GT 1")
  expect normalizer.taken() == ["Z 4 . C T . . . GT 1"]
}

test "a contig's rows are accepted if its length is right, or isn't declared" {
  var normalizer = table_with([each("##contig=<ID=1A,length=12>", "##contig=<ID=1A>")], "hen")
  normalizer.add("1A 5 . A T . . . GT 1")
  expect normalizer.taken() == ["1A 5 . A T . . . GT 1"]
}

test "however a contig's lengths are declared, its rows only come out if all are the reference's" {
  lengths = List.filled_by(each(0..=3), _ => each("", "0", "12", "012", "13"))
  attributes = lengths.map(length => if length == "" { Text("md5=1") } else { "length={length}" })
  var lines: List<Text> = if each(false, true) {
    ["##contig=<{(attributes + ["ID=1A"]).join(",")}>"]
  } else {
    attributes.map(attribute => "##contig=<ID=1A,{attribute}>")
  }

  lines.push("##contig=<ID=Z,length=7>")
  given = Set.of(lengths.filter_map(length => length.to_u64())).keys()
  if given.size > 1 {
    expect table_with(lines, "hen") fails :conflicting_declaration(_, "1A")
    return
  }

  var normalizer = table_with(lines, "hen")
  if given is [length] and length != 12 {
    // The length explains a REF that's past the reference's end, so it's given for that too.
    site = each("5 . A T", "5 . A <DEL>", "5 . A .", "5 . A A", "5 . A T,T", "13 . G T")
    expect normalizer.add("1A {site} . . . GT 0") fails :wrong_contig_length(named, 12)
      and named == length
    expect normalizer.taken().is_empty()
  } else {
    normalizer.add("1A 5 . A T . . . GT 0")
    expect normalizer.taken().size == 1
  }
}

test "one table's wrong length keeps every table's rows off that contig" {
  var combiner = labs([], ["##contig=<ID=Z,length=11>"])
  expect combiner.add(one, "Z 1 . A T . . . GT 1") fails :bad_row(:wrong_contig_length(11, 10))
}

// How the line is spelled.

test "a misspelled ##contig line is refused, alone or when combining" {
  inside = each(`ID="1A",length=99`, "ID=1A,Length=99", "ID=1A,length=12,000", "ID=1A,length")
  header = header_of(["##contig=<{inside}>"], "hen")
  expect Normalizer.new(header) fails :bad_line(2)

  expect Combiner.new([header_of([], "cock"), header]) fails CombineProblem {
    table_index: 1,
    cause: :bad_header(:bad_line(2)),
  }
}

test "a ##contig line may have an empty part, commas inside quotes, or no length" {
  inside = each(`ID=1A,species="Geospiza, length=3",length=12`, "ID=1A,length=12,", "ID=1A")
  var normalizer = table_with(["##contig=<{inside}>"], "hen")
  normalizer.add("1A 5 . A T . . . GT 1")
  expect normalizer.taken() == ["1A 5 . A T . . . GT 1"]
}

test "a length under another key isn't checked, and md5 isn't compared" {
  first = "##contig=<ID=1A,lenght=99,md5=aa>"
  var combiner = labs([first], ["##contig=<ID=1A,md5=bb>"], "scandens")
  for table_index in [one, two] { combiner.add(table_index, "1A 5 . A T . . . GT 0/1") }
  expect combiner.header_text() == header_of([first], "fortis scandens")
  expect combiner.taken() == ["1A 5 . A T . . . GT 0/1 0/1"]
}

test "however a ##contig line is spelled, a row only comes out if its length is the reference's" {
  id = each("ID=1A", " ID = 1A ", `ID="1A"`, `ID= "1A"`, "ID='1A'", "id=1A", "1A")
  key = each("length=", " length = ", "Length=", "LENGTH =", "lengtH=", "length:", "length ", "")
  length = each("12", "99", "12,000", "12, 000", "12 000", `"99"`)
  var parts: List<Text> = [id, key + length, each("", " ", `URL="a,Length=1,b"`, "lengths=2")]
  if each(false, true) { parts.reverse() }

  line = "##contig=<{parts.join(",")}>"
  is_plain = id.replace(" ", "") == "ID=1A" and key.replace(" ", "") == "length="
  if not is_plain or length is not "12" | "99" {
    expect table_with([line], "hen") fails :bad_line(2)
    return
  }

  var normalizer = table_with([line], "hen")
  row = "1A 5 . A T . . . GT 1"
  if length == "12" {
    normalizer.add(row)
    expect normalizer.taken() == [row]
  } else {
    expect normalizer.add(row) fails :wrong_contig_length(99, 12)
  }
}
