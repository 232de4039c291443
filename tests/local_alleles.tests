// A row can't be split if its birds list their values by local alleles, in LAA or in LA.

import ./helpers { field_line, table_with }

test "a bird's reads of C aren't given to T when they're listed by local alleles" {
  var normalizer = table_with(["##FORMAT=<ID=LAD,Number=.,Type=Integer>"], "hen", version: "4.2")
  expect normalizer.add("1A 1 . G C,T . . . GT:LAA:LAD 0/1:1:9,7") fails :local_alleles
}

test "a bird's reads of G aren't given to T when LA lists its local alleles" {
  var normalizer = table_with(
    [
      "##FORMAT=<ID=LGT,Number=1,Type=String>",
      "##FORMAT=<ID=LA,Number=.,Type=Integer>",
      "##FORMAT=<ID=LAD,Number=.,Type=Integer>",
    ],
    "hen",
  )

  expect normalizer.report_of("1A 5 . A T,G . . . LGT:LA:LAD 0/1:0,2:3,9")
    == "the row has local alleles (LA), so it can't be split"

  row = "1A 5 . A T . . . LGT:LA:LAD 0/1:0,1:3,9"
  normalizer.add(row)
  expect normalizer.taken() == [row]
}

test "a row that has both is reported for LAA, even if LA comes first" {
  var normalizer = table_with([], "hen")
  expect normalizer.report_of("1A 5 . A T,G . . . GT:LA:LAA 0/1:0,1:1")
    == "the row has local alleles (LAA), so it can't be split"
}

// Finds the bird's reads of a record's alternative, in AD, or in LAD by way of its local alleles.
fn reads_in(record: Str) -> Text {
  fields = record.split(' ').list()[9].split(':').list()
  if fields is [_, depths] { return depths.split(',').list()[1] }

  place = fields[1].split(',').list().find("1") else return "0"
  fields[2].split(',').list()[if record.contains(":LAA:") { place + 1 } else { place }]
}

test "however a bird's reads are listed, no record has another alternative's" {
  count = each(1..=3)
  seen = each(0..1 << count)  // There's a bit for each alternative that the bird has reads of.
  local_key: Str? = each(none, "LAA", "LA")
  number: Str? = each(none, ".")

  alternatives = List.filled_by(count, i => i + 1)
  reads = alternatives.map(n => if ((seen >> (n - 1)) & 1) == 1 { "1{n}" } else { Text("0") })
  local = alternatives.filter(n => reads[n - 1] != "0")
  fields = if local_key is none {
    "GT:AD 0/0:9,{reads.join(",")}"
  } else if local_key == "LA" {
    // LA lists the reference too.
    "GT:LA:LAD 0/0:0{local.map(n => ",{n}").join("")}:9{local.map(n => ",{reads[n - 1]}").join("")}"
  } else if local.is_empty() {
    Text("GT:LAA:LAD 0/0:.:9")
  } else {
    "GT:LAA:LAD 0/0:{local.map(n => "{n}").join(",")}:9,{local.map(n => reads[n - 1]).join(",")}"
  }

  var lines = List<Text>()
  if number is some(given) {
    lines = ["AD", "LAA", "LA", "LAD"].map(key => field_line("FORMAT", key, given, "Integer"))
  }

  var normalizer = table_with(lines, "hen", version: "4.2")
  normalizer.add("1A 1 . G {["A", "C", "T"][..count].join(",")} . . . {fields}") catch problem {
    expect count > 1
      and local_key is some(key)
      and "{problem}" == "the row has local alleles ({key}), so it can't be split"
    return
  }

  expect normalizer.taken().map(record => reads_in(record)) == reads
}
