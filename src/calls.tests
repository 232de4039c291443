fn split(text: Str, alternatives: Size) -> Text {
  call = parse_call(text, alternatives) else return "refused"
  var out = ""
  for alternative in 1..=alternatives {
    if alternative > 1 { out.push(' ') }
    write_call(edit out, call_for(call, alternative))
  }

  out
}

test split {
  "0/0", 2     => "0/0 0/0"
  "0/2", 2     => "0/0 0/1"
  "1/2", 2     => "0/1 0/1"
  "2|1", 2     => "0|1 1|0"
  "2", 2       => "0 1"
  "3/1|3/0", 3 => "0/1|0/0 0/0|0/0 1/0|1/0"
  "|2|0", 2    => "|0|0 |1|0"
  "10", 10     => "0 0 0 0 0 0 0 0 0 1"
}

// Writes `first` before the first allele, and a | before any other whose place is `bar`.
fn call_text(alleles: [Str], first: Str, bar: Int) -> Text {
  var text = ""
  for place, allele in alleles {
    text.add(if place == 0 { first } else if place == bar { "|" } else { "/" })
    text.add(allele)
  }

  text
}

test "every short call keeps its alleles and separators, and is sorted just if it has no |" {
  alleles = List.filled_by(each(1..=4), _ => each(".", "0", "1"))
  first = each("", "/", "|")
  bar = each(0..alleles.size)
  text = call_text(alleles, first, bar)
  expect split(text, 1)
    == if text.has('|') { text } else { call_text(alleles.sorted(), first, bar) }
}

test "an unknown allele stays unknown in every record" {
  expect split(".", 2) == ". ."
  expect split("./.", 2) == "./. ./."
  expect split(".|2", 2) == ".|0 .|1"
}

test "what isn't a call of the row's alleles is refused" {
  text = each("", "/", "0/", "0//1", "0/3", "-1", "+1", "A/T", "..", "é", "99999999999999999999")
  expect split(text, 2) == "refused"
}

test "a call reads back as it was written" (first: u8?, others: List<(Bool, u8?)>) {
  var call: List<CalledAllele> = [
    CalledAllele { separator: :absent, allele: first.map(n => Size(n)) },
  ]
  for (is_phased, allele) in others {
    separator: Separator = if is_phased { :phased } else { :unphased }
    call.push(CalledAllele { separator, allele: allele.map(n => Size(n)) })
  }

  var text = ""
  write_call(edit text, call)
  expect parse_call(text, 255) == call
}
