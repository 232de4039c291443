// What a call such as 0/1 means, and what it becomes in each record, in terms of its text alone.

// A call names only the reference and the row's alternatives, or has a dot for what's unknown.
pub spec fn is_call(text: [u8], alternatives: Int) -> Bool {
  every allele in alleles_in(text) { is_allele(allele, alternatives) }
}

pub spec fn is_allele(text: [u8], alternatives: Int) -> Bool {
  text == "."
    or (text.size > 0
      and (every digit in text { '0' <= digit <= '9' })
      and value_of_digits(text, 10) <= alternatives)
}

// A call whose alleles are all unknown says nothing about the bird, not even its ploidy.
pub spec fn ploidy_in(text: [u8]) -> Int? {
  alleles = alleles_in(text)
  if alleles.all(allele => allele == ".") { none } else { alleles.size }
}

// Each allele is renumbered, and whatever is between them stays.
pub spec fn call_text_for(text: [u8], alternative: Int) -> [u8] {
  decreases text.size

  (start, end) = first_allele(text)
  rest = if end < text.size { call_text_for(text[end..], alternative) } else { [] }
  text[..start] + [allele_for(text[start..end], alternative)] + rest
}

pub spec fn allele_for(text: [u8], alternative: Int) -> u8 {
  if text == "." { '.' } else if value_of_digits(text, 10) == alternative { '1' } else { '0' }
}

pub spec fn alleles_in(text: [u8]) -> [[u8]] {
  claim result.size >= 1
  decreases text.size

  (start, end) = first_allele(text)
  [text[start..end]] + if end < text.size { alleles_in(text[end..]) } else { [] }
}

// Returns where the first allele starts and ends. A separator may come before it.
pub spec fn first_allele(text: [u8]) -> (Int, Int) {
  start = if text.size > 0 and is_separator(text[0]) { 1 } else { 0 }
  size = text[start..].find_where(byte => is_separator(byte)) else text.size - start
  (start, start + size)
}

pub spec fn is_separator(byte: u8) -> Bool { byte == '/' or byte == '|' }

// Whoever reads a record's call finds the bird's ploidy, no allele made up or forgotten, and the
// alternative on just the copies that had it.
pub proof fn call_keeps_its_meaning(text: [u8], alternative: Int) {
  spec before = alleles_in(text)
  spec after = alleles_in(call_text_for(text, alternative))
  claim after.size == before.size
  claim every i, allele in before {
    if allele == "." {
      after[i] == "."
    } else {
      after[i] == if value_of_digits(allele, 10) == alternative { "1" } else { "0" }
    }
  }

  decreases text.size

  end = first_allele(text).1
  if end < text.size { call_keeps_its_meaning(text[end..], alternative) }
}
