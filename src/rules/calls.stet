// What a call such as 0/1 means, and what it becomes in each record, in terms of its text alone.

import ../proofs/marks {
  order_is_whole, order_keeps_counts, order_sorts, separators_fit, interleaved_reads_back,
}

// A call names only the reference and the row's alternatives, or has a dot for what's unknown.
pub spec fn is_call(text: [u8], alternatives: Int) -> Bool {
  every allele in alleles_in(text) { is_allele(allele, alternatives) }
}

pub spec fn is_allele(text: [u8], alternatives: Int) -> Bool {
  text == "."
    or (text.size > 0
      and (every digit in text { '0' <= digit <= '9' })
      and value_of_digits(text, 10) <= alternatives)
}

// A call whose alleles are all unknown says nothing about the bird, not even its ploidy.
pub spec fn ploidy_in(text: [u8]) -> Int? {
  alleles = alleles_in(text)
  if alleles.all(allele => allele == ".") { none } else { alleles.size }
}

// Each allele is renumbered and takes its place in the record's order. What's between them stays.
pub spec fn call_text_for(text: [u8], alternative: Int) -> [u8] {
  marks = marks_for(text, alternative)
  interleaved(separators_in(text), order_for(text, alternative).map(place => marks[place]))
}

// A list with a value for each allele of the call goes into the same order as they do.
pub spec fn called_values_for(text: [u8], call: [u8], alternative: Int) -> [u8] {
  order_for(call, alternative).map(place => text.parts(',').get(place) else "").join(",")
}

// The place in the row's call that each allele of the record's call comes from.
pub spec fn order_for(text: [u8], alternative: Int) -> [Int] {
  order_of(marks_for(text, alternative), text.has('|'))
}

pub spec fn order_of(marks: [u8], is_phased: Bool) -> [Int] {
  if is_phased { return range_list(0, marks.size) }
  places_with(marks, '.') + places_with(marks, '0') + places_with(marks, '1')
}

pub spec fn places_with(marks: [u8], mark: u8) -> [Int] {
  range_list(0, marks.size).filter(place => marks[place] == mark)
}

// A mark is the dot, 0 or 1 that an allele is written as in a record.
pub spec fn marks_for(text: [u8], alternative: Int) -> [u8] {
  alleles_in(text).map(allele => allele_for(allele, alternative))
}

// A call's text, which has each separator and then the mark that follows it.
pub spec fn interleaved(separators: [[u8]], marks: [u8]) -> [u8] {
  decreases marks.size

  if separators.is_empty() or marks.is_empty() { return [] }
  separators[0] + [marks[0]] + interleaved(separators[1..], marks[1..])
}

pub spec fn allele_for(text: [u8], alternative: Int) -> u8 {
  if text == "." { '.' } else if value_of_digits(text, 10) == alternative { '1' } else { '0' }
}

pub spec fn alleles_in(text: [u8]) -> [[u8]] {
  claim result.size >= 1
  decreases text.size

  (start, end) = first_allele(text)
  [text[start..end]] + if end < text.size { alleles_in(text[end..]) } else { [] }
}

// What's before each allele, which for the first may be nothing.
pub spec fn separators_in(text: [u8]) -> [[u8]] {
  decreases text.size

  (start, end) = first_allele(text)
  [text[..start]] + if end < text.size { separators_in(text[end..]) } else { [] }
}

// Returns where the first allele starts and ends. A separator may come before it.
pub spec fn first_allele(text: [u8]) -> (Int, Int) {
  start = if text.size > 0 and is_separator(text[0]) { 1 } else { 0 }
  size = text[start..].find_where(byte => is_separator(byte)) else text.size - start
  (start, start + size)
}

pub spec fn is_separator(byte: u8) -> Bool { byte == '/' or byte == '|' }

// Whoever reads a record's call finds the bird's ploidy and phasing, no allele made up or
// forgotten, and the alternative on just the copies that had it.
pub proof fn call_keeps_its_meaning(text: [u8], alternative: Int) {
  spec before = alleles_in(text)
  spec after = alleles_in(call_text_for(text, alternative))
  spec order = order_for(text, alternative)
  claim after.size == before.size
  claim separators_in(call_text_for(text, alternative)) == separators_in(text)
  claim order.size == before.size and every place in 0..before.size { order.count_of(place) == 1 }
  claim every i, place in order {
    if before[place] == "." {
      after[i] == "."
    } else {
      after[i] == if value_of_digits(before[place], 10) == alternative { "1" } else { "0" }
    }
  }

  // A phased call is never reordered. Any other is sorted, and a dot is less than a 0.
  claim if text.has('|') {
    order == range_list(0, before.size)
  } else {
    every i in 1..after.size { after[i - 1] <= after[i] }
  }

  spec marks = marks_for(text, alternative)
  order_is_whole(marks, text.has('|'))
  order_sorts(marks)
  separators_fit(text)
  interleaved_reads_back(separators_in(text), order.map(place => marks[place]))
}

// A researcher who counts a bird's alleles gets the row's numbers, whatever their order.
pub proof fn call_keeps_its_counts(text: [u8], alternative: Int) {
  spec before = marks_for(text, alternative)
  spec after = marks_for(call_text_for(text, alternative), 1)
  claim after.size == before.size
    and after.count_of('.') == before.count_of('.')
    and after.count_of('0') == before.count_of('0')
    and after.count_of('1') == before.count_of('1')

  marks_read_back(text, alternative)
  order_keeps_counts(before, text.has('|'))
  order_is_whole(before, text.has('|'))
}

// A record has one alternative, so it's allele 1 when the record is rewritten.
pub proof fn call_is_settled(text: [u8], alternative: Int) {
  spec once = call_text_for(text, alternative)
  claim call_text_for(once, 1) == once

  spec marks = marks_for(once, 1)
  marks_read_back(text, alternative)
  call_keeps_its_counts(text, alternative)
  separators_fit(text)
  separators_fit(once)
  order_is_whole(marks, once.has('|'))
  order_sorts(marks)
  order_sorts(marks_for(text, alternative))
  order_is_whole(marks_for(text, alternative), text.has('|'))
  prove order_for(once, 1).map(place => marks[place]) == marks
}

proof fn marks_read_back(text: [u8], alternative: Int) {
  spec marks = marks_for(text, alternative)
  spec ordered = order_for(text, alternative).map(place => marks[place])
  claim marks_for(call_text_for(text, alternative), 1) == ordered
  claim separators_in(call_text_for(text, alternative)) == separators_in(text)

  order_is_whole(marks, text.has('|'))
  separators_fit(text)
  interleaved_reads_back(separators_in(text), ordered)
  prove every mark in ordered { allele_for([mark], 1) == mark }
}
