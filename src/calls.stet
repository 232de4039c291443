// A bird's call, which is its GT field, such as 0/1, 2|1 or ./. for one that's unknown.

import ./proofs/marks { order_is_whole, order_sorts, separators_fit, interleaved_ends }
import ./rules/calls as rules

// One of the bird's copies of the contig. The allele is 0 for the reference, or the number of an
// alternative, or none if it's unknown.
pub data CalledAllele { separator: Separator, allele: Size? }

// What's written before an allele. VCF 4.4 allows a / or a | even before the first.
pub table Separator | text: Str {
  absent            | ""
  unphased          | "/"
  phased            | "|"
}

const separators = ascii_set("/|")

// Returns none if the text isn't a call, or names an alternative that the row doesn't have.
pub fn parse_call(text: Str, alternatives: Size) -> List<CalledAllele>? {
  claim (result is not none) == rules.is_call(text, alternatives)
  claim if result is some(call) {
    stated_ploidy(call) == rules.ploidy_in(text) and every alternative: Size {
      written_for(call, alternative) == rules.call_text_for(text, alternative)
        and order_for(call, alternative) == rules.order_for(text, alternative)
    }
  }

  claim if result is some(call) { call.size == rules.alleles_in(text).size }

  proof separators_fit(text)
  var call = List<CalledAllele>(), rest = text
  loop {
    invariant rules.is_call(text, alternatives) == rules.is_call(rest, alternatives)
    invariant rules.alleles_in(text).size == call.size + rules.alleles_in(rest).size
    invariant (rules.ploidy_in(text) is none)
      == (stated_ploidy(call) is none and rules.ploidy_in(rest) is none)
    invariant rules.separators_in(text) == separators_of(call) + rules.separators_in(rest)
    invariant every alternative: Size {
      rules.marks_for(text, alternative)
        == marks_for(call, alternative) + rules.marks_for(rest, alternative)
    }

    separator: Separator = if rest.starts_with("/") {
      :unphased
    } else if rest.starts_with("|") {
      :phased
    } else {
      :absent
    }

    rest = rest[separator.text.size..]
    end = rest.find_in(separators) else rest.size
    if rest[..end] == "." {
      call.push(CalledAllele { separator, allele: none })
    } else {
      number = try rest[..end].to_u64()
      if number > alternatives { return none }
      call.push(CalledAllele { separator, allele: Size(number) })
    }

    rest = rest[end..]
    if rest.is_empty() {
      prove separators_of(call) == rules.separators_in(text)
      prove is_phased(call) == text.has('|')
      return call
    }
  }
}

// Returns the call for the record that has just this alternative, where it's allele 1. Any other
// alternative becomes 0. The alleles are put in the record's order, and the separators stay.
pub fn call_for(call: [CalledAllele], alternative: Size) -> List<CalledAllele> {
  claim written(result) == written_for(call, alternative)
  claim result.size == call.size
  claim every i, after in result {
    before = call[order_for(call, alternative)[i]]
    after.separator == call[i].separator
      and (after.allele is none) == (before.allele is none)
      and (after.allele == 1) == (before.allele == alternative)
      and (after.allele else 0) <= 1
  }

  spec marks = marks_for(call, alternative)
  spec ordered = order_for(call, alternative).map(place => marks[place])
  proof order_is_whole(marks, is_phased(call))
  proof order_sorts(marks)

  var own = call.map(called => CalledAllele { ..called, allele: called.allele_for(alternative) })
  if is_phased(call) {
    prove marks_for(own, 1) == ordered and separators_of(own) == separators_of(call)
    proof written_is_interleaved(own)
    return own
  }

  // Counting is much faster than going through `allele_places`, and gives the same alleles.
  first_zero = own.count(called => called.allele is none)
  first_one = first_zero + own.count(called => called.allele == 0)
  prove first_zero == marks.count_of('.') and first_one == first_zero + marks.count_of('0')
  for place, edit called in own {
    called.allele = if place < first_zero { none } else if place < first_one { 0 } else { 1 }
  }

  prove marks_for(own, 1) == ordered and separators_of(own) == separators_of(call)
  proof written_is_interleaved(own)
  own
}

// Returns the place in the row's call that each allele of the record's call comes from. A phased
// call keeps its order. Any other has its unknown alleles first, then each 0, and then each 1.
pub fn allele_places(call: [CalledAllele], alternative: Size) -> List<Size> {
  claim result == order_for(call, alternative)

  if is_phased(call) { return List.filled_by(call.size, place => Size(place)) }

  var places = List<Size>()
  places.reserve(call.size)
  add_places(edit places, call, alternative, none)
  add_places(edit places, call, alternative, 0)
  add_places(edit places, call, alternative, 1)
  places
}

// Adds the places of the alleles that become `allele` in this alternative's record.
fn add_places(edit places: List<Size>, call: [CalledAllele], alternative: Size, allele: Size?) {
  proved require (allele else 0) <= 1

  spec marks = marks_for(call, alternative)
  spec mark = mark_for(allele, 1)
  claim places == old places + rules.places_with(marks, mark)

  for place, called in call {
    invariant places == old places + range_list(0, place).filter(other => marks[other] == mark)

    if called.allele_for(alternative) == allele { places.push(place) }
  }
}

fn is_phased(call: [CalledAllele]) -> Bool { call.any(called => called.separator is :phased) }

fn CalledAllele.allele_for(self, alternative: Size) -> Size? {
  @allele.map(allele => if allele == alternative { Size(1) } else { 0 })
}

pub fn write_call(edit out: Text, call: [CalledAllele]) {
  claim out == old out + written(call)

  for called in call {
    out.add(called.separator.text)
    if called.allele is some(allele) { out.add_int(allele) } else { out.push('.') }
  }
}

// A call with no known allele says nothing about ploidy. A hen's one Z is often written ./. too.
pub fn stated_ploidy(call: [CalledAllele]) -> Size? {
  if call.all(called => called.allele is none) { none } else { call.size }
}

pub spec fn written(call: [CalledAllele]) -> [u8] {
  last = call.last() else return []
  allele = if last.allele is some(number) { signed_decimal(number) } else { ['.'] }
  written(call[..call.size - 1]) + last.separator.text.bytes + allele
}

pub spec fn written_for(call: [CalledAllele], alternative: Int) -> [u8] {
  marks = marks_for(call, alternative)
  rules.interleaved(separators_of(call), order_for(call, alternative).map(place => marks[place]))
}

pub spec fn order_for(call: [CalledAllele], alternative: Int) -> [Int] {
  rules.order_of(marks_for(call, alternative), call.any(called => called.separator is :phased))
}

spec fn separators_of(call: [CalledAllele]) -> [[u8]] {
  call.map(called => called.separator.text.bytes)
}

spec fn marks_for(call: [CalledAllele], alternative: Int) -> [u8] {
  call.map(called => mark_for(called.allele, alternative))
}

spec fn mark_for(allele: Size?, alternative: Int) -> u8 {
  number = allele else return '.'
  if number == alternative { '1' } else { '0' }
}

proof fn written_is_interleaved(call: [CalledAllele]) {
  require every called in call { (called.allele else 0) <= 1 }
  claim written(call) == rules.interleaved(separators_of(call), marks_for(call, 1))
  decreases call.size

  if call.size > 0 {
    last = call.size - 1
    written_is_interleaved(call[..last])
    interleaved_ends(separators_of(call), marks_for(call, 1))
    prove separators_of(call)[..last] == separators_of(call[..last])
  }
}
