// What putting a call in order does to its alleles, and that its text can be taken apart again.

import ../rules/calls {
  alleles_in, first_allele, order_of, places_with, separators_in, interleaved,
}

pub spec fn are_marks(marks: [u8]) -> Bool {
  every mark in marks { mark is '.' | '0' | '1' }
}

// Only the first allele may have no separator before it.
pub spec fn are_separators(separators: [[u8]]) -> Bool {
  every i, separator in separators {
    separator == "/" or separator == "|" or (i == 0 and separator == "")
  }
}

proof fn places_are_right(marks: [u8], mark: u8) {
  claim places_with(marks, mark).size == marks.count_of(mark)
  claim every place in places_with(marks, mark) { 0 <= place < marks.size and marks[place] == mark }
}

pub proof fn order_is_whole(marks: [u8], is_phased: Bool) {
  require are_marks(marks)

  spec order = order_of(marks, is_phased)
  claim order.size == marks.size and every place in order { 0 <= place < marks.size }
  claim every place in 0..marks.size { order.count_of(place) == 1 } by {
    place_is_kept(marks, '.', marks.size, place)
    place_is_kept(marks, '0', marks.size, place)
    place_is_kept(marks, '1', marks.size, place)
  }

  prove marks.count_of('.') + marks.count_of('0') + marks.count_of('1') == marks.size
  places_are_right(marks, '.')
  places_are_right(marks, '0')
  places_are_right(marks, '1')
}

// Each of the first `size` places is listed once, under its own mark.
proof fn place_is_kept(marks: [u8], mark: u8, size: Int, place: Int) {
  require 0 <= size <= marks.size
  claim range_list(0, size).filter(other => marks[other] == mark).count_of(place)
    == Int(0 <= place < size and marks[place] == mark)
  decreases size

  if size > 0 { place_is_kept(marks, mark, size - 1, place) }
}

pub proof fn order_sorts(marks: [u8]) {
  require are_marks(marks)

  spec first_zero = marks.count_of('.')
  spec first_one = first_zero + marks.count_of('0')
  claim every i, place in order_of(marks, false) {
    marks[place] == if i < first_zero { '.' } else if i < first_one { '0' } else { '1' }
  }

  places_are_right(marks, '.')
  places_are_right(marks, '0')
  places_are_right(marks, '1')
}

pub proof fn order_keeps_counts(marks: [u8], is_phased: Bool) {
  require are_marks(marks)

  spec ordered = order_of(marks, is_phased).map(place => marks[place])
  claim ordered.count_of('.') == marks.count_of('.')
    and ordered.count_of('0') == marks.count_of('0')
    and ordered.count_of('1') == marks.count_of('1')

  places_are_right(marks, '.')
  places_are_right(marks, '0')
  places_are_right(marks, '1')
  prove if is_phased { ordered == marks }
}

pub proof fn separators_fit(text: [u8]) {
  claim separators_in(text).size == alleles_in(text).size and are_separators(separators_in(text))
  claim separators_in(text).has("|") == text.has('|')
  decreases text.size

  end = first_allele(text).1
  if end < text.size { separators_fit(text[end..]) }
}

pub proof fn interleaved_reads_back(separators: [[u8]], marks: [u8]) {
  require separators.size == marks.size, marks.size > 0
  require are_separators(separators), are_marks(marks)
  claim separators_in(interleaved(separators, marks)) == separators
  claim alleles_in(interleaved(separators, marks)) == marks.map(mark => [mark][..])
  decreases marks.size

  if marks.size > 1 { interleaved_reads_back(separators[1..], marks[1..]) }
}

pub proof fn interleaved_ends(separators: [[u8]], marks: [u8]) {
  require separators.size == marks.size, marks.size > 0

  spec last = marks.size - 1
  claim interleaved(separators, marks)
    == interleaved(separators[..last], marks[..last]) + separators[last] + [marks[last]]

  decreases marks.size

  if last > 0 { interleaved_ends(separators[1..], marks[1..]) }
}

pub proof fn interleaved_lacks(separators: [[u8]], marks: [u8], byte: u8) {
  require not marks.has(byte), every separator in separators { not separator.has(byte) }
  claim not interleaved(separators, marks).has(byte)
  decreases marks.size

  if separators.size > 0 and marks.size > 0 { interleaved_lacks(separators[1..], marks[1..], byte) }
}
