// Which texts a field may have, and what each becomes in each record.

import ../genotypes { genotype_count, place_of, ploidy_with }
import ../header { Declaration, Number, ValueType }

// Whether a row can have this field. The text is none for a flag, and the ploidy is that of the
// bird's call, if it has one.
pub spec fn fits(text: [u8]?, declaration: Declaration?, alternatives: Int, ploidy: Int?) -> Bool {
  items: [[u8]] = if text is some(given) { given.parts(',') } else { [] }
  declared = declaration else return items.size <= 1 or alternatives <= 1
  if declared.is_allele_specific
      and items.size > 1
      and alternatives > 1
      and not is_tied(declared.number, ploidy) {
    return false
  }

  is_missing = items.size == 1 and items[0] == "."
  is_free_text = declared.number is :fixed(1) and declared.value_type is :string and items.size > 0
  is_missing
    or is_free_text
    or (is_right_count(declared.number, items.size, alternatives, ploidy)
      and every item in items { item == "." or is_of_type(item, declared.value_type) })
}

// Whether this Number says which allele each value goes with.
pub spec fn is_tied(number: Number, ploidy: Int?) -> Bool {
  match number {
    :per_alternative | :per_allele | :per_genotype => true
    :per_called_allele => ploidy is not none
    :fixed(_) | :varying => false
  }
}

pub spec fn is_right_count(number: Number, count: Int, alternatives: Int, ploidy: Int?) -> Bool {
  match number {
    :fixed(expected) => count == expected
    :varying => true
    :per_called_allele => ploidy is none or ploidy == count
    :per_alternative => alternatives == 0 or count == alternatives
    :per_allele => alternatives == 0 or count == alternatives + 1
    :per_genotype => alternatives == 0
      or if ploidy is some(called) {
        called >= 1 and count == genotype_count(alternatives + 1, called)
      } else {
        ploidy_with(alternatives + 1, count) is not none
      }
  }
}

// Only Number=. leaves a count open, once a row has an alternative and the bird's ploidy is known.
pub proof fn one_count_is_right(number: Number, a: Int, b: Int, alternatives: Int, ploidy: Int) {
  require number is not :varying, alternatives >= 1
  require is_right_count(number, a, alternatives, ploidy)
  require is_right_count(number, b, alternatives, ploidy)
  claim a == b
}

// Whether a row with several alternatives can only have a list in this field if each value is tied
// to an allele: by its place among the row's, or by its place in the bird's call.
pub spec fn never_shares_a_list(declared: Declaration) -> Bool {
  every text: [u8], alternatives: Int, ploidy: Int? {
    if alternatives > 1 and text.has(',') and fits(text, declared, alternatives, ploidy) {
      declared.number is :per_alternative | :per_allele | :per_genotype
        or (declared.number is :per_called_allele and ploidy == text.parts(',').size)
    }
  }
}

pub spec fn is_of_type(item: [u8], value_type: ValueType) -> Bool {
  match value_type {
    :integer => is_integer(item)
    :float => is_float(item)
    :character => item.char_count() == 1
    :string => true
    :flag => false
  }
}

pub spec fn is_integer(text: [u8]) -> Bool {
  parsed_int(text) is some(number) and -(1 << 63) <= number < 1 << 63
}

// A decimal number is whatever std's `to_float` reads.
pub spec fn is_float(text: [u8]) -> Bool {
  word = if text.size > 0 and text[0] is '+' | '-' { text[1..] } else { text }
  word.equals_no_case_ascii("nan")
    or word.equals_no_case_ascii("inf")
    or word.equals_no_case_ascii("infinity")
    or (is_text(text) and Str.to_float(text) is not none)
}

// The values that go with one alternative. The first alternative is 1.
pub spec fn values_for(
  text: [u8],
  declaration: Declaration?,
  alternatives: Int,
  alternative: Int,
) -> [u8] {
  declared = declaration else return text
  if text == "." or alternatives == 0 { return text }

  items = text.parts(',')
  places: [Int] = match declared.number {
    :per_alternative => [alternative - 1]
    :per_allele => [0, alternative]
    // `place_is_right` shows which genotypes these places hold.
    :per_genotype => {
      ploidy = ploidy_with(alternatives + 1, items.size) else 0
      range_list(0, ploidy + 1).map(copies => place_of(alternative, ploidy, copies))
    }
    :fixed(_) | :per_called_allele | :varying => return text
  }

  places.map(place => items.get(place) else "").join(",")
}

// Whether these bytes can be given to code as a Str. Any piece of a row can.
pub spec fn is_text(bytes: [u8]) -> Bool { bytes.size <= 1 << 48 and is_utf8(bytes) }
