// The values of one INFO or FORMAT field, and which of them go with each alternative.

import ./genotypes { genotype_count, place_of, genotype_places, ploidy_of, ploidy_with }
import ./header { Declaration, Number, ValueType }
import ./problem { FieldFault }
import ./rules/values as rules

// Each value is kept as it was written, so that no number is rounded.
pub data Values { items: List<Str>, layout: Layout }

// How a field's values line up with a row's alleles.
pub type Layout = common | per_alternative | per_allele | per_genotype(ploidy: Size)

// The text is none for a flag. `ploidy` is that of the bird's call, if it has one.
pub fn Values.parse(
  text: Str?,
  declaration: Declaration?,
  alternatives: Size,
  ploidy: Size?,
) -> Values fails FieldFault {
  claim succeeds == rules.fits(text, declaration, alternatives, ploidy)
  claim if succeeds {
    if text is some(given) {
      result.items == given.parts(',')
    } else {
      result.items.is_empty() and result.layout is :common
    }
  }

  claim if succeeds and text is some(given) {
    every alternative in 1..=max(alternatives, 1) {
      result.written_for(alternative)
        == rules.values_for(given, declaration, alternatives, alternative)
    }
  }

  items = if text is some(given) { given.split(',').list() } else { List<Str>() }
  spec whole: [u8] = text else ""
  proof parts_rejoin(whole, whole.parts(','), ",")
  declared = declaration else {
    // Copying a list to every record could hand one alternative's value to another.
    if items.size > 1 and alternatives > 1 { fail :undeclared }
    return Values { items, layout: :common }
  }

  // One dot stands for a whole list that's missing.
  if text == "." { return Values { items, layout: :common } }

  count = if is_free_text(declared) and items.size > 0 { 1 } else { items.size }
  layout = layout_of(declared.number, count, alternatives, ploidy) else fail :wrong_count
  if not items.all(item => item == "." or has_type(item, declared.value_type)) { fail :wrong_type }

  // Whoever reads an allele-specific field takes its values for those of the record's own alleles.
  if declared.is_allele_specific and items.size > 1 and alternatives > 1 and layout is :common {
    follows_call = declared.number is :per_called_allele and ploidy is not none
    if not follows_call { fail :reserved_list }
  }

  Values { items, layout }
}

// Whether `Values.parse` would take this text for an INFO field of a row with one alternative.
pub fn fits_one_alternative(text: Str, declaration: Declaration?) -> Bool {
  claim result == rules.fits(text, declaration, 1, none)

  declared = declaration else return true
  if text == "." or is_free_text(declared) { return true }
  layout_of(declared.number, text.count(",") + 1, 1, none) is not none
    and text.split(',').all(item => item == "." or has_type(item, declared.value_type))
}

// A single string is often free text, with commas in it.
fn is_free_text(declared: Declaration) -> Bool {
  declared.number is :fixed(1) and declared.value_type is :string
}

// Returns none if a field with this Number can't have `count` values. It's inline because it
// runs for each field of each bird.
inline fn layout_of(number: Number, count: Size, alternatives: Size, ploidy: Size?) -> Layout? {
  claim (result is not none) == rules.is_right_count(number, count, alternatives, ploidy)
  claim if alternatives > 0 and result is some(layout) {
    match number {
      :per_alternative => layout is :per_alternative and count == alternatives
      :per_allele => layout is :per_allele and count == alternatives + 1
      :per_genotype => layout is :per_genotype(found)
        and count == genotype_count(alternatives + 1, found)
        and (ploidy is none or ploidy == found)
      :fixed(_) | :per_called_allele | :varying => layout is :common
    }
  }

  match number {
    :fixed(expected) => if count == expected { :common } else { none }
    :varying => :common
    :per_called_allele => if ploidy is none or ploidy == count { :common } else { none }
    // A row whose ALT is a dot has nothing to line its values up with.
    _ if alternatives == 0 => :common
    :per_alternative => if count == alternatives { :per_alternative } else { none }
    :per_allele => if count == alternatives + 1 { :per_allele } else { none }
    :per_genotype => {
      found = try ploidy_of(alternatives + 1, count)
      if ploidy is none or ploidy == found { :per_genotype(found) } else { none }
    }
  }
}

fn has_type(item: Str, value_type: ValueType) -> Bool {
  claim result == rules.is_of_type(item, value_type)

  match value_type {
    :integer => item.to_int() is not none
    :float => item.to_float() is not none or is_special_float(item)
    :character => item.char_count() == 1
    :string => true
    :flag => false
  }
}

fn is_special_float(item: Str) -> Bool {
  word = item.strip_prefix("-") else item.trim_prefix("+")
  ["nan", "inf", "infinity"].any(name => word.equals_no_case_ascii(name))
}

// Returns the values for the record that has just this alternative. The first alternative is 1.
pub fn Values.for_alternative(self, alternative: Size) -> List<Str> {
  require alternative >= 1
  claim result == @picked_for(alternative)
  claim if @layout is :common { result == @items }
  claim if @layout is :per_alternative { result == [@items[alternative - 1]] }
  claim if @layout is :per_allele { result == [@items[0], @items[alternative]] }

  // `place_is_right` shows which genotypes these places hold.
  claim if @layout is :per_genotype(ploidy) {
    result.size == ploidy + 1 and every copies in 0..=ploidy {
      result[copies] == @items[place_of(alternative, ploidy, copies)]
    }
  }

  match @layout {
    :common => @items
    :per_alternative => [@items[alternative - 1]]
    :per_allele => [@items[0], @items[alternative]]
    :per_genotype(ploidy) => genotype_places(alternative, ploidy).map(place => @items[place])
  }
}

pub fn Values.write(self, edit out: Text, alternative: Size) {
  claim out == old out + @written_for(alternative)

  for index, item in @for_alternative(alternative) {
    if index > 0 { out.push(',') }
    out.add(item)
  }
}

pub spec fn Values.written_for(self, alternative: Int) -> [u8] {
  @picked_for(alternative).join(",")
}

pub spec fn Values.picked_for(self, alternative: Int) -> [[u8]] {
  places: [Int] = match @layout {
    :common => return @items
    :per_alternative => [alternative - 1]
    :per_allele => [0, alternative]
    :per_genotype(ploidy) =>
      range_list(0, ploidy + 1).map(copies => place_of(alternative, ploidy, copies))
  }

  places.map(place => @items.get(place) else "")
}
