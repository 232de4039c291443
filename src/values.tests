// Splits a field of a row that has two alternatives.
fn split(text: Str, number: Number, ploidy: Size? = none) -> Text {
  values = Values.parse(text, Declaration { number, value_type: :float }, 2, ploidy)
  var out = ""
  values.write(edit out, 1)
  out.push(' ')
  values.write(edit out, 2)
  out
}

test "values follow their alternative, exactly as they were written" {
  expect split("0.10,2e-3", :per_alternative) == "0.10 2e-3"
  expect split("10,5,7", :per_allele) == "10,5 10,7"
  expect split("0,1,11,2,12,22", :per_genotype, 2) == "0,1,11 0,2,22"
  expect split("0,1,2", :per_genotype, 1) == "0,1 0,2"
  expect split("0,1,11,2,12,22", :per_genotype) == "0,1,11 0,2,22"
}

test "other values are copied, even if there's one for each alternative" {
  expect split("3,4", each(Number.fixed(2), :varying)) == "3,4 3,4"
}

test "missing values stay missing" {
  expect split(".", each(Number.per_alternative, :per_allele, :per_genotype, :fixed(4))) == ". ."
  expect split("10,.,7", :per_allele) == "10,. 10,7"
}

test "too few or too many values are refused" {
  expect split(each("1", "1,2,3"), :per_alternative) fails :wrong_count
  expect split("1,2", :per_allele) fails :wrong_count
  expect split("1,2,3,4", :per_genotype) fails :wrong_count
  expect split("1,2", :fixed(1)) fails :wrong_count
}

test "Number=P asks for a value for each allele of the bird's call" {
  expect split(each("1", "1,2,3"), :per_called_allele, 2) fails :wrong_count
  expect split("1,2", :per_called_allele, 2) == "1,2 1,2"
  expect split("1,2,3", :per_called_allele) == "1,2,3 1,2,3"
}

test "a diploid bird's three likelihoods aren't mistaken for a haploid's" {
  expect split("0,10,90", :per_genotype, 2) fails :wrong_count
}

expect split("1,many", :per_alternative) fails :wrong_type

test has_type {
  "-3", :integer      => true
  "3.0", :integer     => false
  "", :integer        => false
  "-.5E+3", :float    => true
  "1e999", :float     => false
  "+Infinity", :float => true
  "NaN", :float       => true
  "-Inf", :float      => true
  "1.2.3", :float     => false
  "á", :character     => true
  "ab", :character    => false
  "anything", :string => true
  "1", :flag          => false
}

test "only a flag has no value" {
  flag = Declaration { number: :fixed(0), value_type: :flag }
  expect Values.parse(none, flag, 2, none).items.is_empty()
  expect Values.parse("1", flag, 2, none) fails :wrong_count

  note = Declaration { number: :fixed(1), value_type: :string }
  expect Values.parse(none, note, 2, none) fails :wrong_count
  expect Values.parse("large,blunt", note, 2, none).for_alternative(2) == ["large", "blunt"]
}

test "an undeclared field is kept unless it might need splitting" {
  expect Values.parse("7", none, 2, none).for_alternative(2) == ["7"]
  expect Values.parse("7,8", none, 1, none).for_alternative(1) == ["7", "8"]
  expect Values.parse("7,8", none, 2, none) fails :undeclared
}

test "a row with no alternatives keeps its values" {
  depths = Declaration { number: :per_allele, value_type: :integer }
  expect Values.parse("9,0", depths, 0, 2).for_alternative(1) == ["9", "0"]
}
