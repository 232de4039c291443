// The VCF specification lists these for three alleles:
//   ploidy 2: 00 01 11 02 12 22
//   ploidy 3: 000 001 011 111 002 012 112 022 122 222
test genotype_places {
  1, 1 => [0, 1]
  2, 1 => [0, 2]
  1, 2 => [0, 1, 2]
  2, 2 => [0, 3, 5]
  3, 2 => [0, 6, 9]
  1, 3 => [0, 1, 2, 3]
  2, 3 => [0, 4, 7, 9]
}

test ploidy_of {
  2, 1  => none
  2, 2  => some(1)
  2, 3  => some(2)
  3, 3  => some(1)
  3, 5  => none
  3, 6  => some(2)
  3, 10 => some(3)
  4, 10 => some(2)
}
