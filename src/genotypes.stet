// Finds genotypes in a Number=G field. Allele 0 is the reference, and ploidy is how many alleles a
// genotype has, such as 2, or 1 on a female's Z.

part proofs/genotypes

// VCF lists genotypes as 0/0, 0/1, 1/1, 0/2, 1/2, 2/2 and so on. First come all those without the
// last allele, and then each genotype that's one allele short, with the last allele added.
pub spec fn genotype_at(alleles: Int, ploidy: Int, place: Int) -> [Int] {
  decreases max(alleles, 0) + max(ploidy, 0)

  if ploidy <= 0 or alleles <= 0 { return [] }
  without_last = genotype_count(alleles - 1, ploidy)
  if place < without_last { return genotype_at(alleles - 1, ploidy, place) }
  genotype_at(alleles, ploidy - 1, place - without_last) + [alleles - 1]
}

pub spec fn genotype_count(alleles: Int, ploidy: Int) -> Int {
  claim result >= if alleles > 0 { 1 } else { 0 }
  claim if alleles >= 2 { result > ploidy }
  decreases max(alleles, 0) + max(ploidy, 0)

  if ploidy <= 0 { return 1 }
  if alleles <= 0 { return 0 }
  genotype_count(alleles - 1, ploidy) + genotype_count(alleles, ploidy - 1)
}

// The genotype that has so many copies of one alternative, and otherwise only the reference.
pub spec fn with_copies(alternative: Int, ploidy: Int, copies: Int) -> [Int] {
  if ploidy <= 0 { return [] }
  with_copies(alternative, ploidy - 1, copies - 1) + [if copies > 0 { alternative } else { 0 }]
}

// The least ploidy that has this many genotypes. There are always more genotypes than the ploidy.
pub spec fn ploidy_with(alleles: Int, genotypes: Int) -> Int? {
  range_list(0, genotypes)
    .find_where(ploidy => ploidy >= 1 and genotype_count(alleles, ploidy) == genotypes)
}

// Returns the ploidy that has this many genotypes, if one does.
pub fn ploidy_of(alleles: Size, genotypes: Size) -> Size? {
  require alleles >= 2
  claim if result is some(ploidy) { genotype_count(alleles, ploidy) == genotypes }
  claim result == ploidy_with(alleles, genotypes)
  claim every ploidy: Size {
    if ploidy >= 1 and genotype_count(alleles, ploidy) == genotypes { result == ploidy }
  }

  var ploidy = 1, count = next_count(alleles, 0, 1)
  while count < genotypes {
    invariant every lower in 1..ploidy { genotype_count(alleles, lower) < genotypes }

    count = next_count(alleles, ploidy, count)
    ploidy += 1
  }

  proof counts_grow(alleles, ploidy)
  if count == genotypes { ploidy } else { none }
}

// Returns the places of the genotypes that have 0, 1, 2 and so on copies of one alternative, and no
// other alternative. They're the same however many alternatives come after it.
pub fn genotype_places(alternative: Size, ploidy: Size) -> List<Int> {
  require alternative >= 1
  claim result.size == ploidy + 1
  claim every copies in 0..=ploidy { result[copies] == place_of(alternative, ploidy, copies) }

  var counts: List<Int> = [1]
  for lower in 0..ploidy {
    invariant every i in 0..=lower { counts[i] == genotype_count(alternative + 1, i) }

    counts.push(next_count(alternative + 1, lower, counts[lower]))
  }

  List.filled_by(ploidy + 1, copies => counts[ploidy] - counts[ploidy - copies])
}

pub spec fn place_of(alternative: Int, ploidy: Int, copies: Int) -> Int {
  genotype_count(alternative + 1, ploidy) - genotype_count(alternative + 1, ploidy - copies)
}

// Takes the number of genotypes at one ploidy, and returns the number at the next.
fn next_count(alleles: Int, ploidy: Int, count: Int) -> Int {
  proved require alleles >= 1 and ploidy >= 0 and count == genotype_count(alleles, ploidy)
  claim result == genotype_count(alleles, ploidy + 1)

  proof count_ratio(alleles, ploidy)
  count * (alleles + ploidy) / (ploidy + 1)
}
