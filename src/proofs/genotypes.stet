part of genotypes

// The place that `genotype_places` gives is inside the field, and holds the genotype that's wanted.
pub proof fn place_is_right(alleles: Int, alternative: Int, ploidy: Int, copies: Int) {
  require 1 <= alternative < alleles, 0 <= copies <= ploidy
  claim 0 <= place_of(alternative, ploidy, copies) < genotype_count(alleles, ploidy)
  claim genotype_at(alleles, ploidy, place_of(alternative, ploidy, copies))
    == with_copies(alternative, ploidy, copies)
  decreases alleles + ploidy

  if copies == 0 {
    first_is_reference(alleles, alternative, ploidy, 0)
  } else if alleles > alternative + 1 {
    place_is_right(alleles - 1, alternative, ploidy, copies)
  } else {
    place_is_right(alleles, alternative, ploidy - 1, copies - 1)
  }
}

proof fn first_is_reference(alleles: Int, alternative: Int, ploidy: Int, copies: Int) {
  require alleles >= 1, ploidy >= 0, copies <= 0
  claim genotype_at(alleles, ploidy, 0) == with_copies(alternative, ploidy, copies)
  decreases alleles + ploidy

  if alleles > 1 {
    first_is_reference(alleles - 1, alternative, ploidy, copies)
  } else if ploidy > 0 {
    first_is_reference(alleles, alternative, ploidy - 1, copies - 1)
  }
}

proof fn count_ratio(alleles: Int, ploidy: Int) {
  require alleles >= 0, ploidy >= 0
  claim genotype_count(alleles, ploidy + 1) * (ploidy + 1)
    == genotype_count(alleles, ploidy) * (alleles + ploidy)
  decreases alleles + ploidy

  if alleles > 0 { count_ratio(alleles - 1, ploidy) }
  if alleles > 0 and ploidy > 0 { count_ratio(alleles, ploidy - 1) }
}

proof fn counts_grow(alleles: Int, ploidy: Int) {
  require alleles >= 2, ploidy >= 0
  claim every higher in ploidy..=1 << 56 {
    genotype_count(alleles, higher) >= genotype_count(alleles, ploidy) + higher - ploidy
  }
}
