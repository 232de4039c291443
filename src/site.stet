// Checks a row's POS and REF against the reference, and rewrites them for one alternative.

import ./letters { are_codes, is_dna, is_spelled }
import ./problem { RowProblem }
import ./variant { Variant, is_standard, standard_form_is_unique, standardize }

// POS, which counts from 1, with REF and one ALT.
pub data Site { position: Int, reference: List<u8>, alternative: List<u8> } where reference.size > 0

pub spec fn agrees(contig: [u8], site: Site) -> Bool {
  start = site.position - 1
  0 <= start <= contig.size - site.reference.size
    and contig[start..start + site.reference.size] == site.reference
}

// What the contig has in place of REF, if REF is inside it and is something else.
pub spec fn mismatch_at(contig: [u8], site: Site) -> [u8]? {
  start = site.position - 1
  if not 0 <= start <= contig.size - site.reference.size or agrees(contig, site) { return none }
  contig[start..start + site.reference.size]
}

pub spec fn sequence(contig: [u8], site: Site) -> [u8] {
  start = site.position - 1
  contig[..start] + site.alternative + contig[start + site.reference.size..]
}

spec fn variant_of(site: Site) -> Variant {
  start = site.position - 1
  Variant { start, end: start + site.reference.size, letters: site.alternative }
}

// Whether `site` is the standard form of `original`: it gives the same sequence, and is trimmed and
// left-aligned unless it has no letters to trim.
pub spec fn is_rewriting(contig: [u8], original: Site, site: Site) -> Bool {
  agrees(contig, original)
    and agrees(contig, site)
    and sequence(contig, site) == sequence(contig, original)
    and if is_spelled(original.alternative) {
      site.alternative.size > 0 and is_standard(contig, variant_of(site))
    } else {
      site == original
    }
}

// An alternative that isn't spelled out, such as <DEL> or *, has no letters to trim, so it's
// checked and then left where it is.
pub fn standard_site(contig: [u8], site: Site) -> Site fails RowProblem {
  claim succeeds == (agrees(contig, site) and site.alternative != site.reference)
  claim if mismatch_at(contig, site) is some(found) {
    fails :reference_mismatch(in_row, in_reference)
      and in_row == site.reference.utf8_lossy()
      and in_reference == found.utf8_lossy()
  }

  claim if succeeds { is_rewriting(contig, site, result) }
  claim if succeeds and are_codes(contig) and are_codes(site.alternative) {
    are_codes(result.alternative)
  }

  if not is_inside(contig, site) { fail :outside_contig(contig_size: contig.size) }
  refuse_mismatch(contig, site)
  if site.alternative == site.reference { fail :same_as_reference }
  if not is_dna(site.alternative) { return site }

  start = site.position - 1
  end = start + site.reference.size
  standard = standardize(contig, Variant { start, end, letters: site.alternative })
  Site {
    position: standard.start + 1,
    reference: contig[standard.start..standard.end],
    alternative: standard.letters,
  }
}

// Fails if REF is inside the contig, and the contig has other letters there.
pub fn refuse_mismatch(contig: [u8], site: Site) fails RowProblem {
  if not is_inside(contig, site) { return }

  start = site.position - 1
  found = contig[start..start + site.reference.size]
  if found != site.reference {
    fail :reference_mismatch(in_row: site.reference.utf8_lossy(), in_reference: found.utf8_lossy())
  }
}

fn is_inside(contig: [u8], site: Site) -> Bool {
  1 <= site.position <= contig.size - site.reference.size + 1
}

pub spec fn repeats_letters(sites: [Site]) -> Bool {
  any i, site in sites {
    is_spelled(site.alternative) and any j in 0..i { sites[j].alternative == site.alternative }
  }
}

// Returns the letters of an alternative that two of these sites spell out. Ones such as <DEL> may
// repeat, since their other fields tell them apart.
pub fn repeated_alternative(sites: [Site]) -> [u8]? {
  claim (result is not none) == repeats_letters(sites)

  // Most rows have one alternative, and needn't pay for a set.
  if sites.size == 1 { return none }

  var seen = Set<List<u8>>()
  for site in sites {
    if is_dna(site.alternative) and not seen.add(site.alternative) { return site.alternative[..] }
  }

  none
}

// Two rows that give the same sequence come out with the same POS, REF and ALT.
pub proof fn same_difference_same_site(contig: [u8], a: Site, from_a: Site, b: Site, from_b: Site) {
  require is_spelled(a.alternative), is_rewriting(contig, a, from_a)
  require is_spelled(b.alternative), is_rewriting(contig, b, from_b)
  require sequence(contig, a) == sequence(contig, b)
  claim from_a == from_b

  // Both are standard, and a sequence has only one standard variant.
  standard_form_is_unique(contig, variant_of(from_a), variant_of(from_b))
}
