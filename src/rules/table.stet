// Which rows a table takes, and where their records go on the reference.

import ../header { Header }
import ../letters { is_spelled }
import ../reference { Reference }
import ../site { Site, agrees, is_rewriting }
import ./row { columns_in, is_readable, site_of }
import ./values { is_text }

// A row is taken if it can be read, agrees with the reference, differs from it in each allele, and
// spells out none of them twice. If its contig is declared with a length, that has to agree too.
pub spec fn is_accepted(text: [u8], header: Header, reference: Reference) -> Bool {
  contig = contig_of(text, reference) else return false
  if declared_length(text, header) is some(length) and length != contig.size { return false }
  is_readable(text, header) and every i in 0..alt_alleles_in(text).size {
    site_in(text, i) is some(site)
      and agrees(contig, site)
      and site.alternative != site.reference
      and (not is_spelled(site.alternative) or every j in 0..i { site_in(text, j) != site })
  }
}

// Whether `site` is the standard form of the row's allele at this index in ALT.
pub spec fn is_standard_site(site: Site, text: [u8], index: Int, reference: Reference) -> Bool {
  contig = contig_of(text, reference) else return false
  site_in(text, index) is some(original) and is_rewriting(contig, original, site)
}

// Contigs that the header doesn't declare share the last rank.
pub spec fn rank_of(contig: Str, header: Header) -> Int {
  header.contig_ranks.get(contig) else header.contig_ranks.size
}

pub spec fn contig_of(text: [u8], reference: Reference) -> [u8]? {
  name = columns_in(text)[0]
  if is_text(name) { reference.contig(name) } else { none }
}

pub spec fn declared_length(text: [u8], header: Header) -> u64? {
  name = columns_in(text)[0]
  if is_text(name) { header.contig_lengths.get(name) } else { none }
}

// What ALT lists, which is just a dot if the row has no alternative.
pub spec fn alt_alleles_in(text: [u8]) -> [[u8]] {
  alt = columns_in(text).get(4) else return []
  alt.parts(',')
}

pub spec fn site_in(text: [u8], index: Int) -> Site? {
  allele = alt_alleles_in(text).get(index) else return none
  site_of(columns_in(text)[1], columns_in(text)[3], allele)
}
