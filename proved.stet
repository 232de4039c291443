// Rules say how a record's text is put together. These show that whoever takes it apart again finds
// each thing where it belongs, since no piece can bring a separator of its own.

part src/proofs/separators

import ./src/genotypes {
  genotype_at, genotype_count, place_is_right, place_of, ploidy_with, with_copies,
}
import ./src/header { Declaration, Header }
import ./src/letters { are_codes, is_spelled }
import ./src/proofs/marks { order_is_whole, separators_fit, interleaved_lacks }
import ./src/proofs/pieces { joined_lacks, joined_splits, pieces_lack }
import ./src/reference { Reference }
import ./src/rules/calls {
  allele_for, call_keeps_its_meaning, call_text_for, called_values_for, marks_for, order_for,
  ploidy_in, separators_in,
}
import ./src/rules/row {
  alternatives_in, bird_for, call_of_bird, column_for, columns_for, columns_in, declaration_of,
  entry_for, field_for, info_for, is_field, is_readable, line_in, upper_case,
}
import ./src/rules/values { fits, values_for }
import ./src/rules/table { alt_alleles_in, contig_of, is_accepted, is_standard_site, site_in }
import ./src/site { Site, sequence }

// The CHROM, POS, REF and ALT that the caller reads from a record's line are its standard site.
pub proof fn site_reads_back(
  text: [u8],
  header: Header,
  reference: Reference,
  index: Int,
  site: Site,
) {
  require is_accepted(text, header, reference), is_standard_site(site, text, index, reference)

  spec line = columns_for(columns_in(text), header, index + 1, site).join("\t")
  claim columns_in(line) == columns_for(columns_in(text), header, index + 1, site)
  claim alt_alleles_in(line).size == 1 and site_in(line, 0) == site
  claim line.parts('\t').size == header.columns.size

  spec columns = columns_in(text)
  pieces_lack(line_in(text), '\t', '\t')
  pieces_lack(line_in(text), '\t', '\n')
  pieces_lack(line_in(text), '\t', '\r')
  pieces_lack(columns[4], ',', '\t')
  pieces_lack(columns[4], ',', '\n')
  pieces_lack(columns[4], ',', '\r')
  pieces_lack(columns[4], ',', ',')
  prove are_codes(site.reference)
  if is_spelled(alt_alleles_in(text)[index]) {
    contig = contig_of(text, reference) else ""
    original = site_in(text, index) else site
    prove are_codes(original.alternative)
    prove are_codes(sequence(contig, original))
    prove every i, letter in site.alternative {
      letter == sequence(contig, site)[site.position - 1 + i]
    }

    prove are_codes(site.alternative)
    prove upper_case(site.alternative) == site.alternative
  } else {
    prove site.alternative == alt_alleles_in(text)[index]
  }

  prove upper_case(site.reference) == site.reference
  columns_read_back(text, header, index + 1, site)
  parts_one(site.alternative, ',')
  int_reads_back(site.position, 0)
}

// A record is one line with the row's columns, so no bird's fields land under another's name.
pub proof fn columns_read_back(text: [u8], header: Header, alternative: Int, site: Site) {
  require is_readable(text, header), is_cell(site.reference), is_cell(site.alternative)

  spec columns = columns_for(columns_in(text), header, alternative, site)
  claim line_in(columns.join("\t")) == columns.join("\t")
    and columns_in(columns.join("\t")) == columns
  claim not columns.join("\t").has('\n') and not columns.join("\t").has('\r')

  columns_lack(text, header, alternative, site, '\t')
  columns_lack(text, header, alternative, site, '\n')
  columns_lack(text, header, alternative, site, '\r')
  joined_lacks(columns, '\t', '\n')

  // No column has a tab in it, so splitting undoes joining.
  joined_splits(columns, '\t')
}

pub spec fn is_cell(text: [u8]) -> Bool {
  every byte in text { byte is not '\t' | '\n' | '\r' }
}

// A bird has as many fields as it had, so each is still under its own key in FORMAT.
pub proof fn fields_read_back(
  text: [u8],
  keys: [[u8]],
  header: Header,
  alternatives: Int,
  alternative: Int,
) {
  spec before = text.parts(':')
  spec call = call_of_bird(text, keys)
  spec after = bird_for(text, keys, header, alternatives, alternative).parts(':')

  require before.size <= keys.size

  claim after.size == before.size and every i, field in after {
    field == field_for(before[i], keys[i], call, header, alternatives, alternative)
  }

  prove every i, field in before {
    not field_for(field, keys[i], call, header, alternatives, alternative).has(':')
  } by {
    field_lacks(field, keys[i], call, header, alternatives, alternative, ':')
  }

  // No field has a colon in it, so splitting undoes joining.
  joined_splits(
    range_list(0, before.size)
      .map(i => field_for(before[i], keys[i], call, header, alternatives, alternative)),
    ':',
  )
}

// Unless it's missing or a list, the END of a record that's spelled out is REF's last position,
// however many alternatives the row had. It's also missing where a Character couldn't hold that.
pub proof fn end_reads_back(
  given: [u8],
  header: Header,
  alternatives: Int,
  alternative: Int,
  site: Site,
) {
  require is_spelled(site.alternative), 1 <= alternative <= alternatives
  require fits(given, declaration_of(header.info_fields, "END"), alternatives, none)

  spec entry = entry_for("END=" + given, header, alternatives, alternative, site)
  claim entry == "END=" + signed_decimal(site.position + site.reference.size - 1)
    or entry == "END=."
    or entry.has(',')
}

// A record's field has the reference's value, the alternative's, or those of their genotypes.
pub proof fn values_read_back(
  text: [u8],
  declared: Declaration,
  alternatives: Int,
  alternative: Int,
  ploidy: Int?,
) {
  require fits(text, declared, alternatives, ploidy), text != ".", 1 <= alternative <= alternatives

  spec before = text.parts(',')
  spec after = values_for(text, declared, alternatives, alternative).parts(',')
  claim if declared.number is :per_alternative { after == [before[alternative - 1]] }
  claim if declared.number is :per_allele { after == [before[0], before[alternative]] }
  claim if declared.number is :per_genotype {
    found = after.size - 1
    before.size == genotype_count(alternatives + 1, found) and every copies, value in after {
      place = place_of(alternative, found, copies)
      value == before[place]
        and genotype_at(alternatives + 1, found, place) == with_copies(alternative, found, copies)
    }
  }

  pieces_lack(text, ',', ',')
  parts_rejoin(text, before, ",")
  if declared.number is :per_alternative { joined_splits([before[alternative - 1]], ',') }
  if declared.number is :per_allele { joined_splits([before[0], before[alternative]], ',') }
  if declared.number is :per_genotype {
    prove if ploidy is some(called) { range_list(0, before.size)[called] == called }
    spec found = ploidy_with(alternatives + 1, before.size) else 0
    prove genotype_count(alternatives + 1, found) == before.size
    prove every copies in 0..=found {
      place = place_of(alternative, found, copies)
      0 <= place < before.size
        and genotype_at(alternatives + 1, found, place) == with_copies(alternative, found, copies)
    } by {
      place_is_right(alternatives + 1, alternative, found, copies)
    }

    spec places = range_list(0, found + 1).map(copies => place_of(alternative, found, copies))
    joined_splits(places.map(place => before.get(place) else ""), ',')
  }
}

// In a record, each value of a Number=P field is in the same place as the allele that it came with.
// `call_keeps_its_meaning` shows that `order` has each of the call's places once.
pub proof fn called_values_read_back(
  text: [u8],
  key: [u8],
  call: [u8],
  header: Header,
  alternatives: Int,
  alternative: Int,
) {
  require key != "GT", text != ".", ploidy_in(call) is not none
  require declaration_of(header.format_fields, key)?.number is some(:per_called_allele)
  require is_field(text, key, header, alternatives, ploidy_in(call))

  spec before = text.parts(',')
  spec after = field_for(text, key, call, header, alternatives, alternative).parts(',')
  spec alleles_before = calls.alleles_in(call)
  spec alleles_after = calls.alleles_in(call_text_for(call, alternative))
  spec order = order_for(call, alternative)
  claim after.size == before.size and order.size == before.size and every i, place in order {
    after[i] == before[place]
      and alleles_after[i] == [allele_for(alleles_before[place], alternative)]
  }

  call_keeps_its_meaning(call, alternative)
  order_is_whole(marks_for(call, alternative), call.has('|'))
}
