// Rewrites VCF rows in one standard form: a record for each alternative, trimmed, shifted left and
// sorted. A Normalizer does that for one table. A Combiner, in src/combiner.stet, does it for
// several, and joins their records into one table. The caller reads and writes the files, and
// supplies the reference.

part src/combiner, src/proofs/combiner

import ./proved { site_reads_back }
import ./src/combined_birds { Share, birds_before, shows_shares, write_birds }
import ./src/combined_header { CombineProblem, combine_headers, names_birds }
import ./src/header {
  Declaration, Header, HeaderProblem, first_bird_column, format_column, info_column,
}
import ./src/letters { are_codes, is_dna, is_spelled }
import ./src/problem { CombinedRowProblem, RowProblem }
import ./src/reference { Reference }
import ./src/row { Row }
import ./src/rules/combined { are_distinct, info_keys, repeats_a_key, value_in }
import ./src/rules/row as row_rules
import ./src/rules/table as rules
import ./src/site {
  Site, agrees, is_rewriting, mismatch_at, refuse_mismatch, repeated_alternative, repeats_letters,
  standard_site,
}
import ./src/summary { is_placeholder, summary_of }

// Takes the rows of one VCF table, in any order, and holds their records until they're taken.
pub type Normalizer { header: Header, records: List<Record> = [] }
  claim every record in @records { record.contig_rank == rules.rank_of(record.contig, @header) }

data Record { contig_rank: Size, contig: Text, site: Site, line: Text }

// Takes all of the table's header, from ##fileformat to the #CHROM line.
export fn Normalizer.new(header: Str) -> Normalizer fails HeaderProblem {
  claim if succeeds { result.records.is_empty() }

  Normalizer { header: Header.parse(header) }
}

// Returns the header to write before the records. Each of its lines ends with a line feed.
export fn Normalizer.header_text(self) -> Text { @header.text }

// Adds a record for each of the row's alternatives. If the row has a problem, none is added, and
// you can carry on with the next row, unless the problem is that another table starts here.
export fn Normalizer.add_row(edit self, line: Str, reference: Reference) fails RowProblem {
  spec columns = row_rules.columns_in(line)
  claim succeeds == rules.is_accepted(line, @header, reference)
  claim if fails { identical(self, old self) }
  claim identical(@header, old @header) and @records[..(old @records).size] == old @records
  claim if succeeds {
    @records.size == (old @records).size + rules.alt_alleles_in(line).size
      and every i, record in @records[(old @records).size..] {
        rules.is_standard_site(record.site, line, i, reference)
          and record.line == row_rules.columns_for(columns, @header, i + 1, record.site).join("\t")
          and record.contig == columns[0]
      }
  }

  // No two of a row's records are the same change of letters, so each has all of a bird's copies.
  claim every i in (old @records).size..@records.size {
    every j in (old @records).size..i {
      if is_spelled(@records[i].site.alternative) { @records[i].site != @records[j].site }
    }
  }

  // A mismatch in a row that can be read reaches the caller as one, with both sides' letters.
  claim if row_rules.is_readable(line, @header)
      and rules.contig_of(line, reference) is some(held)
      and rules.site_in(line, 0) is some(site)
      and mismatch_at(held, site) is some(found) {
    fails :reference_mismatch(in_row, in_reference)
      and in_row.bytes == site.reference
      and in_reference.bytes == found
  }

  // No record comes from a contig whose declared length isn't the reference's.
  claim every record in @records[(old @records).size..] {
    if @header.contig_lengths.get(record.contig) is some(length) {
      reference.contig(record.contig) is some(held) and held.size == length
    }
  }

  // Any row of such a contig that can be read, and isn't a mismatch, is reported with both lengths.
  claim if row_rules.is_readable(line, @header)
      and rules.contig_of(line, reference) is some(held)
      and rules.declared_length(line, @header) is some(length)
      and length != held.size
      and rules.site_in(line, 0) is some(site)
      and mismatch_at(held, site) is none {
    fails :wrong_contig_length(in_header, in_reference)
      and in_header == length
      and in_reference == held.size
  }

  // A job that stops for this reason never misses a change of birds, and never stops for a bad row.
  claim (fails :other_table) == row_rules.starts_other_table(line, @header)

  row = Row.parse(line, @header)
  contig = reference.contig(row.contig) else fail :unknown_contig(row.contig)

  // On another assembly, a REF can match by chance. One that doesn't is still called a mismatch.
  if @header.contig_lengths.get(row.contig) is some(length) and length != contig.size {
    refuse_mismatch(contig, row.sites[0])
    fail :wrong_contig_length(in_header: length, in_reference: contig.size)
  }

  rank = @header.contig_ranks.get(row.contig) else @header.contig_ranks.size
  @records.append(records_of(row, contig, rank))
}

fn records_of(row: Row, contig: [u8], contig_rank: Size) -> List<Record> fails RowProblem {
  proved require are_codes(contig)
  claim succeeds
    == (not repeats_letters(row.sites)
      and every site in row.sites { agrees(contig, site) and site.alternative != site.reference })
  claim if succeeds {
    result.size == row.sites.size and every i, record in result {
      is_rewriting(contig, row.sites[i], record.site)
        and record.line == row.columns_for(i + 1, record.site).join("\t")
        and record.contig == row.contig
        and record.contig_rank == contig_rank
    }
  }

  claim if row.sites.first() is some(site) and mismatch_at(contig, site) is some(found) {
    fails :reference_mismatch(in_row, in_reference)
      and in_row == site.reference.utf8_lossy()
      and in_reference == found.utf8_lossy()
  }

  var records = List<Record>()
  for index, original in row.sites {
    site = standard_site(contig, original)
    records.push(Record {
      contig_rank,
      contig: row.contig,
      site,
      line: row.record_for(index + 1, site),
    })
  }

  if repeated_alternative(row.sites) is some(letters) {
    fail :repeated_alternative(letters.utf8_lossy())
  }

  records
}

// Returns the records that have been added since the last call, sorted, as lines with no line feed.
export fn Normalizer.take_records(edit self) -> List<Text> {
  claim result == sorted(old @records).map(record => record.line)
  claim @records.is_empty() and identical(@header, old @header)

  var lines = List<Text>()
  for record in take sorted(replace(edit @records, [])) { lines.push(record.line) }
  lines
}

fn sorted(take records: List<Record>) -> List<Record> {
  claim is_permutation(result, old records)
  claim every i in 1..result.size { not comes_before(result[i], result[i - 1]) }
  claim keeps_ties(result, old records, comes_before)

  records.sort_by(record => record.sort_key())
  records
}

// Contigs that the header doesn't declare share the last rank, so their names order them. The
// table's index breaks ties when tables are combined. A pair of it and this key would sort slower.
fn Record.sort_key(self, table_index: Size = 0) -> (Size, Str, Int, [u8], [u8], Size) {
  (
    @contig_rank,
    @contig[..],
    @site.position,
    @site.reference[..],
    @site.alternative[..],
    table_index,
  )
}

// The same order for claims, written apart so that one slip can't change both.
spec fn comes_before(a: Record, b: Record) -> Bool {
  (a.contig_rank, a.contig, a.site.position, a.site.reference, a.site.alternative)
    < (b.contig_rank, b.contig, b.site.position, b.site.reference, b.site.alternative)
}
