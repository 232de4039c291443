// Reads one row of a VCF table, and writes the record for each of its alternatives.

part proofs/row

import ./calls { CalledAllele, call_for, parse_call, allele_places, stated_ploidy, write_call }
import ./end { End }
import ./header { Declaration, Header, first_bird_column, format_column }
import ./letters { are_codes, is_dna, is_spelled }
import ./problem { RowProblem }
import ./rules/calls as call_rules
import ./rules/row as rules
import ./site { Site }
import ./values { Values }

pub type Row {
  pub readonly contig: Str,
  // One for each alternative, in ALT's order. If ALT is a dot, there's one for that.
  pub readonly sites: List<Site>,
  id: Str,
  quality: Str,
  filter: Str,
  info: List<InfoEntry>,
  format: Str?,
  birds: List<List<BirdField>>,
}
  claim every site in @sites {
    is_utf8(site.alternative) and (are_codes(site.alternative) or not is_spelled(site.alternative))
  }

type InfoEntry = end(End) | values(key: Str, values: Values)

type BirdField =
  | call(List<CalledAllele>)
  | values(Values)
  // A Number=P field's values, one for each allele of the bird's call, which they move with.
  | called_values(List<Str>)

data FormatField { key: Str, declaration: Declaration? }

pub fn Row.parse(text: Str, header: Header) -> Row fails RowProblem {
  spec texts = rules.columns_in(text)
  claim succeeds == rules.is_readable(text, header)
  claim (fails :other_table) == rules.starts_other_table(text, header)
  claim if succeeds {
    result.contig == texts[0] and rules.are_sites_of(result.sites, texts)
  }

  claim if succeeds {
    every alternative in 1..=result.sites.size {
      every site: Site {
        result.columns_for(alternative, site) == rules.columns_for(texts, header, alternative, site)
      }
    }
  }

  line = text.trim_suffix("\n").trim_suffix("\r")
  columns = line.split('\t').list()

  // This comes first, since a caller carries on after any other reason.
  if columns[0].cut(' ').0 == "#CHROM" and columns.map(name => Text(name)) != header.columns {
    fail :other_table
  }

  if line.has('\n') or line.has('\r') { fail :line_break }
  if columns.size != header.columns.size {
    fail :wrong_column_count(header.columns.size, columns.size)
  }

  [contig, position, id, reference, alt, quality, filter, info, ..] =
    columns else panic("a header has at least eight columns")

  sites = parse_sites(position, reference, alt)
  alternatives = if alt == "." { 0 } else { sites.size }
  Row {
    contig,
    sites,
    id,
    quality,
    filter,
    info: parse_info(info, header, alternatives),
    format: columns.get(format_column),
    birds: parse_birds(columns, header, alternatives),
  }
}

fn parse_sites(pos: Str, ref: Str, alt: Str) -> List<Site> fails RowProblem {
  claim succeeds == rules.can_read_sites(pos, ref, alt)
  claim never fails :other_table
  claim if succeeds {
    result.size == alt.parts(',').size
      and every i, site in result { rules.site_of(pos, ref, alt.parts(',')[i]) == site }
  }

  position = pos.to_int() else fail :bad_column("POS")
  if not is_dna(ref) { fail :bad_column("REF") }

  var sites = List<Site>()
  for allele in alt.split(',') {
    if not (is_dna(allele) or is_symbolic(allele) or alt == ".") { fail :bad_column("ALT") }
    alternative = if is_dna(allele) { allele.bytes.upper_ascii() } else { copy allele.bytes }
    sites.push(Site { position, reference: ref.bytes.upper_ascii(), alternative })
  }

  sites
}

// An overlapping deletion (*), a named allele (<DEL>) or a breakend (A[Z:5[, A. or .A).
fn is_symbolic(allele: Str) -> Bool {
  claim result == rules.is_symbol(allele)

  allele == "*"
    or (allele.starts_with("<") and allele.ends_with(">"))
    or allele.count("[") == 2
    or allele.count("]") == 2
    or is_dna(allele.strip_prefix(".") else allele.strip_suffix(".") else "")
}

fn parse_info(text: Str, header: Header, alternatives: Size) -> List<InfoEntry> fails RowProblem {
  claim succeeds == rules.is_info(text, header, alternatives)
  claim never fails :other_table
  claim if succeeds {
    every alternative in 1..=max(alternatives, 1) {
      every site: Site {
        written_info(result, alternative, site)
          == rules.info_for(text, header, alternatives, alternative, site)
      }
    }
  }

  spec texts = text.parts(';')
  var info = List<InfoEntry>()
  for entry in text.split(';') {
    invariant info.size <= texts.size and _rest.remaining() == texts[info.size..]
    invariant every i in 0..info.size { rules.is_entry(texts[i], header, alternatives) }
    invariant every i, parsed in info {
      every alternative in 1..=max(alternatives, 1) {
        every site: Site {
          written_entry(parsed, alternative, site)
            == rules.entry_for(texts[i], header, alternatives, alternative, site)
        }
      }
    }

    info.push(parse_entry(entry, header, alternatives))
  }

  info
}

fn parse_entry(text: Str, header: Header, alternatives: Size) -> InfoEntry fails RowProblem {
  claim succeeds == rules.is_entry(text, header, alternatives)
  claim if succeeds {
    every alternative in 1..=max(alternatives, 1) {
      every site: Site {
        written_entry(result, alternative, site)
          == rules.entry_for(text, header, alternatives, alternative, site)
      }
    }
  }

  // A dot is an empty INFO, even if the header declares a field of that name.
  (key, value) = text.cut('=')
  declaration = if text == "." { none } else { header.info_fields.get(key) }
  values = Values.parse(value, declaration, alternatives, none) catch fault {
    fail :bad_field(key, none, fault)
  }

  if key == "END" and value is not none { return :end(End.new(values, declaration)) }
  :values(key, values)
}

fn parse_birds(columns: [Str], header: Header, alternatives: Size) -> List<List<BirdField>>
    fails RowProblem {
  proved require columns.size == header.columns.size
  claim succeeds == rules.are_birds(columns, header, alternatives)
  claim never fails :other_table
  claim if succeeds {
    result.size == max(columns.size - 9, 0) and every i, bird in result {
      every alternative in 1..=max(alternatives, 1) {
        written_bird(bird, alternative) == rules.bird_for(
          columns[9 + i],
          columns[8].parts(':'),
          header,
          alternatives,
          alternative,
        )
      }
    }
  }

  keys = (columns.get(format_column) else return []).split(':').list()

  // VCF puts GT first, and a bird's other fields are checked against the ploidy that it shows.
  if keys[1..].has("GT") { fail :bad_column("FORMAT") }

  // LAA or LA names the alternatives that a bird's LAD and LPL are about. Copying those to every
  // record would give one alternative's counts to another.
  if alternatives > 1 and keys.has("LAA") { fail :local_alleles }
  if alternatives > 1 and keys.has("LA") { fail :local_alleles_in_la }

  format = keys.map(key => FormatField { key, declaration: header.format_fields.get(key) })

  prove format.map(field => field.key) == keys
  var birds = List<List<BirdField>>()
  for column in first_bird_column..columns.size {
    birds.push(parse_bird(columns[column], column, header, format, alternatives))
  }

  birds
}

// A bird may leave out FORMAT's last fields.
fn parse_bird(
  text: Str,
  column: Size,
  header: Header,
  format: [FormatField],
  alternatives: Size,
) -> List<BirdField> fails RowProblem {
  proved require every i, field in format {
    field.declaration == header.format_fields.get(field.key) and (i == 0 or field.key != "GT")
  }

  spec keys = format.map(field => field.key)
  claim succeeds == rules.is_bird(text, keys, header, alternatives)
  claim if succeeds {
    every alternative in 1..=max(alternatives, 1) {
      written_bird(result, alternative)
        == rules.bird_for(text, keys, header, alternatives, alternative)
    }
  }

  name = header.columns[column]
  spec texts = text.parts(':')
  var fields = List<BirdField>(), ploidy: Size? = none
  for value in text.split(':') {
    invariant fields.size <= min(texts.size, format.size)
      and _rest.remaining() == texts[fields.size..]
    invariant ploidy == if fields.size > 0 { rules.ploidy_of_bird(text, keys) } else { none }
    invariant every i in 0..fields.size {
      rules.is_field(texts[i], keys[i], header, alternatives, rules.ploidy_of_bird(text, keys))
    }

    invariant (fields.first() is some(:call(_))) == (fields.size > 0 and keys[0] == "GT")
    invariant if fields.first() is some(:call(call)) {
      call.size == call_rules.alleles_in(texts[0]).size and every alternative: Size {
        calls.order_for(call, alternative) == call_rules.order_for(texts[0], alternative)
      }
    }

    invariant every i, field in fields {
      every alternative in 1..=max(alternatives, 1) {
        field.written_for(call_in(fields), alternative) == rules.field_for(
          texts[i],
          keys[i],
          rules.call_of_bird(text, keys),
          header,
          alternatives,
          alternative,
        )
      }
    }

    field = format.get(fields.size) else fail :bad_column(name)
    if field.key == "GT" {
      call = parse_call(value, alternatives) else fail :bad_field(field.key, name, :bad_call)
      ploidy = stated_ploidy(call)
      fields.push(:call(call))
    } else {
      values = Values.parse(value, field.declaration, alternatives, ploidy) catch fault {
        fail :bad_field(field.key, name, fault)
      }

      if field.declaration?.number is some(:per_called_allele)
          and fields.first() is some(:call(call))
          and values.items.size == call.size {
        fields.push(:called_values(take values.items))
      } else {
        fields.push(:values(values))
      }
    }
  }

  fields
}

// Returns the line for one alternative, at its rewritten site. The first alternative is 1.
pub fn Row.record_for(self, alternative: Size, site: Site) -> Text {
  spec columns = @columns_for(alternative, site)
  claim if is_utf8(site.reference) and is_utf8(site.alternative) { result == columns.join("\t") }

  var out = "{@contig}\t{site.position}\t{@id}\t"
  out.add("{site.reference.utf8_lossy()}\t{site.alternative.utf8_lossy()}\t{@quality}\t{@filter}")
  out.push('\t')
  write_info(edit out, @info, alternative, site)
  prove if is_utf8(site.reference) and is_utf8(site.alternative) { out == columns[..8].join("\t") }

  format = @format else return out
  out.add("\t{format}")
  for index, bird in @birds {
    invariant if is_utf8(site.reference) and is_utf8(site.alternative) {
      out == columns[..9 + index].join("\t")
    }

    out.push('\t')
    write_bird(edit out, bird, alternative)
  }

  out
}

fn write_info(edit out: Text, info: [InfoEntry], alternative: Size, site: Site) {
  claim out == old out + written_info(info, alternative, site)

  for index, entry in info {
    if index > 0 { out.push(';') }
    write_entry(edit out, entry, alternative, site)
  }
}

fn write_entry(edit out: Text, entry: InfoEntry, alternative: Size, site: Site) {
  claim out == old out + written_entry(entry, alternative, site)

  match entry {
    :end(end) => {
      out.add("END=")
      end.write(edit out, alternative, site)
    }
    :values(key, values) => {
      out.add(key)
      if not values.items.is_empty() { out.push('=') }
      values.write(edit out, alternative)
    }
  }
}

fn write_bird(edit out: Text, bird: [BirdField], alternative: Size) {
  claim out == old out + written_bird(bird, alternative)

  for index, field in bird {
    if index > 0 { out.push(':') }
    match field {
      :call(call) => write_call(edit out, call_for(call, alternative))
      :values(values) => values.write(edit out, alternative)
      :called_values(items) => {
        :call(call) = bird[0] else panic("these values come after a call")
        write_at(edit out, items, allele_places(call, alternative))
      }
    }
  }
}

fn write_at(edit out: Text, items: [Str], places: [Size]) {
  claim out == old out + written_at(items, places)

  for index, place in places {
    if index > 0 { out.push(',') }
    out.add(items[place])
  }
}
