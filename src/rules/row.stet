// Which rows can be read, and what each of their records says, in terms of their text.

import ../header { Declaration, Header }
import ../letters { is_spelled }
import ../site { Site }
import ./calls { alleles_in, call_text_for, called_values_for, is_call, ploidy_in }
import ./values { fits, is_integer, is_text, values_for }

// A row may end with a line ending, which isn't part of it.
pub spec fn line_in(text: [u8]) -> [u8] {
  line = if text.ends_with("\n") { text[..text.size - 1] } else { text }
  if line.ends_with("\r") { line[..line.size - 1] } else { line }
}

// CHROM, POS, ID, REF, ALT, QUAL, FILTER and INFO, and then FORMAT and the birds.
pub spec fn columns_in(text: [u8]) -> [[u8]] { line_in(text).parts('\t') }

pub spec fn alternatives_in(alt: [u8]) -> Int {
  if alt == "." { 0 } else { alt.parts(',').size }
}

// A line whose first word is #CHROM, and that doesn't name just the header's columns, in order.
pub spec fn starts_other_table(text: [u8], header: Header) -> Bool {
  line = line_in(text)
  line.starts_with("#CHROM")
    and (line.size == 6 or line[6] is '\t' | ' ')
    and columns_in(text) != header.columns
}

pub spec fn is_readable(text: [u8], header: Header) -> Bool {
  columns = columns_in(text)
  if starts_other_table(text, header) { return false }
  if line_in(text).has('\n') or line_in(text).has('\r') { return false }
  if columns.size != header.columns.size or columns.size < 8 { return false }

  alternatives = alternatives_in(columns[4])
  can_read_sites(columns[1], columns[3], columns[4])
    and is_info(columns[7], header, alternatives)
    and are_birds(columns, header, alternatives)
}

pub spec fn can_read_sites(pos: [u8], ref: [u8], alt: [u8]) -> Bool {
  is_integer(pos)
    and is_spelled(ref)
    and (alt == "." or every allele in alt.parts(',') { is_spelled(allele) or is_symbol(allele) })
}

// An overlapping deletion (*), a named allele (<DEL>) or a breakend (A[Z:5[, A. or .A).
pub spec fn is_symbol(text: [u8]) -> Bool {
  text == "*"
    or (text.starts_with("<") and text.ends_with(">"))
    or text.count_occurrences("[") == 2
    or text.count_occurrences("]") == 2
    or (text.starts_with(".") and is_spelled(text[1..]))
    or (text.ends_with(".") and is_spelled(text[..text.size - 1]))
}

pub spec fn are_sites_of(sites: [Site], columns: [[u8]]) -> Bool {
  columns.size >= 5 and sites.size == columns[4].parts(',').size and every i, site in sites {
    site_of(columns[1], columns[3], columns[4].parts(',')[i]) == site
  }
}

// Letters are read in either case. No list can hold more than 2^48 of them.
pub spec fn site_of(pos: [u8], ref: [u8], allele: [u8]) -> Site? {
  position = parsed_int(pos) else return none
  if not (is_integer(pos) and 0 < ref.size <= 1 << 48 and allele.size <= 1 << 48) { return none }
  Site {
    position,
    reference: upper_case(ref),
    alternative: if is_spelled(allele) { upper_case(allele) } else { allele },
  }
}

pub spec fn upper_case(text: [u8]) -> [u8] { text.map(letter => letter.upper_ascii()) }

pub spec fn is_info(text: [u8], header: Header, alternatives: Int) -> Bool {
  every entry in text.parts(';') { is_entry(entry, header, alternatives) }
}

pub spec fn is_entry(text: [u8], header: Header, alternatives: Int) -> Bool {
  (key, value) = text.cut('=')
  text == "." or fits(value, declaration_of(header.info_fields, key), alternatives, none)
}

// FORMAT is the ninth column, and the birds come after it. Local alleles can't be split.
pub spec fn are_birds(columns: [[u8]], header: Header, alternatives: Int) -> Bool {
  format = columns.get(8) else return true
  keys = format.parts(':')
  (every i in 1..keys.size { keys[i] != "GT" })
    and (alternatives <= 1 or every key in keys { key != "LAA" and key != "LA" })
    and every i in 9..columns.size { is_bird(columns[i], keys, header, alternatives) }
}

// `keys` are FORMAT's. A bird may leave out the last of them.
pub spec fn is_bird(text: [u8], keys: [[u8]], header: Header, alternatives: Int) -> Bool {
  fields = text.parts(':')
  fields.size <= keys.size and every i, field in fields {
    is_field(field, keys[i], header, alternatives, ploidy_of_bird(text, keys))
  }
}

pub spec fn is_field(
  text: [u8],
  key: [u8],
  header: Header,
  alternatives: Int,
  ploidy: Int?,
) -> Bool {
  if key == "GT" { return is_call(text, alternatives) }
  fits(text, declaration_of(header.format_fields, key), alternatives, ploidy)
}

pub spec fn ploidy_of_bird(text: [u8], keys: [[u8]]) -> Int? {
  if keys.size > 0 and keys[0] == "GT" { ploidy_in(text.parts(':')[0]) } else { none }
}

pub spec fn call_of_bird(text: [u8], keys: [[u8]]) -> [u8]? {
  if keys.size > 0 and keys[0] == "GT" { text.parts(':')[0] } else { none }
}

// The columns of the record for one alternative, which counts from 1, at its rewritten site.
pub spec fn columns_for(columns: [[u8]], header: Header, alternative: Int, site: Site) -> [[u8]] {
  range_list(0, columns.size).map(i => column_for(columns, i, header, alternative, site))
}

pub spec fn column_for(
  columns: [[u8]],
  i: Int,
  header: Header,
  alternative: Int,
  site: Site,
) -> [u8] {
  text = columns.get(i) else return ""
  match i {
    0 | 2 | 5 | 6 | 8 => text
    1 => signed_decimal(site.position)
    3 => site.reference
    4 => site.alternative
    7 => info_for(text, header, alternatives_in(columns[4]), alternative, site)
    else => bird_for(text, columns[8].parts(':'), header, alternatives_in(columns[4]), alternative)
  }
}

pub spec fn info_for(
  text: [u8],
  header: Header,
  alternatives: Int,
  alternative: Int,
  site: Site,
) -> [u8] {
  text.parts(';').map(entry => entry_for(entry, header, alternatives, alternative, site)).join(";")
}

// `site` is the record's own, whose last position is its END.
pub spec fn entry_for(
  text: [u8],
  header: Header,
  alternatives: Int,
  alternative: Int,
  site: Site,
) -> [u8] {
  (key, value) = text.cut('=')
  given = value else return text
  own = values_for(given, declaration_of(header.info_fields, key), alternatives, alternative)
  if key == "END" and own != "." and not own.has(',') and is_spelled(site.alternative) {
    return "END=" + end_for(site, is_end_a_character(header))
  }

  key + "=" + own
}

// An END that's declared as a Character is missing if the position has more than one digit.
pub spec fn end_for(site: Site, is_character: Bool) -> [u8] {
  last = site.position + site.reference.size - 1
  if is_character and last > 9 { "." } else { signed_decimal(last) }
}

pub spec fn is_end_a_character(header: Header) -> Bool {
  declaration_of(header.info_fields, "END")?.value_type is some(:character)
}

pub spec fn bird_for(
  text: [u8],
  keys: [[u8]],
  header: Header,
  alternatives: Int,
  alternative: Int,
) -> [u8] {
  fields = text.parts(':')
  call = call_of_bird(text, keys)
  range_list(0, min(fields.size, keys.size))
    .map(i => field_for(fields[i], keys[i], call, header, alternatives, alternative))
    .join(":")
}

// `call` is the bird's, as the row has it.
pub spec fn field_for(
  text: [u8],
  key: [u8],
  call: [u8]?,
  header: Header,
  alternatives: Int,
  alternative: Int,
) -> [u8] {
  if key == "GT" { return call_text_for(text, alternative) }
  declaration = declaration_of(header.format_fields, key)
  if declaration?.number is some(:per_called_allele)
      and call is some(given)
      and text.parts(',').size == alleles_in(given).size {
    return called_values_for(text, given, alternative)
  }

  values_for(text, declaration, alternatives, alternative)
}

pub spec fn declaration_of(fields: Map<Text, Declaration>, key: [u8]) -> Declaration? {
  if is_text(key) { fields.get(key) } else { none }
}
