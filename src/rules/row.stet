// Which rows can be read, and what each of their records says, in terms of their text.

import ../header { Header }
import ../letters { is_spelled }
import ../site { Site }
import ./calls { call_text_for, is_call, ploidy_in }
import ./values { fits, values_for }

pub spec fn is_info(text: [u8], header: Header, alternatives: Int) -> Bool {
  every entry in text.parts(';') { is_entry(entry, header, alternatives) }
}

pub spec fn is_entry(text: [u8], header: Header, alternatives: Int) -> Bool {
  (key, value) = text.cut('=')
  fits(value, header.info_fields.get(key), alternatives, none)
}

// FORMAT is the ninth column, and the birds come after it.
pub spec fn are_birds(columns: [[u8]], header: Header, alternatives: Int) -> Bool {
  format = columns.get(8) else return true
  keys = format.parts(':')
  (every i in 1..keys.size { keys[i] != "GT" })
    and every i in 9..columns.size { is_bird(columns[i], keys, header, alternatives) }
}

// `keys` are FORMAT's. A bird may leave out the last of them.
pub spec fn is_bird(text: [u8], keys: [[u8]], header: Header, alternatives: Int) -> Bool {
  fields = text.parts(':')
  fields.size <= keys.size and every i, field in fields {
    is_field(field, keys[i], header, alternatives, ploidy_of_bird(text, keys))
  }
}

pub spec fn is_field(
  text: [u8],
  key: [u8],
  header: Header,
  alternatives: Int,
  ploidy: Int?,
) -> Bool {
  if key == "GT" { return is_call(text, alternatives) }
  fits(text, header.format_fields.get(key), alternatives, ploidy)
}

pub spec fn ploidy_of_bird(text: [u8], keys: [[u8]]) -> Int? {
  if keys.size > 0 and keys[0] == "GT" { ploidy_in(text.parts(':')[0]) } else { none }
}

pub spec fn info_for(
  text: [u8],
  header: Header,
  alternatives: Int,
  alternative: Int,
  site: Site,
) -> [u8] {
  text.parts(';').map(entry => entry_for(entry, header, alternatives, alternative, site)).join(";")
}

// `site` is the record's own, whose last position is its END.
pub spec fn entry_for(
  text: [u8],
  header: Header,
  alternatives: Int,
  alternative: Int,
  site: Site,
) -> [u8] {
  (key, value) = text.cut('=')
  given = value else return text
  if key == "END" and given != "." and given.parts(',').size == 1 and is_spelled(site.alternative) {
    return "END=" + signed_decimal(site.position + site.reference.size - 1)
  }

  key + "=" + values_for(given, header.info_fields.get(key), alternatives, alternative)
}

pub spec fn bird_for(
  text: [u8],
  keys: [[u8]],
  header: Header,
  alternatives: Int,
  alternative: Int,
) -> [u8] {
  fields = text.parts(':')
  range_list(0, min(fields.size, keys.size))
    .map(i => field_for(fields[i], keys[i], header, alternatives, alternative))
    .join(":")
}

pub spec fn field_for(
  text: [u8],
  key: [u8],
  header: Header,
  alternatives: Int,
  alternative: Int,
) -> [u8] {
  if key == "GT" { return call_text_for(text, alternative) }
  values_for(text, header.format_fields.get(key), alternatives, alternative)
}
