// Which rows can be read, and what each of their records says, in terms of their text.

import ../header { Header }
import ./calls { call_text_for, is_call, ploidy_in }
import ./values { fits, values_for }

// FORMAT is the ninth column, and the birds come after it.
pub spec fn are_birds(columns: [[u8]], header: Header, alternatives: Int) -> Bool {
  format = columns.get(8) else return true
  keys = format.parts(':')
  (every i in 1..keys.size { keys[i] != "GT" })
    and every i in 9..columns.size { is_bird(columns[i], keys, header, alternatives) }
}

// `keys` are FORMAT's. A bird may leave out the last of them.
pub spec fn is_bird(text: [u8], keys: [[u8]], header: Header, alternatives: Int) -> Bool {
  fields = text.parts(':')
  fields.size <= keys.size and every i, field in fields {
    is_field(field, keys[i], header, alternatives, ploidy_of_bird(text, keys))
  }
}

pub spec fn is_field(
  text: [u8],
  key: [u8],
  header: Header,
  alternatives: Int,
  ploidy: Int?,
) -> Bool {
  if key == "GT" { return is_call(text, alternatives) }
  fits(text, header.format_fields.get(key), alternatives, ploidy)
}

pub spec fn ploidy_of_bird(text: [u8], keys: [[u8]]) -> Int? {
  if keys.size > 0 and keys[0] == "GT" { ploidy_in(text.parts(':')[0]) } else { none }
}

pub spec fn bird_for(
  text: [u8],
  keys: [[u8]],
  header: Header,
  alternatives: Int,
  alternative: Int,
) -> [u8] {
  fields = text.parts(':')
  range_list(0, min(fields.size, keys.size))
    .map(i => field_for(fields[i], keys[i], header, alternatives, alternative))
    .join(":")
}

pub spec fn field_for(
  text: [u8],
  key: [u8],
  header: Header,
  alternatives: Int,
  alternative: Int,
) -> [u8] {
  if key == "GT" { return call_text_for(text, alternative) }
  values_for(text, header.format_fields.get(key), alternatives, alternative)
}
