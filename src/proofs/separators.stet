part of proved

// No piece of a record holds a separator that the row's own piece didn't.

proof fn columns_lack(text: [u8], header: Header, alternative: Int, site: Site, byte: u8) {
  require is_readable(text, header),
    is_cell(site.reference),
    is_cell(site.alternative),
    byte is '\t' | '\n' | '\r'
  claim every column in columns_for(columns_in(text), header, alternative, site) {
    not column.has(byte)
  }

  spec columns = columns_in(text)
  prove every i in 0..columns.size {
    not column_for(columns, i, header, alternative, site).has(byte)
  } by {
    if i == 7 {
      info_lacks(columns[7], header, alternatives_in(columns[4]), alternative, site, byte)
    }

    if i >= 9 {
      bird_lacks(
        columns[i],
        columns[8].parts(':'),
        header,
        alternatives_in(columns[4]),
        alternative,
        byte,
      )
    }
  }
}

proof fn info_lacks(
  text: [u8],
  header: Header,
  alternatives: Int,
  alternative: Int,
  site: Site,
  byte: u8,
) {
  require byte is '\t' | '\n' | '\r', not text.has(byte)
  claim not info_for(text, header, alternatives, alternative, site).has(byte)

  prove every entry in text.parts(';') {
    not entry_for(entry, header, alternatives, alternative, site).has(byte)
  } by {
    (key, value) = entry.cut('=')
    if value is some(given) {
      values_lack(given, declaration_of(header.info_fields, key), alternatives, alternative, byte)
    }
  }
}

proof fn bird_lacks(
  text: [u8],
  keys: [[u8]],
  header: Header,
  alternatives: Int,
  alternative: Int,
  byte: u8,
) {
  require byte is '\t' | '\n' | '\r', not text.has(byte)
  claim not bird_for(text, keys, header, alternatives, alternative).has(byte)

  spec fields = text.parts(':')
  spec call = call_of_bird(text, keys)
  spec count = min(fields.size, keys.size)
  prove every i in 0..count {
    not field_for(fields[i], keys[i], call, header, alternatives, alternative).has(byte)
  } by {
    field_lacks(fields[i], keys[i], call, header, alternatives, alternative, byte)
  }
}

proof fn field_lacks(
  text: [u8],
  key: [u8],
  call: [u8]?,
  header: Header,
  alternatives: Int,
  alternative: Int,
  byte: u8,
) {
  require byte is '\t' | '\n' | '\r' | ':', not text.has(byte)
  claim not field_for(text, key, call, header, alternatives, alternative).has(byte)

  values_lack(text, declaration_of(header.format_fields, key), alternatives, alternative, byte)
  call_lacks(text, alternative, byte)
  if call is some(given) { called_values_lack(text, given, alternative, byte) }
}

proof fn call_lacks(text: [u8], alternative: Int, byte: u8) {
  require byte is '\t' | '\n' | '\r' | ':'
  claim not call_text_for(text, alternative).has(byte)

  spec marks = marks_for(text, alternative)
  separators_fit(text)
  interleaved_lacks(
    separators_in(text),
    order_for(text, alternative).map(place => marks[place]),
    byte,
  )
}

proof fn called_values_lack(text: [u8], call: [u8], alternative: Int, byte: u8) {
  require byte != ',', not text.has(byte)
  claim not called_values_for(text, call, alternative).has(byte)

  pieces_lack(text, ',', byte)
}

proof fn values_lack(
  text: [u8],
  declaration: Declaration?,
  alternatives: Int,
  alternative: Int,
  byte: u8,
) {
  require byte != ',', not text.has(byte)
  claim not values_for(text, declaration, alternatives, alternative).has(byte)

  pieces_lack(text, ',', byte)
}
