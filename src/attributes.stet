// Takes apart what a ## line has in angle brackets, such as <ID=DP,Description="Depth, in reads">.

pub data Attributes {
  // Each key with its value, in their order. A quoted value keeps its quotes.
  pairs: List<(Str, Str)> = [],
  // Some part has no = and isn't blank, such as the 000 of length=12,000. It's in no pair.
  has_stray_part: Bool = false,
}

// Returns none if a bracket is missing, or a quote isn't closed.
pub fn Attributes.parse(text: Str) -> Attributes? {
  inside = try (try text.trim().strip_prefix("<")).strip_suffix(">")

  var attributes = Attributes {}
  for part in try split_outside_quotes(inside) {
    (key, value) = part.cut('=')
    if value is some(given) {
      attributes.pairs.push((key.trim(), given.trim()))
    } else if not part.trim().is_empty() {
      attributes.has_stray_part = true
    }
  }

  attributes
}

// Returns none if the attribute is missing, or is given twice with different values.
pub fn Attributes.value_of(self, name: Str) -> Text? {
  (_, first) = try @pairs.first_where(((key, _)) => key == name)
  if @pairs.any(((key, value)) => key == name and value != first) { return none }
  first
}

// Splits at commas. Returns none if a quote isn't closed.
fn split_outside_quotes(text: Str) -> List<Str>? {
  var parts = List<Str>(), start = 0, is_quoted = false, is_escaped = false
  for at, byte in text.bytes {
    if is_escaped {
      is_escaped = false
    } else if byte == '\\' {
      is_escaped = is_quoted
    } else if byte == '"' {
      is_quoted = not is_quoted
    } else if byte == ',' and not is_quoted {
      parts.push(text[start..at])
      start = at + 1
    }
  }

  if is_quoted { return none }
  parts.push(text[start..])
  parts
}
