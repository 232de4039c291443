part of row

// The text that each part of a row is written as, which ties what was read to what's written.

spec fn BirdField.written_for(self, bird_call: [CalledAllele], alternative: Int) -> [u8] {
  match self {
    :call(call) => calls.written_for(call, alternative)
    :values(values) => values.written_for(alternative)
    :called_values(items) => written_at(items, calls.order_for(bird_call, alternative))
  }
}

spec fn written_at(items: [[u8]], places: [Int]) -> [u8] {
  places.map(place => items.get(place) else "").join(",")
}

spec fn call_in(bird: [BirdField]) -> [CalledAllele] {
  if bird.first() is some(:call(call)) { call } else { [] }
}

spec fn written_bird(bird: [BirdField], alternative: Int) -> [u8] {
  bird.map(field => field.written_for(call_in(bird), alternative)).join(":")
}

spec fn written_entry(
  key: [u8],
  values: Values,
  alternative: Int,
  site: Site,
  is_end_short: Bool,
) -> [u8] {
  name = if values.items.is_empty() { key } else { key + "=" }
  picked = values.picked_for(alternative)
  is_moved = key == "END" and picked.size == 1 and picked[0] != "." and is_spelled(site.alternative)
  name + if is_moved { rules.end_for(site, is_end_short) } else { values.written_for(alternative) }
}

spec fn written_info(
  info: [(Str, Values)],
  alternative: Int,
  site: Site,
  is_end_short: Bool,
) -> [u8] {
  info.map(((key, values)) => written_entry(key, values, alternative, site, is_end_short)).join(";")
}

pub spec fn Row.columns_for(self, alternative: Int, site: Site) -> [[u8]] {
  fixed: [[u8]] = [
    @contig,
    signed_decimal(site.position),
    @id,
    site.reference,
    site.alternative,
    @quality,
    @filter,
    written_info(@info, alternative, site, @is_end_short),
  ]
  format = @format else return fixed
  fixed + [format] + @birds.map(bird => written_bird(bird, alternative))
}
