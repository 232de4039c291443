part of row

// The text that each part of a row is written as, which ties what was read to what's written.

spec fn BirdField.written_for(self, bird_call: [CalledAllele], alternative: Int) -> [u8] {
  match self {
    :call(call) => calls.written_for(call, alternative)
    :values(values) => values.written_for(alternative)
    :called_values(items) => written_at(items, calls.order_for(bird_call, alternative))
  }
}

spec fn written_at(items: [[u8]], places: [Int]) -> [u8] {
  places.map(place => items.get(place) else "").join(",")
}

spec fn call_in(bird: [BirdField]) -> [CalledAllele] {
  if bird.first() is some(:call(call)) { call } else { [] }
}

spec fn written_bird(bird: [BirdField], alternative: Int) -> [u8] {
  bird.map(field => field.written_for(call_in(bird), alternative)).join(":")
}

spec fn written_entry(entry: InfoEntry, alternative: Int, site: Site) -> [u8] {
  match entry {
    :end(end) => "END=" + end.written_for(alternative, site)
    :values(key, values) => {
      name = if values.items.is_empty() { key.bytes } else { key.bytes + "=" }
      name + values.written_for(alternative)
    }
  }
}

spec fn written_info(info: [InfoEntry], alternative: Int, site: Site) -> [u8] {
  info.map(entry => written_entry(entry, alternative, site)).join(";")
}

pub spec fn Row.columns_for(self, alternative: Int, site: Site) -> [[u8]] {
  fixed: [[u8]] = [
    @contig,
    signed_decimal(site.position),
    @id,
    site.reference,
    site.alternative,
    @quality,
    @filter,
    written_info(@info, alternative, site),
  ]
  format = @format else return fixed
  fixed + [format] + @birds.map(bird => written_bird(bird, alternative))
}
