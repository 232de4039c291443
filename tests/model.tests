// Compares whole tables with a slow model, which finds the standard form by trying every variant,
// and a genotype's value by listing every genotype. It calls nothing of the library's.

import random
import ../finch { Normalizer }
import ../src/reference { Reference }
import ./helpers { header_of }

const declarations: List<Text> = [
  "##INFO=<ID=PA,Number=A,Type=String>",
  "##INFO=<ID=PR,Number=R,Type=String>",
  "##FORMAT=<ID=PA,Number=A,Type=String>",
  "##FORMAT=<ID=PR,Number=R,Type=String>",
  "##FORMAT=<ID=PG,Number=G,Type=String>",
  "##FORMAT=<ID=PC,Number=P,Type=String>",
]

// The first allele is REF. Each label stands for one allele's values, wherever the allele goes.
data ModelRow {
  id: Int,
  position: Int,
  alleles: List<Text>,
  labels: List<Text>,
  calls: List<ModelCall>,
  ploidies: List<Int>,
}

// Each allele has a separator before it, and is paired with its own value of a Number=P field.
data ModelCall { separators: List<Text>, alleles: List<(Int?, Text)> }

// With just two letters, repeats are common.
fn draw_letters(edit rng: random.Rng, size: Int) -> Text {
  var letters = ""
  for _ in 0..size {
    letters.add(if rng.below(2) == 0 { "A" } else { "C" })
  }

  letters
}

fn draw_call(edit rng: random.Rng, allele_count: Int) -> ModelCall {
  var call = ModelCall { separators: [], alleles: [] }
  for place in 0..=rng.below(4) {
    separator = if place == 0 and rng.below(4) > 0 {
      ""
    } else if rng.below(4) > 0 {
      "/"
    } else {
      "|"
    }

    allele: Int? = if rng.below(5) == 0 { none } else { rng.below(allele_count) }
    call.separators.push(separator)
    call.alleles.push((allele, "p{place}"))
  }

  call
}

fn draw_row(edit rng: random.Rng, id: Int, contig: Str) -> ModelRow {
  start = rng.below(contig.size)
  size = 1 + rng.below(min(4, contig.size - start))
  var alleles: List<Text> = [contig[start..start + size]]
  if rng.below(8) == 0 { alleles[0] = draw_letters(edit rng, size) }

  // Rows in repeats have many alternatives, and from the tenth on a call has two digits.
  wanted = 2 + rng.below(if id == 0 { 13 } else { 4 })
  while alleles.size < wanted {
    length = 1 + rng.below(4)
    alleles.push_unique(draw_letters(edit rng, length))
  }

  // Now and then, one alternative is written again in another's place.
  if rng.below(8) == 0 {
    again = alleles[1 + rng.below(wanted - 1)]
    place = 1 + rng.below(wanted - 1)
    if alleles[place] != again {
      alleles[place] = if rng.below(2) == 0 { again } else { again.lower_ascii() }
    }
  }

  var calls = List<ModelCall>()
  for _ in 0..3 { calls.push(draw_call(edit rng, wanted)) }

  // A call with no known allele may be written with any number of dots.
  var ploidies = List<Int>()
  for call in calls {
    is_unknown = call.alleles.all(((allele, _)) => allele is none)
    ploidies.push(if is_unknown { 1 + rng.below(4) } else { call.alleles.size })
  }

  ModelRow {
    id,
    position: start + 1,
    alleles,
    labels: alleles.map(allele => "{id}{allele}"),
    calls,
    ploidies,
  }
}

// The ordering that the VCF specification gives.
fn genotypes(labels: [Text], ploidy: Int) -> List<Text> {
  if ploidy == 0 { return [""] }
  var all = List<Text>()
  for last, label in labels {
    for rest in genotypes(labels[..last + 1], ploidy - 1) { all.push("{rest}_{label}") }
  }

  all
}

fn tagged(owner: Str, labels: [Text]) -> Text { labels.map(label => "{owner}{label}").join(",") }

fn line_of(row: ModelRow) -> Text {
  var line = "Z\t{row.position}\t{row.id}\t{row.alleles[0]}\t{row.alleles[1..].join(",")}\t.\t.\t"
  line.add("PA={tagged("a", row.labels[1..])};PR={tagged("r", row.labels)}\tGT:PA:PR:PG:PC")
  for bird, call in row.calls {
    var gt = ""
    for place, (allele, _) in call.alleles {
      gt.add(call.separators[place] + if allele is some(n) { "{n}" } else { Text(".") })
    }

    line.add("\t{gt}:{tagged("a{bird}", row.labels[1..])}:{tagged("r{bird}", row.labels)}")
    line.add(":{tagged("g{bird}", genotypes(row.labels, row.ploidies[bird]))}")
    line.add(":{tagged("b{bird}", call.alleles.map(((_, value)) => value))}")
  }

  line
}

// Tries the shortest REF first, and then the leftmost.
fn shortest_variant(contig: Str, changed: Str) -> (Int, List<Text>) {
  for size in max(1, contig.size - changed.size + 1)..=contig.size {
    for start in 0..=contig.size - size {
      alt = changed[start..start + size + changed.size - contig.size]
      if "{contig[..start]}{alt}{contig[start + size..]}" == changed {
        return (start + 1, [contig[start..start + size], alt])
      }
    }
  }

  panic("replacing the whole contig always works")
}

fn call_of(call: ModelCall, kept: Int) -> ModelCall {
  var alleles = call.alleles.map(((allele, value)) => (allele.map(n => Int(n == kept)), value))
  if not call.separators.has("|") { alleles.sort_by(((allele, _)) => allele else -1) }
  ModelCall { ..call, alleles }
}

fn record_of(row: ModelRow, kept: Int, contig: Str) -> ModelRow {
  start = row.position - 1
  changed = "{contig[..start]}{row.alleles[kept]}{contig[start + row.alleles[0].size..]}"
  (position, alleles) = shortest_variant(contig, changed)
  calls = row.calls.map(call => call_of(call, kept))
  ModelRow { ..row, position, alleles, labels: [row.labels[0], row.labels[kept]], calls }
}

test "a table comes out as the model says, and then doesn't change again" (seed: u32) {
  var rng = random.new(seed)
  size = 1 + rng.below(14)
  contig = draw_letters(edit rng, size)
  length = if rng.below(8) == 0 { rng.below(16) } else { size }
  declaration = if rng.below(2) == 0 and length == size { Text("") } else { ",length={length}" }
  header = header_of(declarations + ["##contig=<ID=Z{declaration}>"], "b0 b1 b2")
  var genome = Reference.new(), normalizer = Normalizer.new(header), model = List<ModelRow>()
  genome.add_contig("Z", contig)

  for id in 0..8 {
    row = draw_row(edit rng, id, contig)
    if not contig[row.position - 1..].starts_with(row.alleles[0]) {
      expect normalizer.add_row(line_of(row), genome) fails :reference_mismatch(_, _)
    } else if length != size {
      expect normalizer.add_row(line_of(row), genome) fails :wrong_contig_length(_, _)
    } else if Set.of(row.alleles.map(allele => allele.upper_ascii())).size < row.alleles.size {
      expect normalizer.add_row(line_of(row), genome) fails :repeated_alternative(_)
    } else {
      normalizer.add_row(line_of(row), genome)
      for kept in 1..row.alleles.size { model.push(record_of(row, kept, contig)) }
    }
  }

  model.sort_by(row => (row.position, row.alleles[0][..], row.alleles[1][..]))
  records = normalizer.take_records()
  expect records == model.map(line_of)

  for record in records { normalizer.add_row(record, genome) }
  expect normalizer.take_records() == records
}
