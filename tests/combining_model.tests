// Compares combined tables with a slow model, which searches plain lists. It gets each row's
// records from a Normalizer, which model.tests checks, and calls none of the code that combines.

import random
import ../finch { Combiner, Normalizer }
import ./helpers { field_line, genome, header_of }

data ModelRecord { lab: Size, columns: List<Text> }

// An INFO field, and the one table that declares it, if any does.
data ModelField { key: Text, number: Text, value_type: Text, lab: Int? }

const counts: List<Text> = ["AC", "AN", "NS", "DP", "AD", "ADF", "ADR"]

fn pick(edit rng: random.Rng, words: Str) -> Text {
  choices = words.split(' ').list()
  choices[rng.below(choices.size)]
}

// Returns most of the words, in any order.
fn some_of(edit rng: random.Rng, words: Str) -> List<Text> {
  var chosen = List<Text>()
  for word in words.split(' ') {
    if rng.below(4) > 0 { chosen.push(word) }
  }

  rng.shuffle(edit chosen)
  chosen
}

fn listed(items: [Text], separator: Str) -> Text {
  if items.is_empty() { "." } else { items.join(separator) }
}

const usual_numbers: List<(Text, Text)> = [
  ("AC", "A"),
  ("AN", "1"),
  ("AF", "A"),
  ("DP", "1"),
  ("AD", "R"),
  ("DB", "0"),
  ("MQ", "1"),
  ("AO", "1"),
  ("END", "1"),
  ("SVLEN", "A"),
]

// Half of the fields are declared, and some of those with an odd Number.
fn draw_fields(edit rng: random.Rng, labs: Int) -> List<ModelField> {
  var fields = List<ModelField>()
  for (key, usual) in usual_numbers {
    if rng.below(2) == 0 {
      fields.push(ModelField { key, number: usual, value_type: "String", lab: none })
    } else {
      number = if rng.below(3) == 0 { pick(edit rng, "0 1 2 A R G") } else { usual }
      value_type = pick(edit rng, "Integer Integer Float Float String Character Flag")
      fields.push(ModelField { key, number, value_type, lab: rng.below(labs) })
    }
  }

  fields
}

fn ModelField.count(self, alleles: Int) -> Int {
  match @number[..] {
    "A" => alleles - 1
    "R" => alleles
    "G" => alleles * (alleles + 1) / 2
    else => @number.to_int() else panic("any other Number is fixed")
  }
}

// The records often agree on a field that isn't worked out.
fn draw_entry(edit rng: random.Rng, field: ModelField, alleles: Int) -> Text {
  words = if field.value_type == "Flag" {
    "."
  } else if not counts.has(field.key) {
    "6 6 4"
  } else if field.value_type == "Character" {
    "0 1 2 3 5 7 ."
  } else {
    "0 1 2 3 5 7 64 125 . -1"
  }

  var values = List<Text>()
  for _ in 0..field.count(alleles) { values.push(pick(edit rng, words)) }
  if values.is_empty() { field.key } else { "{field.key}={values.join(",")}" }
}

// Few variants, written in several ways, so that they often meet. Each bird's values are its own.
fn draw_row(edit rng: random.Rng, id: Int, birds: Int, fields: [ModelField]) -> Text {
  site = pick(edit rng, "3/GCA/G 7/ACA/A 7/ACA/ATA,A 8/C/T 8/c/G,t 8/C/T,* 8/C/<DEL>,<DEL> 8/C/.")
  [position, ref, alt] = site.split('/').list() else panic("a site has three parts")
  alleles = alt.count(",") + 2

  var info = List<Text>()
  for field in fields {
    // A row of several alternatives would be reported for a reserved list whose Number is fixed.
    if alleles > 2 and field.number == "2" { continue }
    if rng.below(4) > 0 { info.push(draw_entry(edit rng, field, alleles)) }
  }

  rng.shuffle(edit info)

  var keys = some_of(edit rng, "DP GQ FT")
  if keys.is_empty() or rng.below(4) > 0 { keys.insert(0, "GT") }

  var row = "{pick(edit rng, "1A 1A 1A Un1")}\t{position}\t{pick(edit rng, ". a b b;a c;a")}"
  row.add("\t{ref}\t{alt}\t{pick(edit rng, ". 9.5 30 3e1 NaN Inf -1")}")
  row.add("\t{pick(edit rng, ". PASS PASS PASS q10 s50;q10")}")
  row.add("\t{listed(info, ";")}\t{keys.join(":")}")
  for bird in 0..birds {
    call = pick(
      edit rng,
      if alt == "." { "0/0 ./. 0/." } else { "0/1 1/0 1|1 1|0 ./1 1/. ./. 1 0/{alleles - 1}" },
    )
    given = keys[..1 + rng.below(keys.size)]
    row.add("\t" + given.map(key => if key == "GT" { call } else { "{id}{key}{bird}" }).join(":"))
  }

  row
}

fn variant_of(record: ModelRecord) -> (Text, Int, Text, Text) {
  position = record.columns[1].to_int() else panic("POS is a number")
  (record.columns[0], position, record.columns[3], record.columns[4])
}

// A record goes on the first line of its variant that has none of its table's yet.
fn lines_of(records: [ModelRecord]) -> List<List<ModelRecord>> {
  var lines = List<List<ModelRecord>>()
  for record in records.sorted_by(record => record.lab) {
    found = lines.find_where(line => {
      variant_of(line[0]) == variant_of(record) and line.all(other => other.lab != record.lab)
    })

    if found is some(at) and record.columns[4] is "G" | "T" {
      lines[at].push(record)
    } else {
      lines.push([record])
    }
  }

  lines.sorted_by(line => variant_of(line[0]))
}

// The distinct names or keys in one column of a line's records, by first appearance.
fn names_in(line: [ModelRecord], column: Int) -> List<Text> {
  var names = List<Text>()
  for record in line {
    for entry in record.columns[column].replace(":", ";").split(';') {
      if entry != "." { names.push_unique(entry.cut('=').0) }
    }
  }

  names
}

fn entry_of(record: ModelRecord, key: Str) -> Text? {
  Text(try record.columns[7].split(';').first_where(entry => entry.cut('=').0 == key))
}

fn summed(line: [ModelRecord], key: Str) -> List<Int>? {
  var lists = List<List<Int>>()
  for record in line {
    entry = try entry_of(record, key)
    values = (try entry.cut('=').1).split(',').map(value => value.to_int())
    if values.any(value => not (value is some(number) and number >= 0)) { return none }
    lists.push(values.filter_map(value => value))
  }

  if lists.any(list => list.size != lists[0].size) { return none }
  List.filled_by(lists[0].size, place => lists.sum(list => list[place]))
}

// Whether a line, which has two alleles, may have these numbers in the field.
fn ModelField.takes(self, numbers: [Text]) -> Bool {
  numbers.size == @count(2) and numbers.all(number => match @value_type[..] {
    "Integer" => not number.has('.')
    "Character" => number.size == 1
    else => @value_type != "Flag"
  })
}

fn joined_entry(line: [ModelRecord], key: Str, fields: [ModelField]) -> Text? {
  field = fields.first_where(other => other.key == key) else panic("each key is a field's")
  if counts.has(key) {
    sums = (try summed(line, key)).map(sum => "{sum}")
    return if field.takes(sums) { "{key}={sums.join(",")}" } else { none }
  }

  if key != "AF" {
    if field.value_type == "Integer" and key is not "END" | "SVLEN" | "MQ" { return none }
    entry = entry_of(line[0], key)
    return if line.all(record => entry_of(record, key) == entry) { entry } else { none }
  }

  ([copies], [total]) = (try summed(line, "AC"), try summed(line, "AN")) else return none
  if total <= 0 { return none }

  // The seventh decimal says which way to round.
  digits = ((copies * 10_000_000 / total + 5) / 10).zero_pad(7)
  ratio = "{digits[..digits.size - 6]}.{digits[digits.size - 6..]}"
  if field.takes([ratio]) { "AF={ratio}" } else { none }
}

fn text_of(line: [ModelRecord], bird_counts: [Int], fields: [ModelField]) -> Text {
  var columns = copy line[0].columns[..8]
  if line.size > 1 {
    columns[2] = listed(names_in(line, 2), ";")
    qualities = line.map(record => record.columns[5])
    columns[5] = qualities.first_where(quality => quality is "30" | "3e1")
      else qualities.first_where(quality => quality == "9.5")
      else qualities.first_where(quality => quality == "-1")
      else "."
    if line.any(record => record.columns[6] != "PASS") {
      columns[6] = listed(names_in(line, 6).filter(name => name != "PASS"), ";")
    }

    columns[7] = listed(names_in(line, 7).filter_map(key => joined_entry(line, key, fields)), ";")
  }

  keys = names_in(line, 8).sorted_by(key => key != "GT")
  columns.push(keys.join(":"))
  for lab, count in bird_counts {
    for bird in 0..count {
      columns.push(keys.map(key => value_of(line, lab, bird, key) else ".").join(":"))
    }
  }

  columns.join("\t")
}

fn value_of(line: [ModelRecord], lab: Int, bird: Int, key: Str) -> Text? {
  record = try line.first_where(other => other.lab == lab)
  place = try record.columns[8].split(':').list().find(key)
  Text(try record.columns[9 + bird].split(':').get(place))
}

fn lab_header(lab: Int, birds: Int, fields: [ModelField]) -> Text {
  lines = fields
    .filter(field => field.lab is not none)
    .map(field => field_line("INFO", field.key, field.number, field.value_type))
  header_of(lines, List.filled_by(birds, bird => "lab{lab}bird{bird}").join(" "))
}

test "tables are combined as the model says, into a table in standard form" (seed: u32) {
  var rng = random.new(seed), bird_counts = List<Int>()
  reference = genome()
  for _ in 0..=rng.below(4) { bird_counts.push(1 + rng.below(3)) }

  fields = draw_fields(edit rng, bird_counts.size)
  headers = List.filled_by(bird_counts.size, lab => {
    lab_header(lab, bird_counts[lab], fields.filter(field => field.lab == lab))
  })

  var combiner = Combiner.new(headers), again = Normalizer.new(combiner.header_text())
  for _ in 0..2 {
    var records = List<ModelRecord>()
    for id in 0..rng.below(16) {
      lab = rng.below(headers.size)
      row = draw_row(edit rng, id, bird_counts[lab], fields)
      combiner.add_row(lab, row, reference)

      var alone = Normalizer.new(lab_header(lab, bird_counts[lab], fields))
      alone.add_row(row, reference)
      for record in alone.take_records() {
        records.push(ModelRecord { lab, columns: record.split('\t').map(column => Text(column)) })
      }
    }

    lines = combiner.take_lines()
    expect lines == lines_of(records).map(line => text_of(line, bird_counts, fields))

    for line in lines { again.add_row(line, reference) }
    expect again.take_records() == lines
  }
}
