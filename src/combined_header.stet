// Combines the headers of several tables into one, or says why they can't be.

import ./attributes { Attributes }
import ./header { Declaration, Header, HeaderProblem, ValueType, first_bird_column }
import ./rules/combined { are_distinct }

// Why tables can't be combined. The table is given by its index among the headers, from 0.
pub data CombineProblem { table_index: Size, cause: CombineCause }

pub type CombineCause =
  // The header would be refused by itself too.
  | bad_header(problem: HeaderProblem)
  | no_birds
  // The name occurs earlier, in this table or in another.
  | repeated_bird(name: Text)
  // An earlier table gives the contig another length.
  | conflicting_length(contig: Text, length: u64, earlier: u64)
  // An earlier table gives this INFO or FORMAT field another Number or Type.
  | conflicting_field(column: Text, id: Text)

CombineProblem is Shown {
  fn text(self) -> Text { "the table at index {@table_index}: {@cause}" }
}

CombineCause is Shown {
  fn text(self) -> Text {
    match self {
      :bad_header(problem) => "{problem}"
      :no_birds => "the header has no birds"
      :repeated_bird(name) => "there's already a bird named {name}"
      :conflicting_length(contig, length, earlier) => {
        "the contig {contig} has length {length}, but an earlier table gives it {earlier}"
      }
      :conflicting_field(column, id) => {
        "{column}'s {id} has another Number or Type in an earlier table"
      }
    }
  }
}

// What a ## line is about. The combined header has one line for each subject.
type Subject =
  | file_format
  | contig(Text)
  | field(column: Text, id: Text)
  | filter(Text)
  | other(Text)

// Of the lines about one subject, the first with the highest preference is used.
data MetaLine { text: Text, preference: Int = 0 }

// What the tables so far have said.
type Draft {
  lines: Map<Subject, MetaLine> = Map(),
  fields: Map<Subject, Declaration> = Map(),
  contig_lengths: Map<Text, u64> = Map(),
  birds: Set<Text> = Set(),
}

// Returns the combined header, and the one that each table's rows are read by, which has the
// combined declarations and that table's own columns.
pub fn combine_headers(texts: [Text]) -> (Text, List<Header>) fails CombineProblem {
  require texts.size > 0
  claim if succeeds {
    result.1.size == texts.size
      and (every i, own in result.1 { own.columns == Header.parse(texts[i]).columns })
      and names_birds(result.0, result.1.map(own => own.columns))
  }

  var draft = Draft {}, own_columns = List<List<Text>>()
  for table_index, text in texts {
    invariant own_columns.size == table_index and every i, columns in own_columns {
      columns == Header.parse(texts[i]).columns and columns.size > 9
    }

    invariant draft.birds.keys() == birds_in(own_columns)

    header = Header.parse(text) catch problem {
      fail CombineProblem { table_index, cause: :bad_header(problem) }
    }

    draft.add(header) catch cause { fail CombineProblem { table_index, cause } }
    own_columns.push(header.columns)
  }

  var text = ""
  for _, line in draft.lines { text.add("{line.text}\n") }
  text.add((own_columns[0][..first_bird_column] + draft.birds.keys()).join("\t") + "\n")

  var combined = Header.parse(text) catch _ { panic("each line was read, and none conflicts") }
  combined.text = ""  // The tables needn't each keep a copy.
  headers = own_columns.map(columns => Header { ..combined, columns })
  prove headers.map(own => own.columns) == own_columns
  (text, headers)
}

// The header ends with the tables' birds, in table order, and no two have the same name.
pub spec fn names_birds(header: [u8], own_columns: [List<Text>]) -> Bool {
  first = own_columns.first() else return false
  (every columns in own_columns { columns.size > 9 })
    and header.ends_with((first[..9] + birds_in(own_columns)).join("\t") + "\n")
    and are_distinct(birds_in(own_columns))
}

spec fn birds_in(own_columns: [List<Text>]) -> [Text] {
  last = own_columns.last() else return []
  birds_in(own_columns[..own_columns.size - 1]) + last[min(9, last.size)..]
}

fn Draft.add(edit self, header: Header) fails CombineCause {
  claim if succeeds {
    header.columns.size > 9 and @birds.keys() == (old @birds).keys() + header.columns[9..]
  }

  if header.columns.size <= first_bird_column { fail :no_birds }
  for name in header.columns[first_bird_column..] {
    if not @birds.add(name) { fail :repeated_bird(name) }
  }

  for contig, length in header.contig_lengths {
    earlier = @contig_lengths.get_or_insert(contig, length)
    if earlier != length { fail :conflicting_length(contig, length, earlier) }
  }

  lines = header.text.lines()
  for text in lines[..lines.size - 1] {
    (subject, preference) = classify(text)

    // These go by the lines, since a Header also has the reserved fields that weren't declared.
    if subject is :field(column, id) {
      declared = if column == "INFO" { header.info_fields[id] } else { header.format_fields[id] }
      if not are_compatible(@fields.get_or_insert(subject, declared), declared) {
        fail :conflicting_field(column, id)
      }
    }

    edit kept = @lines.get_or_insert(subject, MetaLine { text, preference })
    if preference > kept.preference { kept = MetaLine { text, preference } }
  }
}

// A reserved field's Number=. has already been read as its reserved Number.
fn are_compatible(a: Declaration, b: Declaration) -> Bool {
  a.number == b.number
    and (a.value_type == b.value_type or (is_numeric(a.value_type) and is_numeric(b.value_type)))
}

fn is_numeric(value_type: ValueType) -> Bool { value_type is :integer | :float }

// Returns a ## line's subject and its preference.
fn classify(line: Str) -> (Subject, Int) {
  (name, some(value)) = line.cut('=') else return (:other(line), 0)
  if name == "##fileformat" { return (:file_format, minor_version(value) else -1) }

  attributes = Attributes.parse(value) else return (:other(line), 0)
  id = attributes.value_of("ID") else return (:other(line), 0)
  match name {
    "##contig" => (:contig(id), Int(attributes.pairs.any(((key, _)) => key == "length")))
    "##INFO" | "##FORMAT" => {
      is_float = (attributes.value_of("Type") else "").equals_no_case_ascii("Float")
      (:field(column: name[2..], id), Int(is_float))
    }
    "##FILTER" => (:filter(id), 0)
    else => (:other(line), 0)
  }
}

const digits = ascii_set("0123456789")

// Reads the 3 in VCFv4.3.
fn minor_version(format: Str) -> Int? {
  rest = try format.strip_prefix("VCFv4.")
  rest[..rest.skip(0, digits)].to_int()
}
