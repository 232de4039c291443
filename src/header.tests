import random
import ../tests/helpers { header_of }

const columns = "#CHROM\tPOS\tID\tREF\tALT\tQUAL\tFILTER\tINFO"

fn header_with(lines: Str) -> Header { Header.parse(header_of([lines])) }

test "INFO and FORMAT have their own declarations" {
  header =
    header_with("##INFO=<ID=AD,Number=A,Type=Float>\n##FORMAT=<Type=Integer, ID=AD, Number=R>")

  expect header.info_fields["AD"]
    == Declaration { number: :per_alternative, value_type: :float, is_allele_specific: true }
  expect header.format_fields["AD"]
    == Declaration { number: :per_allele, value_type: :integer, is_allele_specific: true }
}

test "a description can't pass for a declaration" {
  header = header_with(`##INFO=<ID=X,Number=G,Type=String,Description="a \",Number=1,\" > b\\">`)
  expect header.info_fields["X"].number == :per_genotype
}

test parse_number {
  "0"  => some(:fixed(0))
  "2"  => some(:fixed(2))
  "."  => some(:varying)
  "P"  => some(:per_called_allele)
  "-1" => none
  ""   => none
}

test "contigs are ranked in the order that they're first declared" {
  header = header_with("##contig=<ID=Z,length=9>\n##contig=<ID=1A>\n##contig=<ID=Z>")
  expect header.contig_ranks.keys() == ["Z", "1A"] and header.contig_ranks.values() == [0, 1]
}

test "a contig's length has to be one whole number" {
  length = each("abc", "", ".", "-12", "12.5", "1e3", "12bp", "99999999999999999999")
  expect header_with("##contig=<ID=1A,length={length}>") fails :bad_line(2)

  two_lines = "##contig=<ID=1A,length=12>\n##contig=<ID=1A,length=13>"
  expect header_with(two_lines) fails :conflicting_declaration(3, "1A")
}

test "the text is kept, apart from its line endings" {
  header = Header.parse("##fileformat=VCFv4.2\r\n##place=Galápagos\r\n{columns}\tFORMAT\tfortis")
  expect header.text == "##fileformat=VCFv4.2\n##place=Galápagos\n{columns}\tFORMAT\tfortis\n"
  expect header.columns[first_bird_column] == "fortis"
}

test "rows that follow a lone CR aren't taken for birds' names" {
  rows = "Z\t5\t.\tT\tC\t.\t.\t.\tGT\t0/1\r"
  expect Header.parse("##fileformat=VCFv4.3\n{columns}\tFORMAT\tfortis\r{rows}") fails :bad_line(2)
}

test "a header that was cut between CR and LF keeps its last bird's name" {
  header = Header.parse("##fileformat=VCFv4.3\r\n{columns}\tFORMAT\tfortis\r")
  expect header.columns[first_bird_column] == "fortis"
}

type Ending = lf | cr_lf | cr | cr_cr_lf

table ending_text(ending: Ending) -> Str {
  :lf       => "\n"
  :cr_lf    => "\r\n"
  :cr       => "\r"
  :cr_cr_lf => "\r\r\n"
}

test "however its lines end, a header is read in the same way or is refused" {
  lines: List<Text> = [
    "##fileformat=VCFv4.3",
    "##INFO=<ID=X,Number=A,Type=Float>",
    "{columns}\tFORMAT\tfortis",
  ]
  endings = [each(Ending.all), each(Ending.all), each(Ending.all)]
  var text = ""
  for i, line in lines { text.add(line + ending_text(endings[i])) }

  if endings[..2].all(ending => ending is :lf | :cr_lf) and endings[2] is not :cr_cr_lf {
    expect Header.parse(text) == Header.parse(lines.join("\n"))
  } else {
    expect Header.parse(text) fails :bad_line(_)
  }
}

test "a field may be declared twice, but only in the same way" {
  first = "##INFO=<ID=X,Number=A,Type=Float>"
  expect header_with("{first}\n{first}").info_fields == header_with(first).info_fields
  expect header_with("{first}\n##INFO=<ID=X,Number=R,Type=Float>") fails :conflicting_declaration(
    3,
    "X",
  )
}

test "a second Number can't replace the first" {
  expect header_with("##INFO=<ID=X,Number=A,Type=Integer,Number=.>") fails :bad_line(2)
}

test "a repeated attribute is refused just when it leaves a declaration in doubt" {
  (kind, given) = each(
    ("INFO", "ID=X,Number=A,Type=Float,Source=a"),
    ("FORMAT", "ID=X,Number=A,Type=Float,Source=a"),
    ("contig", "ID=X,Source=a"),
  )

  repeated = each(0..given.split(',').count())
  attribute = given.split(',').list()[repeated]
  key = attribute.cut('=').0
  other = if key == "Number" { "R" } else { "String" }
  for extra in [Text(attribute), "{key}={other}"] {
    for line in ["##{kind}=<{extra},{given}>", "##{kind}=<{given},{extra}>"] {
      if extra == attribute or key == "Source" {
        plain = header_with("##{kind}=<{given}>")
        expect Header { ..header_with(line), text: plain.text } == plain
      } else {
        expect header_with(line) fails :bad_line(2)
      }
    }
  }
}

test "a line that can't be read is named" {
  line = each(
    "Z\t1",
    "##INFO=<ID=X,Number=1,Type=Float,Description=\"a\rb\">",
    "##contig=<length=9>",
    "##contig=Z",
    "##INFO=<Number=1,Type=Float>",
    "##INFO=<ID=X,Number=1>",
    "##INFO=ID=X,Number=1,Type=Float",
    "##INFO=<ID=X,Type=Float>",
    "##FORMAT=<ID=X,Number=1,Type=Real>",
    `##INFO=<ID=X,Number=1,Type=Float,Description="open>`,
  )

  expect header_with(line) fails :bad_line(2)
}

test "VCF 4.5's new Numbers are refused, and named" {
  number = each("LA", "LR", "LG", "M")
  line = "##FORMAT=<ID=LAD,Number={number},Type=Integer>"
  expect header_with(line) fails :unsupported_number(2, named) and named == number
}

expect Header.parse(each("", columns, "##fileformat=VCFv3.3\n{columns}")) fails :not_vcf

test "the last line has to name the columns" {
  last = each("", "#CHROM\tPOS", "{columns}\tfortis", columns.replace("\t", " "))
  expect Header.parse("##fileformat=VCFv4.3\n{last}") fails :bad_columns
}

test "a reserved field has its standard Number, unless the header gives another" {
  header = header_with("##FORMAT=<ID=AD,Number=.,Type=Integer>\n##INFO=<ID=AF,Number=1,Type=Float>")
  expect header.format_fields["AD"]
    == Declaration { number: :per_allele, value_type: :integer, is_allele_specific: true }
  expect header.format_fields["PL"].number == :per_genotype
  expect header.info_fields["AC"].number == :per_alternative
  expect header.info_fields["AF"].number == :fixed(1)
}

type NumberName = zero | one | twelve | a | r | g | p | dot

table number_named(name: NumberName) -> (Str, Number) {
  :zero   => ("0", :fixed(0))
  :one    => ("1", :fixed(1))
  :twelve => ("12", :fixed(12))
  :a      => ("A", :per_alternative)
  :r      => ("R", :per_allele)
  :g      => ("G", :per_genotype)
  :p      => ("P", :per_called_allele)
  :dot    => (".", :varying)
}

data Declared { is_info: Bool, number: NumberName, value_type: ValueType, description: Text }

test "every declaration is read back, in any order and whatever it's described as" (
  fields: List<Declared>,
  seed: u32,
) {
  var rng = random.new(seed), lines: List<Text> = ["##source=test"]
  for id, field in fields {
    type_name = field.value_type.name
    escaped = field.description.replace("\n", " ").replace(`\`, `\\`).replace(`"`, `\"`)
    var attributes: List<Text> = [
      "ID=F{id}",
      "Number={number_named(field.number).0}",
      "Type={type_name[..1].upper_ascii()}{type_name[1..]}",
      "Description=\"{escaped},ID=AD,Number=7,Type=Flag\"",
    ]
    rng.shuffle(edit attributes)
    lines.push("##{if field.is_info { "INFO" } else { "FORMAT" }}=<{attributes.join(",")}>")
  }

  rng.shuffle(edit lines)
  text = lines.join("\n")
  if text.has('\r') { expect header_with(text) fails :bad_line(_) }

  header = header_with(text.replace("\r", " "))
  for id, field in fields {
    declaration = Declaration { number: number_named(field.number).1, value_type: field.value_type }
    expect header.info_fields.get("F{id}") == if field.is_info { declaration } else { none }
    expect header.format_fields.get("F{id}") == if field.is_info { none } else { declaration }
  }
}

fn message(problem: HeaderProblem) -> Text { "{problem}" }

test message {
  :not_vcf                         => "the header doesn't start with ##fileformat=VCFv4"
  :bad_columns                     => "the header doesn't end with a #CHROM line that has VCF's columns"
  :bad_line(2)                     => "line 2 of the header can't be read"
  :unsupported_number(2, "LR")     => "line 2 has Number=LR, which isn't supported"
  :conflicting_declaration(3, "X") => "line 3 declares X again, differently"
}
