import ../tests/helpers { header_of }

fn combined_text(headers: List<Text>) -> Text { combine_headers(headers).0 }

// Combines tables that each have one of these lines, and returns the lines that are kept.
fn kept(lines: List<Text>) -> List<Text> {
  all = combined_text(List.filled_by(lines.size, i => header_of([lines[i]], "bird{i}"))).lines()
  all[1..all.size - 1].map(line => Text(line))
}

test "each thing is declared once, in its first place, by the line that says most" {
  mq = "##INFO=<ID=MQ,Number=1,Type=Float>"
  ad = "##FORMAT=<ID=AD,Number=.,Type=Integer>"
  (long, z) = ("##contig=<ID=1A,length=12>", "##contig=<ID=Z,length=10>")
  one = header_of(["##contig=<ID=Z>", mq.replace("Float", "Integer"), ad], "fortis", "4.2")
  two = header_of([long, z, mq, ad.replace(".", "R")], "scandens magnirostris")
  expect combined_text([one, two]) == header_of([z, mq, ad, long], "fortis scandens magnirostris")
}

test "each table is read by the combined declarations and its own columns" {
  one = header_of(["##INFO=<ID=MQ,Number=1,Type=Integer>"], "fortis")
  two = header_of(["##INFO=<ID=MQ,Number=1,Type=Float>", "##contig=<ID=Z,length=10>"], "b a")
  (_, tables) = combine_headers([one, two])
  expect tables.map(own => own.columns[first_bird_column..].join(" ")) == ["fortis", "b a"]
  expect tables.all(own => own.info_fields["MQ"].value_type is :float)
  expect tables.all(own => own.contig_lengths["Z"] == 10)
}

test "the highest fileformat is the only one" {
  (low, high) = each(("4.2", "4.3"), ("4.3", "4.10"), ("4.x", "4.0"), ("4.2", "4.3 "))
  (first, second) = each((low, high), (high, low))
  one = header_of(["##fileformat=VCFv3.3"], "a", first)
  expect combined_text([one, header_of([], "b", second)]) == header_of([], "a b", high)
}

test "other lines keep their order, without repeats" {
  one = header_of(["##b", "##ALT=<ID=DEL,Description=1>", "##b", "##FILTER=q10"], "a")
  two = header_of(["##a", "##FILTER=q10", "##ALT=<ID=DEL,Description=2>", "##FILTER=q20"], "b")
  expect combined_text([one, two.replace("\n", "\r\n")]).lines()[1..7] == [
    "##b", "##ALT=<ID=DEL,Description=1>", "##FILTER=q10", "##a", "##ALT=<ID=DEL,Description=2>",
    "##FILTER=q20",
  ]
}

test "of lines that say as much, the first is used" {
  start = each(
    "##FILTER=<ID=X",
    "##contig=<ID=X",
    "##contig=<ID=X,length=7",
    "##INFO=<ID=X,Number=1,Type=Integer",
    "##FORMAT=<ID=X,Number=1,Type=Float",
  )

  expect kept(["{start},Lab=1>", "{start},Lab=2>"]) == ["{start},Lab=1>"]
}

test "the first Float is used, wherever the Integers are" {
  types = List.filled_by(3, _ => each("Integer", "Float"))
  lines = List.filled_by(3, i => "##FORMAT=<ID=X,Number=1,Type={types[i]},Lab={i}>")
  expect kept(lines) == [lines[types.find("Float") else 0]]
}

test "one ID may name a contig, a filter and two fields" {
  lines: List<Text> = [
    "##contig=<ID=X>", "##FILTER=<ID=X>", "##INFO=<ID=X,Number=0,Type=Flag>",
    "##FORMAT=<ID=X,Number=A,Type=Float>",
  ]
  expect kept(lines) == lines
}

test "a table that doesn't declare a reserved field has no say in it" {
  line = each("##FORMAT=<ID=AD,Number=1,Type=Integer>", "##INFO=<ID=AF,Number=A,Type=Float>")
  expect kept(["##a", line, "##b"]) == ["##a", line, "##b"]
}

test "a field's declarations have to agree, apart from Float and a reserved Number" {
  (column, id, reserved) = each(("INFO", "AC", "A"), ("FORMAT", "PL", "G"), ("INFO", "PL", "."))
  numbers = List.filled_by(2, _ => each("1", ".", "A", "G"))
  types = List.filled_by(2, _ => each("Integer", "Float", "String"))
  lines = List.filled_by(2, i => "##{column}=<ID={id},Number={numbers[i]},Type={types[i]}>")
  if numbers[0].replace(".", reserved) == numbers[1].replace(".", reserved)
      and (types[0] == "String") == (types[1] == "String") {
    expect kept(lines).size == 1
  } else {
    expect kept(lines) fails CombineProblem { table_index: 1, cause }
      and cause == :conflicting_field(column, id)
  }
}

test "a contig has one length, however it's written" {
  expect kept(["##contig=<ID=1A,length=012>", "##contig=<ID=1A,length=12>"]).size == 1
  expect kept([
    "##contig=<ID=1A,length=12>", "##contig=<ID=1A>", "##contig=<ID=1A,length=13>",
  ]) fails CombineProblem { table_index: 2, cause: :conflicting_length("1A", 13, 12) }
}

test "a refusal names the table and the cause" {
  twice: List<Text> = ["##INFO=<ID=X,Number=1,Type=Integer>", "##INFO=<ID=X,Number=1,Type=Float>"]
  (two, expected) = each(
    (header_of([], "scandens fortis"), CombineCause.repeated_bird("fortis")),
    (header_of([], "scandens scandens"), CombineCause.repeated_bird("scandens")),
    (header_of([]), CombineCause.no_birds),
    (header_of([]).replace("INFO", "INFO\tFORMAT"), CombineCause.no_birds),
    (header_of([], "scandens", "3.3"), CombineCause.bad_header(:not_vcf)),
    (header_of(twice, "scandens"), CombineCause.bad_header(:conflicting_declaration(3, "X"))),
  )

  expect combined_text([header_of([], "fortis"), two, ""]) fails CombineProblem {
    table_index: 1,
    cause,
  } and cause == expected
}

fn message(cause: CombineCause) -> Text { "{cause}" }

test message {
  :bad_header(:bad_line(2))          => "line 2 of the header can't be read"
  :no_birds                          => "the header has no birds"
  :repeated_bird("fortis")           => "there's already a bird named fortis"
  :conflicting_length("1A", 13, 12)  => "the contig 1A has length 13, but an earlier table gives it 12"
  :conflicting_field("FORMAT", "AD") => "FORMAT's AD has another Number or Type in an earlier table"
}

expect "{CombineProblem { table_index: 1, cause: :no_birds }}"
  == "the table at index 1: the header has no birds"
