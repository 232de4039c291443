// In the fields that VCF ties to alternatives, no record gets another alternative's list.

import ./helpers { field_line, labs, one, table_with }

// Splits one field of a row that has two alternatives, and returns its values in each record. The
// header gives the field this Number, or doesn't declare it.
fn split_field(column: Str, key: Str, number: Str?, values: Str) -> List<Text> {
  var lines = List<Text>()
  if number is some(given) { lines.push(field_line(column, key, given, "Integer")) }

  var normalizer = table_with(lines, "hen")
  is_info = column == "INFO"
  fields = if is_info { "{key}={values} GT 1/2" } else { ". GT:{key} 1/2:{values}" }
  normalizer.add("1A 1 . G A,T . . {fields}")
  normalizer.taken().map(line => {
    columns = line.split(' ').list()
    field = if is_info { columns[7].cut('=') } else { columns[9].cut(':') }
    Text(field.1 else "")
  })
}

// Reserved fields, such as AC and AD.

// VCF 4.3's two tables of reserved keys, whole apart from flags, GT and END, and then SVLEN.
const reserved_keys: List<(Text, Text)> = [
  ("INFO", "AA=1 AC=A AD=R ADF=R ADR=R AF=A AN=1 BQ=1 CIGAR=A DP=1 MQ=1 MQ0=1 NS=1 SB=4"),
  ("FORMAT", "AD=R ADF=R ADR=R DP=1 EC=A FT=1 GL=G GP=G GQ=1 HQ=2 MQ=1 PL=G PP=G PQ=1 PS=1"),
  ("INFO", "SVLEN=A"),
]

test "every reserved field is split when the header leaves its Number open" {
  number: Str? = each(none, ".")
  for key in ["AC", "AF", "CIGAR", "SVLEN"] {
    expect split_field("INFO", key, number, "1,2") == ["1", "2"]
  }

  expect split_field("FORMAT", "EC", number, "1,2") == ["1", "2"]
  for key in ["AD", "ADF", "ADR"] {
    expect split_field("INFO", key, number, "9,1,2") == ["9,1", "9,2"]
    expect split_field("FORMAT", key, number, "9,1,2") == ["9,1", "9,2"]
  }

  for key in ["GL", "GP", "PL", "PP"] {
    expect split_field("FORMAT", key, number, "0,1,11,2,12,22") == ["0,1,11", "0,2,22"]
  }
}

test "Number=. gives the same records as the Number that VCF reserves for the key" {
  for (column, keys) in reserved_keys {
    for reserved in keys.words() {
      (key, number) = reserved.cut('=')
      count = match number else "" {
        "A" => 2
        "R" => 3
        "G" => 6
        else => (number else "").to_int() else panic("any other Number is fixed")
      }

      values = List.filled_by(count, i => "{i}").join(",")
      expect split_field(column, key, ".", values) == split_field(column, key, number, values)
    }
  }
}

test "a duplication doesn't get the length of the deletion in its row" {
  var normalizer = table_with(["##INFO=<ID=SVLEN,Number=.,Type=Integer>"])
  normalizer.add("1A 1 . G <DEL>,<DUP> . . SVLEN=-3,5")
  expect normalizer.taken() == ["1A 1 . G <DEL> . . SVLEN=-3", "1A 1 . G <DUP> . . SVLEN=5"]
}

test "a field is only reserved in the column that VCF gives it" {
  (column, key) = each(("INFO", "EC"), ("INFO", "PL"), ("FORMAT", "AC"), ("FORMAT", "AF"))
  expect split_field(column, key, each(".", "2"), "1,2") == ["1,2", "1,2"]
  expect split_field(column, key, none, "1,2") fails :bad_field(_, _, :undeclared)
}

test "a list of reads isn't copied to each record because its Number is fixed" {
  declared = each("Number=1,Type=String", "Number=3,Type=Integer")
  var normalizer =
    table_with(["##INFO=<ID=AC,Number=1,Type=String>", "##FORMAT=<ID=AD,{declared}>"], "fortis")

  site = "1A 7 . ACA ATA,A . ."
  expect normalizer.add("{site} . GT:AD 1/2:0,8,5") fails :bad_field("AD", "fortis", :reserved_list)
  expect normalizer.add("{site} AC=1,2 GT 1/2") fails :bad_field("AC", none, :reserved_list)
  expect normalizer.taken().is_empty()
}

test "however a field that VCF ties to alternatives is declared, no record gets the whole list" {
  number = each("0", "1", "2", "3", "6", ".", "A", "R", "G", "P")
  value_type = each("Integer", "String")
  values = each("1,2", "9,1,2", "0,1,11,2,12,22")
  call = each("1/2", "2", ".", "./.", "././.")
  for (column, keys) in reserved_keys {
    for reserved in keys.words() {
      (key, standard) = reserved.cut('=')
      if (standard else "") is not "A" | "R" | "G" { continue }

      // Values that follow the alleles of a call go with them into every record.
      if column == "FORMAT" and number == "P" and call == "1/2" and values == "1,2" { continue }

      var normalizer = table_with([field_line(column, key, number, value_type)], "hen")
      fields = if column == "INFO" {
        "{key}={values} GT {call}"
      } else {
        ". GT:{key} {call}:{values}"
      }

      normalizer.add("1A 1 . G A,T . . {fields}") catch :bad_field(named, bird, _) {
        expect named == key and bird == if column == "INFO" { none } else { "hen" }
        continue
      }

      expect normalizer.taken().all(record => not record.contains(values))
    }
  }
}

test "a list stays whole if it follows the bird's call, or is fixed and isn't reserved" {
  expect split_field("FORMAT", each("EC", "AD", "XY"), "P", "1,2") == ["2,1", "1,2"]
  expect split_field("FORMAT", "XY", "2", "1,2") == ["1,2", "1,2"]
  expect split_field("FORMAT", each("EC", "AD"), "2", "1,2") fails :bad_field(_, _, :reserved_list)
}

test "a single value, and a fixed field that isn't reserved, are copied" {
  var normalizer = table_with(
    ["##FORMAT=<ID=AD,Number=1,Type=Integer>", "##FORMAT=<ID=SB,Number=4,Type=Integer>"],
    "fortis",
  )

  normalizer.add("1A 7 . ACA ATA,A . . . GT:AD:SB 1/2:13:1,2,3,4")
  expect normalizer.taken()
    == ["1A 3 . GCA G . . . GT:AD:SB 0/1:13:1,2,3,4", "1A 8 . C T . . . GT:AD:SB 0/1:13:1,2,3,4"]
}

test "a row with one alternative or none keeps a reserved field whose Number is fixed" {
  declared = each("Number=2,Type=Integer", "Number=1,Type=String")
  row = each("1A 7 . A T . . . GT:AD 0/1:8,5", "1A 7 . A . . . . GT:AD 0/0:8,5")
  var normalizer = table_with(["##FORMAT=<ID=AD,{declared}>"], "fortis")
  normalizer.add(row)
  expect normalizer.taken() == [row]
}

// Structural fields, such as CIPOS and RUC.

const structural_keys =
  "CIPOS CIEND CILEN CN CICN MATEID MEINFO METRANS RUS RUL RUC RB CIRUC CIRB RUB"

test "a tandem repeat of 5 doesn't get the 30 of the other in its row" {
  var normalizer = table_with(
    ["##INFO=<ID=RN,Number=A,Type=Integer>", "##INFO=<ID=RUC,Number=.,Type=Float>"],
    "hen",
  )

  expect normalizer.report_of("1A 5 . A <CNV:TR>,<CNV:TR> . . RN=1,1;RUC=30,5 GT 1/2")
    == "INFO's RUC is a list, and its Number doesn't say how to split it"

  row = "1A 5 . A <CNV:TR> . . RN=2;RUC=30,5 GT 0/1"
  normalizer.add(row)
  expect normalizer.taken() == [row]
}

test "a structural variant's list is reported with Number=., and is believed with another" {
  site = "1A 5 . A <DEL>,<DUP> . ."
  var open = table_with(["##INFO=<ID=CIPOS,Number=.,Type=Integer>"], "hen")
  expect open.add("{site} CIPOS=-1,1,-4,4 GT 1/2") fails :bad_field("CIPOS", none, :reserved_list)

  var stated = table_with(
    ["##INFO=<ID=CIPOS,Number=2,Type=Integer>", "##INFO=<ID=CN,Number=A,Type=Float>"],
    "hen",
  )

  stated.add("{site} CIPOS=-1,1;CN=0,2 GT 1/2")
  expect stated.taken()
    == ["1A 5 . A <DEL> . . CIPOS=-1,1;CN=0 GT 0/1", "1A 5 . A <DUP> . . CIPOS=-1,1;CN=2 GT 0/1"]
}

test "another table's Number=. changes why an undeclared structural list is reported" {
  row = "1A 5 . A <DEL>,<DUP> . . CIPOS=-1,1 GT 1/2"
  var alone = table_with([], "fortis")
  expect alone.report_of(row)
    == "INFO's CIPOS has several values and no declaration, so it can't be split"

  var combiner = labs([], ["##INFO=<ID=CIPOS,Number=.,Type=Integer>"], "scandens")
  expect combiner.add(one, row) fails :bad_row(problem)
    and "{problem}" == "INFO's CIPOS is a list, and its Number doesn't say how to split it"
}

test "a structural variant's list never goes to several records if its Number is open" {
  values = each("1,2", "1,2,3,4", ".,.")
  for key in structural_keys.words() {
    expect split_field("INFO", key, ".", values) fails :bad_field(named, none, :reserved_list)
      and named == key
    expect split_field("INFO", key, none, "1,2") fails :bad_field(_, none, :undeclared)
  }
}

test "a structural variant's field is otherwise treated like any other" {
  (column, number, values) = each(
    ("INFO", ".", "7"),
    ("INFO", ".", "."),
    ("INFO", "2", "1,2"),
    ("INFO", "P", "1,2"),
    ("INFO", "A", "1,2"),
    ("INFO", "R", "9,1,2"),
    ("FORMAT", ".", "1,2"),
  )

  for key in structural_keys.words() {
    expect split_field(column, key, number, values) == split_field(column, "XY", number, values)
  }
}
