// Each word is one record's column.
fn id_of(words: Str) -> Text { joined_id(words.split(' ').list()) }
fn quality_of(words: Str) -> Text { best_quality(words.split(' ').list()) }
fn filter_of(words: Str) -> Text { joined_filter(words.split(' ').list()) }
fn info_of(words: Str) -> Text { joined_info(words.split(' ').list(), Map()) }

test id_of {
  "rs1 rs2;rs1"  => "rs1;rs2"
  ". b;b a"      => "b;a"
  "rs1 rs10 RS1" => "rs1;rs10;RS1"
  "a; .;b"       => "a;b"
  ". ."          => "."
}

test quality_of {
  "9.5 30"         => "30"
  "3e1 30 30.0"    => "3e1"
  "-0 0"           => "-0"
  ". -7 -5"        => "-5"
  "NaN 2 Inf high" => "2"
  "inf . 1e999"    => "."
}

test filter_of {
  "PASS q10"            => "q10"
  "s50;q10 . q10;LowDP" => "s50;q10;LowDP"
  "PASS;q10 PASS"       => "q10"
  "PASS PASS"           => "PASS"
  "PASS ."              => "."
  ". ."                 => "."
}

test "each count is summed, if every record gives equally many whole numbers" {
  key = each("AC", "AN", "NS", "DP", "AD", "ADF", "ADR")
  expect info_of("{key}=1,20 {key}=03,+4 {key}=0,-0") == "{key}=4,24"
  expect info_of("{key}=1,2 {key}=1,2") == "{key}=2,4"

  other = each("=1", "=1,2,3", "=1,.", "=.", "=1,2.0", "=", "", "X=1,2")
  expect info_of("{key}=1,2 {key}{other}") == "." and info_of("{key}{other} {key}=1,2") == "."
  expect info_of("{key}=. {key}=.") == "."
}

test "a count below 0 isn't summed, whichever record and place it's in" {
  key = each("AC", "AN", "NS", "DP", "AD", "ADF", "ADR")
  var infos = List.filled(3, "{key}=5,7;MQ=-1")
  infos[each(0..3)] = "{key}={each("-1,7", "5,-1", "-2,-30")};MQ=-1"
  expect info_of(infos.join(" ")) == "MQ=-1"
}

test "a sum is kept just if it fits in 64 bits" {
  most = Int.max_value()
  expect info_of("DP={most - 1} DP=1") == "DP={most}"
  expect info_of("DP={most} DP=1 DP=-1") == "."
  expect info_of("AD=1,{most} AD=1,1") == "."
  expect info_of("DP={Int.min_value()} DP=-1") == "."
}

test info_of {
  "AC=1;AN=2 AF=.;AN=2;AC=0"        => "AC=1;AN=4;AF=0.250000"
  "AF=1;AC=2;AN=2 AC=2;AN=2"        => "AF=1.000000;AC=4;AN=4"
  "AC=1;AN=2 AC=1;AN=2"             => "AC=2;AN=4"
  "AC=0;AN=0;AF=0 AC=0;AN=0;AF=0"   => "AC=0;AN=0"
  "AC=0;AN=-2;AF=0 AC=0;AN=1"       => "AC=0"
  "AC=1,1;AN=2;AF=0.5 AC=1,1;AN=2"  => "AC=2,2;AN=4"
  "AC=1;AN=2,2;AF=0.5 AC=1;AN=2,2"  => "AC=2;AN=4,4"
  "AC=1;AN=2;AF=0.5 AC=1;AF=0.5"    => "AC=2"
  "AF=0.5 AF=0.5"                   => "."
  "DB;MQ=60;X=a=b X=a=b;MQ=60.0;DB" => "DB;X=a=b"
  "DB;H2 DB;H2= DB;H2"              => "DB"
  "DB;MQ=6 DB;MQ=6 MQ=6"            => "MQ=6"
  "DB ."                            => "."
  "DP=1; .;DP=2;"                   => "DP=3"
}

test ratio_text {
  2, 3                             => "0.666667"
  1, 3                             => "0.333333"
  1, 128                           => "0.007813"
  1, 2_000_000                     => "0.000001"
  1, 2_000_001                     => "0.000000"
  1_999_999, 2_000_000             => "1.000000"
  Int.max_value(), 1               => "9223372036854775807.000000"
  Int.max_value(), Int.max_value() => "1.000000"
}

test "a line of one record keeps its columns, however they're written" {
  line = "Z\t1\ta;a\tA\tT\tNaN\tPASS;q10\tAF=0.5;DP=."
  expect summary_of([line.split('\t').list()], Map()) == line
}
