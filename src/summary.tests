// Each word is one record's column.
fn id_of(words: Str) -> Text { joined_id(words.split(' ').list()) }
fn quality_of(words: Str) -> Text { best_quality(words.split(' ').list()) }
fn filter_of(words: Str) -> Text { joined_filter(words.split(' ').list()) }

test id_of {
  "rs1 rs2;rs1"  => "rs1;rs2"
  ". b;b a"      => "b;a"
  "rs1 rs10 RS1" => "rs1;rs10;RS1"
  "a; .;b"       => "a;b"
  ". ."          => "."
}

test quality_of {
  "9.5 30"         => "30"
  "3e1 30 30.0"    => "3e1"
  "-0 0"           => "-0"
  ". -7 -5"        => "-5"
  "NaN 2 Inf high" => "2"
  "inf . 1e999"    => "."
}

test filter_of {
  "PASS q10"            => "q10"
  "s50;q10 . q10;LowDP" => "s50;q10;LowDP"
  "PASS;q10 PASS"       => "q10"
  "PASS PASS"           => "PASS"
  "PASS ."              => "."
  ". ."                 => "."
}

test "a line of one record keeps its columns, however they're written" {
  line = "Z\t1\ta;a\tA\tT\tNaN\tPASS;q10\tAF=0.5;DP=."
  expect summary_of([line.split('\t').list()]) == line
}
