// INFO's END follows a variant that's trimmed or shifted.

import ./helpers { header_of, rewritten, table_with }

test "END moves with a variant that's spelled out, and stays with one that isn't" {
  expect rewritten(header_of([]), ["1A 7 . ACA A,ATA,<DEL> . . END=9"])
    == ["1A 3 . GCA G . . END=5", "1A 7 . ACA <DEL> . . END=9", "1A 8 . C T . . END=8"]
  expect rewritten(header_of([]), ["1A 7 . ACA A . . END=."]) == ["1A 3 . GCA G . . END=."]
  expect rewritten(header_of([]), ["1A 2 . G . . . END=11"]) == ["1A 2 . G . . . END=11"]
}

test "END moves when each alternative has its own" {
  var normalizer = table_with(["##INFO=<ID=END,Number=A,Type=Integer>"])
  normalizer.add("1A 7 . ACA A,ATA,<DEL>,AGA . . END=9,9,11,.")
  expect normalizer.taken() == [
    "1A 3 . GCA G . . END=5",
    "1A 7 . ACA <DEL> . . END=11",
    "1A 8 . C G . . END=.",
    "1A 8 . C T . . END=8",
  ]
}

test "a wrong END is rewritten too, but a list isn't" {
  expect rewritten(header_of([], "hen"), [
    "1A 5 . A T . . END=99 GT 1",
    "1A 7 . ACA A . . END=9,9 GT 1",
  ]) == ["1A 3 . GCA G . . END=9,9 GT 1", "1A 5 . A T . . END=5 GT 1"]
}

test "an END that's declared as a Character is missing if its position has two digits" {
  var normalizer = table_with(["##INFO=<ID=END,Number=1,Type=Character>"], "hen")
  normalizer.add("1A 9 . AG AT,TG,<DEL> . . END=1 GT 1/2")
  records = normalizer.taken()
  expect records == [
    "1A 9 . A T . . END=9 GT 0/1",
    "1A 9 . AG <DEL> . . END=1 GT 0/0",
    "1A 10 . G T . . END=. GT 0/1",
  ]

  for record in records { normalizer.add(record) }
  expect normalizer.taken() == records
}
