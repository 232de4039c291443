// Each unphased call comes out in one order, and what's listed by its alleles moves with them.

import ./helpers { combined, header_of, labs, one, rewritten, two }

const declarations: List<Text> = [
  "##INFO=<ID=XP,Number=P,Type=String>",
  "##FORMAT=<ID=XP,Number=P,Type=String>",
  "##FORMAT=<ID=EC,Number=P,Type=Integer>",
  "##FORMAT=<ID=HQ,Number=2,Type=Integer>",
]

// Takes a row's POS, REF and ALT, and then its FORMAT and birds, and returns the same of each
// record. Every row has a Number=P list in its INFO, which no bird's call may move.
fn ordered(row: Str) -> List<Text> {
  birds = List.filled_by(row.count(" ") - 3, n => "bird{n}").join(" ")
  header = header_of(declarations, birds, version: "4.4")

  words = row.split(' ').list()
  line = "1A {words[0]} . {words[1]} {words[2]} . . XP=b,a {words[3..].join(" ")}"
  records = rewritten(header, [line])
  expect rewritten(header, records) == records

  records.map(record => {
    given = record.split(' ').list()
    expect given[7] == "XP=b,a"
    "{given[1]} {given[3]} {given[4]} {given[8..].join(" ")}"
  })
}

test "a split call is put in order, and its counts stay as they were" {
  expect ordered("7 ACA ATA,A GT:AD:PL 1/2:0,8,5:90,50,40,60,0,70")
    == ["3 GCA G GT:AD:PL 0/1:0,5:90,60,70", "8 C T GT:AD:PL 0/1:0,8:90,50,40"]
  expect ordered("5 A T,G GT 2/1 1|2 2/0") == ["5 A G GT 0/1 0|1 0/1", "5 A T GT 0/1 1|0 0/0"]
}

test "a row that needs no splitting or shifting has its calls put in order, whatever its ALT" {
  expect ordered("5 A T GT 1/0 0/1 1/1 1|0 1") == ["5 A T GT 0/1 0/1 1/1 1|0 1"]
  alt = each("<DEL>", "*", "A[1A:9[")
  expect ordered("5 A {alt} GT 1/0") == ["5 A {alt} GT 0/1"]
  expect ordered("6 C . GT 0/.") == ["6 C . GT ./0"]
}

test "POS and a call's alleles lose their leading zeros" {
  expect ordered("05 A T GT 01/00") == ["5 A T GT 0/1"]
}

test "unknown alleles come first" {
  expect ordered("5 A T,G GT 1/. ./2 ./. .") == ["5 A G GT ./0 ./1 ./. .", "5 A T GT ./1 ./0 ./. ."]
}

test "a call of any ploidy is put in order, unless it has a | anywhere" {
  expect ordered("5 A T,G GT 1/2/1/0 1/./2 /1/0 1/0|2 |1/0")
    == ["5 A G GT 0/0/0/1 ./0/1 /0/0 0/0|1 |0/0", "5 A T GT 0/0/1/1 ./0/1 /0/1 1/0|0 |1/0"]
}

test "the reads of T aren't given to the reference when they're listed by the bird's call" {
  expect ordered("5 A T GT:EC 1/0:8,5 0/1:5,8 1|0:8,5") == ["5 A T GT:EC 0/1:5,8 0/1:5,8 1|0:8,5"]
  expect ordered("6 C . GT:XP 0/.:c,x") == ["6 C . GT:XP ./0:x,c"]
}

test "each Number=P list moves with the alleles, and those that are written alike keep their order" {
  expect ordered("5 A T,G GT:XP:DP:EC /2/1/./0/1:g,t,x,a,u:9:1,2,.,4,5") == [
    "5 A G GT:XP:DP:EC /./0/0/0/1:x,t,a,u,g:9:.,2,4,5,1",
    "5 A T GT:XP:DP:EC /./0/0/1/1:x,g,a,t,u:9:.,1,4,2,5",
  ]
}

test "a list stays as it is unless it's declared to follow a call, and has one to follow" {
  expect ordered("5 A T GT:XP:HQ:XY 1/0:.:8,5:b,a 1/0") == ["5 A T GT:XP:HQ:XY 0/1:.:8,5:b,a 0/1"]
  row = each("5 A T GT:XP ./.:b,a ./.:c,b,a .:b,a", "5 A T XP b,a", "5 A T DP:XP 9:b,a")
  expect ordered(row) == [row]
}

// When tables are combined.

test "every table's unphased calls are put in order" {
  expect combined([
    (one, "1A 7 . ACA ATA,A . . . GT:AD 1/2:0,8,5"),
    (two, "1A 8 . C T . . . GT 1/0 1|0"),
  ]) == ["1A 3 . GCA G . . . GT:AD 0/1:0,5 .:. .:.", "1A 8 . C T . . . GT:AD 0/1:0,8 0/1:. 1|0:."]
}

test "values move with their alleles if any table declares them with Number=P" {
  var combiner = labs([], ["##FORMAT=<ID=XP,Number=P,Type=Integer>"])
  combiner.add(one, "1A 8 . C T . . . GT:XP 1/0:8,5")
  combiner.add(two, "1A 8 . C T . . . GT:XP 1/0 1|0:7,4")
  expect combiner.taken() == ["1A 8 . C T . . . GT:XP 0/1:5,8 0/1:. 1|0:7,4"]
}
