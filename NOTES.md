# Notes

## Open questions about the spec
1. **What should an END that's declared as a Character become, when REF ends at 10 or later?** We write
   `END=.`, in a single table too, since `END=10` would break rules 15 and 16. POS and REF still give the
   position. The other way to keep those rules is to report the row.

## Rules that must always hold
1. A rewritten variant gives exactly the same sequence as the original, when applied to the reference.
2. The same difference always comes out the same way, however it was written: trimmed, and as far
   left as it goes.
3. A value that's declared per alternative, allele or genotype stays with its own alternative, and
   with its own bird.
4. An unknown call stays unknown, and a known one keeps its number of copies of each alternative.
5. A row that disagrees with the reference is reported and left out, and is never corrected.
6. No row is lost silently. It gives one record for each alternative, or it's reported, gives none and
   changes nothing.
7. Records come out sorted.
8. No record shows one alternative's list of values as another's, in these fields:
   - The reserved fields, which are INFO's AC, AF, CIGAR, SVLEN, AD, ADF and ADR, and FORMAT's EC, AD,
     ADF, ADR, GL, GP, PL and PP.
   - The structural fields, which are INFO's CIPOS, CIEND, CILEN, CN, CICN, MATEID, MEINFO, METRANS, RUS,
     RUL, RUC, RB, CIRUC, CIRB and RUB, unless the header gives them a fixed Number or P.
   - Any that a bird lists by its local alleles, in a row whose FORMAT has LAA or LA.
9. No record comes from a contig whose declared length differs from the reference's.
10. When tables are combined, every accepted record is on exactly one line, with each bird's call and
    values unchanged, under its own name and keys.
11. No bird gets a call or a value that its own table didn't give it for that variant.
12. Combining changes nothing for a job that rewrites one table: not its code, its answers or its speed.
13. An unphased call comes out in one order: unknown alleles, then each 0, then each 1.
14. A call keeps its ploidy and its numbers of 0s, 1s and unknown alleles when it's put in order, and a
    phased call is never reordered.
15. Rewriting a table that's already been rewritten changes nothing.
16. Every line of a combined table fits its header, so rewriting that table changes nothing either.

## Other rules
Sites
- Letters are A, C, G, T, N and IUPAC's other codes. They're read in either case and written in upper
  case. Each matches only itself, so a REF of N disagrees with a reference that has A, and a REF of A
  with one that has R. A variant that shifts beside an R may get it in its REF and ALT.
- `*`, `<DEL>` and the like, breakends and an ALT of `.` keep their POS and REF, which are still checked.
  Their ALT is copied as it was written, in its own case. Any other ALT, such as `C<ctg1>`, is reported.
- A row is reported if an alternative equals REF, or if REF isn't inside its contig, as at POS 0.
- If a ##contig line gives a length and the reference's contig has another, each of its rows is reported
  with both, even one that's past the contig's end. A REF that disagrees is still reported as a mismatch,
  and a row that can't be read keeps that reason. A contig with no declared length isn't checked.
- A row is reported if it spells out the same alternative twice, in either case, as in `T,G,t`. One
  that isn't spelled out, such as `<DEL>`, may repeat.
- An insertion or a deletion keeps the letter before it, or at the start of a contig the one after.
- A change of several letters stays one variant, and isn't broken into single ones.
- INFO's END becomes the last position of REF when the alternative is spelled out, whatever it was,
  unless the record's END is missing or is a list. If it's declared as a Character, a position above 9
  wouldn't fit, and is written as `.`. No other field is rewritten for a new site.

Fields
- In a split record, a call of another alternative becomes 0, so 1|2 gives 1|0 and 0|1.
- An unphased call is then put in order, in every record, so 1/2 gives 0/1 twice. A call with a `|`
  anywhere is phased. A `/` before the first allele stays there.
- A bird's Number=P values move with their alleles when its call is put in order. Those of alleles that
  are written alike keep their order.
- Values are picked and never recalculated, so AF isn't rescaled and PL's smallest needn't be 0.
- ID, QUAL, FILTER, and fields whose Number is fixed or `.` are copied to each record. That includes
  lists that only a convention ties to alternatives or to a call's order, such as ANN with `Number=.`
  and HQ with `Number=2`. So is a Number=P field that has no call to follow.
- A reserved field (see rule 8) that's undeclared or has `Number=.` is given the Number that VCF reserves
  for it.
- A row with several alternatives is reported if a reserved field holds a comma and has a fixed Number,
  even `Number=1,Type=String`, or has Number=P and no call that gives a ploidy.
- A reserved field with Number=P is believed when it has a value for each allele of the bird's call,
  since every record has all of those.
- A row with several alternatives is reported if a structural field (see rule 8) has `Number=.` and
  holds a comma. With any other Number, it's like any other field.
- Any other undeclared field is copied, unless it's a list in a row with several alternatives. That
  row is reported.
- A row with several alternatives is reported if FORMAT has LAA or LA, since values that are listed by
  a bird's local alleles aren't split.
- A row is reported if a declared field has the wrong type or number of values. A lone `.` fits any
  field, one String may have commas, and A, R and G aren't counted when ALT is `.`.
- An INFO of `.` is empty, even if the header declares a field with `ID=.`.
- An Integer has to fit in 64 bits, and so does a Float, which may also be NaN, Inf or Infinity.
- GT, if it's there, has to be first in FORMAT. A bird's Number=G and P values have to fit the ploidy
  of its call. With no call, or one whose alleles are all unknown, such as `.` or `./.`, their count
  gives the ploidy. The call is still written as it came.

Header and order
- One table's header is written as it came, with LF line endings.
- A header is refused if it isn't VCF 4, has a CR inside a line, has a declaration that can't be read,
  declares a field in two ways, or uses VCF 4.5's Numbers LA, LR, LG or M.
- It's also refused if it gives one contig two different lengths, or a length that isn't a whole number.
  That means digits alone, with no sign or quotes, which fit in 64 bits.
- So is one whose ##contig line has an ID in double or single quotes, has the key `length` in any case
  but lower, or has a part with no `=`. A part that's empty or blank is fine, as are commas inside double
  quotes.
- A line whose first word is #CHROM, and that differs from the header's, is refused with a reason of
  its own, whatever its number of columns. Any other header line among the rows is an ordinary bad row.
- The small caller stops on that reason, and at text that isn't UTF-8. But a last row with no line feed
  is only reported as cut short, whatever is in it.
- Contigs come in the header's order, and then undeclared ones by name. Within one, records are sorted
  by POS, REF and ALT, and then keep the order that they came in. One table's duplicates aren't merged.

Combined headers
- Birds come in table order, and then in their own.
- The highest fileformat comes first, and is the only one. Versions are compared as numbers, so 4.10 is
  above 4.3. The tables' other ## lines follow in order, without repeats.
- A contig, or an INFO, FORMAT or FILTER ID, is declared once, in the place of its first line. That line
  is used, unless a later one is the first to give the contig's length, or to say Float after Integer.
  A ##FILTER line whose ID can't be read is kept like any other line.
- Combining is refused if a header would be refused by itself or has no birds, a bird's name occurs
  twice anywhere, a contig has two lengths, or a field's Numbers or Types otherwise differ. On a reserved
  field, `Number=.` counts as its reserved Number. The refusal names the first table that shows a fault.

Combined rows
- A row is checked, split and shifted by the combined declarations and its own table's #CHROM line. So
  one table's Type or length can get another's row reported.
- A row is also reported if it repeats an INFO or FORMAT key. Any other reason comes first.
- Records with the same contig, POS, REF and spelled-out ALT share a line. If a table has several of one
  variant, its first goes on the first line, its second on a second, and so on. Taking the lines joins
  only the records that are held.
- `*`, `<DEL>` and the like, breakends and an ALT of `.` never share. Ties go by table, then by arrival.
- FORMAT has the keys of the line's records: GT first if any has it, then by first appearance in table
  order. Each bird has a value under every key, which is `.` where it has none, as it is throughout if
  its table has no record there. A FORMAT of `.` adds no key, unless a bird has a value under it.
- A line of one record keeps its first eight columns. With several, these are joined in table order:
  - ID has each distinct name, or else `.`.
  - QUAL is the highest finite number, as first written, or else `.`. They're compared as 64-bit Floats.
  - FILTER has each distinct failed filter. With none, it's PASS if all passed, or else `.`.
  - INFO's keys come by first appearance, and an empty INFO is `.`.
  - AC, AN, NS, DP, AD, ADF and ADR are summed place by place, if every record gives equally many whole
    numbers, none is below 0, and the sums fit an Integer. Otherwise they're left out. A whole number is
    one that reads as an Integer, so 5.0 isn't one, and -0 is 0.
  - AF, if any record has it, becomes the summed AC over the summed AN, with six decimals and halves
    rounded up. It's left out unless both are single numbers and AN is above 0.
  - A sum or an AF that wouldn't fit its combined declaration is left out. AF is still worked out from
    an AC or an AN that's left out for that.
  - Any other key that the combined header declares as Integer is left out, apart from END, SVLEN and MQ.
    One that a table declares as Float is a Float there.
  - The rest stay only if every record has them with the same text.
- In ID, FILTER and INFO, a `.` or nothing between semicolons is no name or key.
