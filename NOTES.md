# Notes

There are no open questions about the spec.

## Rules that must always hold
1. A rewritten variant gives exactly the same sequence as the original, when applied to the reference.
2. The same difference always comes out the same way, however it was written: trimmed, and as far
   left as it goes.
3. A value that's declared per alternative, allele or genotype stays with its own alternative, and
   with its own bird. Nor does a record show one alternative's list of values as another's, in these:
   - The reserved fields, which are INFO's AC, AF, CIGAR, SVLEN, AD, ADF and ADR, and FORMAT's EC, AD,
     ADF, ADR, GL, GP, PL and PP.
   - The structural fields, which are INFO's CIPOS, CIEND, CILEN, CN, CICN, MATEID, MEINFO, METRANS, RUS,
     RUL, RUC, RB, CIRUC, CIRB and RUB, unless the header gives them a fixed Number or P.
   - Any field that a bird lists by its local alleles, in a row whose FORMAT has LAA or LA.
4. A call keeps its ploidy, its unknown alleles and its number of copies of each alternative, when it's
   split and when it's put in order. A phased call is never reordered. Any other comes out in one
   order: unknown alleles, then each 0, then each 1.
5. A row that disagrees with the reference, in its REF or in its contig's declared length, is reported
   and left out, and is never corrected.
6. No row is lost silently. It gives one record for each alternative, or it's reported, gives none and
   changes nothing.
7. Records come out sorted.
8. When tables are combined, every accepted record is on exactly one line. Each bird has just the call
   and values that its own table gave it for that variant, unchanged, under its own name and keys.
9. Every line that comes out fits its header, so rewriting a table that's already been rewritten or
   combined changes nothing.

## Other rules
These are the ones that neither SPEC.md nor README.md gives.

Sites
- Letters are written in upper case. Each matches only itself, so a REF of N disagrees with a reference
  that has A, and a REF of A with one that has R. A variant that shifts beside an R may get it in its
  REF and ALT.
- An ALT that isn't spelled out is `*`, `<DEL>` or the like, a breakend or `.`. It's copied as it was
  written, in its own case. Any other, such as `C<ctg1>`, is reported.
- On a contig whose declared length is wrong, a row that's past the contig's end is reported for the
  length. One that can't be read keeps that reason.
- An insertion or a deletion keeps the letter before it, or at the start of a contig the one after.
- A change of several letters stays one variant, and isn't broken into single ones.

Fields
- POS and a call's alleles are written without leading zeros.
- When a call is put in order, a `/` before its first allele stays there, and the Number=P values of
  alleles that are written alike keep their order.
- Values are picked and never recalculated, so AF isn't rescaled and PL's smallest needn't be 0.
- A field whose Number is fixed or `.` is copied to each record, unless rule 3 names it. That includes
  a list that only a convention ties to alternatives, such as ANN with `Number=.`. So is a Number=P
  field that has no call to follow.
- A reserved field (see rule 3) that's undeclared or has `Number=.` is given the Number that VCF reserves
  for it.
- A reserved field that holds a comma is a list, even with `Number=1,Type=String`. A fixed Number doesn't
  tie its values to alleles, and Number=P only does if the bird has a call that gives a ploidy.
- A row that's reported for its local alleles is reported for LAA if it has both that and LA.
- A lone `.` fits any declaration, one String may have commas, and A, R and G aren't counted when ALT
  is `.`.
- An INFO of `.` is empty, even if the header declares a field with `ID=.`.
- An Integer has to fit in 64 bits, and so does a Float, which may also be NaN, Inf or Infinity.
- GT, if it's there, has to be first in FORMAT. A bird's Number=G and P values have to fit the ploidy
  of its call. With no call, or one whose alleles are all unknown, such as `.` or `./.`, their count
  gives the ploidy, and the call is written as it came.

Header and order
- One table's header is written as it came, with LF line endings.
- A header is refused if it isn't VCF 4, has a CR inside a line, has a declaration that can't be read,
  declares a field in two ways, or uses VCF 4.5's Numbers LA, LR, LG or M.
- It's also refused if it gives one contig two different lengths, or a length that isn't a whole number.
  That means digits alone, with no sign or quotes, which fit in 64 bits.
- So is one whose ##contig line has an ID in double or single quotes, has the key `length` in any case
  but lower, or has a part with no `=`. A part that's empty or blank is fine, as are commas inside double
  quotes.
- Among the rows, a #CHROM line is any whose first word is #CHROM, whatever its number of columns. Any
  header line that doesn't start another table is an ordinary bad row.
- The small caller stops where another table starts, and at text that isn't UTF-8. But a last row with
  no line feed is only reported as cut short, whatever is in it.
- Contigs that the header doesn't declare come after those that it does.

Combined headers
- Birds come in table order, and then in their own.
- The highest fileformat comes first, and is the only one. Versions are compared as numbers, so 4.10 is
  above 4.3. The tables' other ## lines follow in order, without repeats.
- A contig, or an INFO, FORMAT or FILTER ID, is declared once, in the place of its first line. That line
  is used, unless a later one is the first to give the contig's length, or to say Float after Integer.
  A ##FILTER line whose ID can't be read is kept like any other line.
- Combining is refused if a header would be refused by itself or has no birds, a bird's name occurs
  twice anywhere, a contig has two lengths, or a field's Numbers or Types otherwise differ. On a reserved
  field, `Number=.` counts as its reserved Number. The refusal names the first table that shows a fault.

Combined lines
- A row that repeats an INFO or FORMAT key is only reported for that if there's no other reason.
- If a table has several records of one variant, its first goes on the first line, its second on a
  second, and so on. Lines that tie go by table, and then by arrival.
- FORMAT has the keys of the line's records: GT first if any has it, then by first appearance in table
  order. A FORMAT of `.` adds no key, unless a bird has a value under it.
- The records of a shared line are joined in table order:
  - ID has each distinct name, or else `.`.
  - QUAL is the highest finite number, as first written, or else `.`. They're compared as 64-bit Floats.
  - FILTER has each distinct failed filter. With none, it's PASS if all passed, or else `.`.
  - INFO's keys come by first appearance, and an empty INFO is `.`.
  - A count is summed place by place. It's left out unless every record gives equally many whole
    numbers, and the sums fit an Integer. A whole number is one that reads as an Integer, so 5.0 isn't
    one, and -0 is 0.
  - AF is only written if some record has it. It's the summed AC over the summed AN, with six decimals,
    and is left out unless both are single numbers and AN is above 0. It's worked out even from an AC or
    an AN that's left out for not fitting its declaration.
- In ID, FILTER and INFO, a `.` or nothing between semicolons is no name or key.
