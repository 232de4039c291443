# Reviews

## 2027-01-09
Tried through the release build, with the small caller and a Rust program of my own:
- 1,500 random sets of one to three tables (68,000 lines) against a separate model, with ploidy 1 to 4,
  mixed phasing, Number=A, R, G and P, duplicates and counts of -1. All agreed, and none changed when
  rewritten again. Nor did 12,000 damaged sets cause a panic, or give a table that changed again.
- By hand: odd declarations, extreme POS and sums, CRLF, and files that were cut short or joined.
- 200 tables that declare 27,000 scaffolds, 1,100 tables, 400,000 birds, 900,000 duplicates, 2,000
  alternatives, and deletions in a repeat of a million letters. The slowest took 5 seconds.
- Eight threads on one `Reference`, a table index that's out of range, and README.md's examples.

### Bug: a shared line's AF can break the combined header's declaration, and the line is then lost
It needs a table that declares AF in an unusual way, which the library accepts. The reference has
1A = `GGGCACACAGGG`. Two tables have this header, with tabs between columns, and the bird `a` or `b`:

    ##fileformat=VCFv4.3
    ##INFO=<ID=AC,Number=A,Type=Integer,Description="x">
    ##INFO=<ID=AN,Number=1,Type=Integer,Description="x">
    ##INFO=<ID=AF,Number=R,Type=Float,Description="x">
    #CHROM POS ID REF ALT QUAL FILTER INFO FORMAT a

Their rows are `1A 5 . A T . . AC=1;AN=2;AF=0.5,0.5 GT 0/1` and `1A 5 . A T . . AC=2;AN=2;AF=0,1 GT 1/1`.

- **Right answer:** a line that fits the header above it, or a refusal. By NOTES.md's rule 15, rewriting
  the combined table changes nothing, and by rule 3, a value stays with its own allele.
- **What it did:** it exited with 0, kept `Number=R`, and wrote `AC=3;AN=4;AF=0.750000`. So T's frequency
  is in the place that the header gives to the reference, whose frequency is 0.25. Rewriting that table
  gave no records, and "INFO's AF doesn't have as many values as its Number asks for".
- With `Number=A,Type=Integer` and `AC=2;AN=2;AF=1` in both, it wrote `AF=1.000000`, and rewriting
  dropped that line too, for its Type.

### For the owner to decide
Each of these was seen, and could mislead a researcher. None is counted as a bug.
1. **A table that's cut short in its last bird is accepted,** with exit 0. `GT:DP 0/1:35` with no line
   feed, cut to `0/1:3` or to `0`, gives a depth of 3 or a haploid reference call. Should the small
   caller report a last row that has no line feed?
2. **A lab's "all reference" row doesn't reach the variant's line.** With `5 A T` `0/1` from one lab and
   `5 A .` `0/0` from another, the second bird is `.` for T, and AF is 0.5 and not 0.25. As README.md
   says, AF only counts the tables that have the variant, so it runs high for rare ones.
3. **Which of a table's duplicates is summed depends on their order.** One lab has `7 ACA A` with `0/0`
   and then `3 GCA G` with `1/1`, and another has `3 GCA G` with `0/1`. The shared line has `AC=1;AN=4`
   and the `0/0`, and the `1/1` is on a second line. Nothing reports that the bird's calls conflict.
4. **Some values are copied to an alternative that they aren't about.** `5 A T,G` with `AC=2` and
   `GT:AD 1/1:9`, both Number=1, gives G `AC=2` and `0/0:9`. `<DEL>,<DUP>` with `CIPOS=-1,1,-4,4` and
   `Number=.` gives both records all four values. PGT's `0|1` goes to a record whose call is `0/0`.
5. **A list that follows the call isn't reordered unless it's declared with Number=P.** `1/0:8,5` gives
   `0/1:8,5` for HQ with Number=2, and for an undeclared PSQ. In the other direction, one lab's
   `Number=P` for AD turns another's undeclared `1/0:3,4` into `0/1:4,3`, which swaps its reads.
6. **Joined files are read by the first header, if they have the same birds.** The second header's lines
   are reported as bad rows, but its rows come out, even if it gave their contig a wrong length. If the
   first file has no rows, the caller instead exits with 2: "line 2 of the header can't be read".
7. **Only a contig's length is compared.** Tables that give 1A different `md5` values are combined.
8. **One bird can cost every bird a row.** A hen called `1` with three PL values gets the row reported.
   And one lab's `LowQual` marks a shared line as failed, though another's PASS gave it its QUAL of 900.

## 2027-01-09, second review
**No new bug.** The AF bug above is still there, and also shows with Number=G or 2. I looked where the
first review didn't, through the release build:
- 6,000 random sets of tables whose headers vary, with any Number for the reserved fields, fields that
  only some labs declare, and odd ## lines. None caused a panic, and of their 59,000 lines, only those
  with the AF bug changed when rewritten again.
- The library's limits: 4.6 GB of records taken at once, 20 million shuffled rows, a contig of 4.4
  billion letters, and 500,000 scaffolds taken one at a time. The records that came out were right.
- A long job: 40 batches, 4 million refused rows, 300,000 handles, and one handle passed among 20,000
  threads with small stacks. Memory stayed under 0.5 GB.
- The caller with pipes, its own output, a link, a file given twice, gzip, a full disk, and a FASTA file
  that's cut short, doubled or has CRLF.
- By hand: gVCF rows, structural variants, odd numbers, flags, missing lists, and text that isn't ASCII.
- A 1.7 GB table of 300,000 rows and 200 birds took 54 seconds and 5.9 GB, where README.md has 25 seconds
  for one like it. The build from before calls were ordered took 48 to 60, so that isn't the cause.

### For the owner to decide
Each was seen, with exit 0, on 1A = `GGGCACACAGGG`. None is counted as a bug, since SPEC.md or NOTES.md
allows it, or the input isn't valid VCF.

9. **Shifting can make a bird's variants overlap on one copy of the contig.** `5 A T` and `7 ACA A`, both
   `1|0`, give `3 GCA G` and `5 A T`. Each is right alone, but the deletion now removes the letter that
   the other changes, so the bird's `GGGCTCAGGG` can't be rebuilt by applying both. Likewise, the `*` of
   `8 C T,*` stays at 8 when its deletion moves to 3, where it no longer covers 8. README.md warns of
   neither.
10. **A count that isn't summed stays on a shared line if the labs happen to agree.** Two tables with
    `AC=1;AN=2;DP=10;MLEAC=1;AO=5` give `AC=2;AN=4;DP=20;MLEAC=1;AO=5`. So AO over DP is a quarter, where
    each lab had a half. And if both have `AC=1;AN=2;AF=0.04`, as for a pool's reads, AF becomes 0.5.
11. **Labs that mean different things by a key are combined under the first one's description.** GP is a
    probability in VCF 4.3, and phred-scaled in 4.2. A 4.2 lab's `1/1:90,30,0` comes out beside a 4.3
    lab's `1/1:0,0,1`, under a 4.3 header, where it reads as favouring 0/0. Only Number and Type are compared.
12. **NOTES.md's rule 8 promises more than its list of reserved fields gives.** VCF 4.4 also ties RUS and
    RUC to alternatives. `<CNV:TR>,<CNV:TR>` with `RN=1,1;RUC=30,5` gives two identical records with
    `RN=1;RUC=30,5`, so the second one's 5 repeats read as 30. With `Number=.`, CN and MATEID are copied
    whole too. So are local alleles under another name than LAA: `5 A T,G` with `LGT:LA:LAD 0/1:0,2:3,9`
    gives that to both records.
13. **A misspelled ##contig line turns the length check off.** Rows are accepted under
    `<ID="1A",length=99>` or `<ID=1A,Length=99>`, though a quoted length gets the header refused.
14. **One change, written whole by one lab and letter by letter by another, doesn't share a line.**
    `5 AC TG` against `5 A T` and `6 C G` gives three lines, and each lab's birds are unknown on the other's.
