# Finch Variant Records

VCF tables list the places where birds' DNA differs from a reference sequence. The same difference can
be written at several positions, and one row may hold several alternatives, so tables are hard to
compare. This library, which Rust programs call, rewrites the rows in one standard form, and keeps each
bird's call and counts with their alternative. It can also combine several labs' tables into one. Your
program keeps the files and supplies the reference.

## Try it
You need `stet` and `cargo`. From this folder, build the crate, and run the small caller in hosts/rust
on the sample:

    stet release finch.stet --lib rust -o dist/rust
    cargo run --quiet --release --manifest-path hosts/rust/Cargo.toml -- sample/reference.fa sample/calls.vcf

The sample has these four rows:

    #CHROM	POS	ID	REF	ALT	QUAL	FILTER	INFO	FORMAT	fortis	scandens
    Z	8	.	TT	T	48	PASS	AC=1	GT:AD:PL	0/0:12,0:0,36,410	1:0,6:220,0
    1A	7	.	ACA	ATA,A	61	PASS	AC=1,2	GT:AD:PL	1/2:0,8,5:400,150,130,260,0,240	./2:1,0,3:.
    1A	13	.	G	A	35	PASS	AC=1	GT	0/1	0/0
    1A	5	.	A	G	52	PASS	AC=1	GT	0|1	./.

The caller reports the one that disagrees with the reference, on standard error:

    sample/calls.vcf:11: REF is G, but the reference has T

It then prints the sample's ## lines unchanged, and these after them, as in sample/normalized.vcf:

    #CHROM	POS	ID	REF	ALT	QUAL	FILTER	INFO	FORMAT	fortis	scandens
    1A	3	.	GCA	G	61	PASS	AC=2	GT:AD:PL	0/1:0,5:400,260,240	./1:1,3:.
    1A	5	.	A	G	52	PASS	AC=1	GT	0|1	./.
    1A	8	.	C	T	61	PASS	AC=1	GT:AD:PL	0/1:0,8:400,150,130	./0:1,0:.
    Z	5	.	GT	G	48	PASS	AC=1	GT:AD:PL	0/0:12,0:0,36,410	1:0,6:220,0

The row at 7 has become two records, which are the deletion at 3 and the change of one letter at 8. The
caller exits with 1 here, because it reported a row. It exits with 0 if it reported none, or with 2 if
it couldn't do the job.

## Call it from Rust
Add `stet_finch = { path = "dist/rust" }` to your dependencies, with the path from your crate.

```rust
use stet_finch::{stet, Normalizer, Reference, RowProblem};

fn main() -> Result<(), Box<dyn std::error::Error>> {
    let mut reference = Reference::new()?;
    reference.add_contig("1A", b"GGGCACACAGGG")?;

    let header = "##fileformat=VCFv4.3\n#CHROM\tPOS\tID\tREF\tALT\tQUAL\tFILTER\tINFO\n";
    let mut normalizer = Normalizer::new(header)?;
    for row in ["1A\t7\t.\tACA\tATA,A\t.\t.\tAC=1,2", "1A\t4\t.\tT\tC\t.\t.\t."] {
        match normalizer.add_row(row, &reference) {
            // The rows after another table's #CHROM line would go to the wrong birds, so stop.
            Err(stop @ stet::Error::Failed(RowProblem::OtherTable)) => return Err(stop.into()),
            Err(stet::Error::Failed(problem)) => eprintln!("{problem}: {row}"),
            other => other?,
        }
    }

    print!("{}", normalizer.header_text()?);
    for record in normalizer.take_records()? {
        println!("{record}");
    }
    Ok(())
}
```

This prints the header and the records `3 GCA G` and `8 C T`, and reports the second row's wrong REF.

**Your own job has to check that a table ends with a line feed.** The library takes text with or without
a line ending, and `0/1:35` that's cut to `0/1:3` or `0` is still a good call. Rust's `lines()` hides the
difference, so read the lines as hosts/rust/src/table.rs does, or copy that file. If a table's last line
has no line feed and is a row, the small caller reports it and leaves it out. If it's the header's, the
job fails with 2. **A cut at a line's end can't be noticed.** A FASTA file needs no last line feed.

Records stay in memory until you take them. With a 1.1 GB reference, the caller took 25 seconds and
5.5 GB for a 1.6 GB table of 300,000 rows and 200 birds. If a larger table is grouped by contig, call
`take_records` after each contig, since no record moves to another. Threads can share a `Reference`.

## What becomes of a row
The library splits each row into a record for each alternative, trims shared letters, shifts insertions
and deletions to the left, puts unphased calls in order, and sorts the records. On the reference
`GGGCACACAGGG`, the first row here becomes the other two:

    POS  REF  ALT    INFO    GT:AD
    7    ACA  ATA,A  AC=1,2  1/2:0,8,5

    3    GCA  G      AC=2    0/1:0,5
    8    C    T      AC=1    0/1:0,8

An unphased call has its unknown alleles first, then each 0 and then each 1, so `1/0` is written `0/1`
and `1/.` is `./1`. A call with a `|` anywhere is phased, and keeps its order. Values that are declared
with Number=P, one for each allele of the call, move with their alleles: `1/0:8,5` becomes `0/1:5,8`.

A row that disagrees with the reference, or with the header, is reported and gives no records. So is
every row of a contig whose ##contig line gives another length than the reference has, since that
suggests the wrong assembly. If you know that a length is untrue, you can remove it from the header.
Some misspellings that could hide a length get the header refused, such as `<ID="1A",length=99>`,
`<ID=1A,Length=99>` and `<ID=1A,length=12,000>`. NOTES.md has the choices that were made where the spec
is silent.

Four limits matter when you read the records:
- **A 0 in a split record may stand for another alternative.** The bird with `1/2` above has no copy
  of the reference's letters, though each of its calls has a 0.
- **CIGAR, ANN and the like still describe the row as it came.** Only END is rewritten when a variant is
  trimmed or moved. A list that follows a call's order without Number=P, such as HQ, isn't reordered.
- **Shifting can make a bird's variants overlap, or leave a `*` behind.** Each record is right alone, but
  they can't always be applied together. `5 A T` and `7 ACA A` on one copy of the contig become `5 A T`
  and `3 GCA G`, which deletes the letter at 5. A `*` stays where it was when its deletion moves away.
- **The wrong assembly can go unnoticed.** Any other misspelling, such as `lenght=99` or `##Contig=`, isn't
  refused, and leaves the contig's length unchecked. A contig's md5 is never compared, either with the
  reference or between tables that are combined.

## Combine several tables
Given several tables, the small caller combines them. This prints what's in sample/combined.vcf:

    cargo run --quiet --release --manifest-path hosts/rust/Cargo.toml -- sample/reference.fa sample/calls.vcf sample/other_lab.vcf

Each table's rows are rewritten as above, and records of the same variant then share a line, which has
every table's birds. If the headers can't be combined, as when two name the same bird, the caller names
the file and the cause, prints no table and exits with 2. NOTES.md has the rules for each column.

In your own job, give a `Combiner` all the headers, and then each row with its table's index:

```rust
use stet_finch::{stet, CombinedRowProblem, Combiner, Reference, RowProblem};

fn main() -> Result<(), Box<dyn std::error::Error>> {
    let mut reference = Reference::new()?;
    reference.add_contig("1A", b"GGGCACACAGGG")?;

    let start = "##fileformat=VCFv4.3\n#CHROM\tPOS\tID\tREF\tALT\tQUAL\tFILTER\tINFO\tFORMAT";
    let mut combiner = Combiner::new(&[format!("{start}\tfortis"), format!("{start}\tscandens")])?;
    for (table, row) in [
        (1, "1A\t3\t.\tGCA\tG\t.\t.\tAC=2\tGT:DP\t1/1:7"),
        (0, "1A\t7\t.\tACA\tA\t.\t.\tAC=1\tGT\t0/1"),
    ] {
        match combiner.add_row(table, row, &reference) {
            // As with one table, the rows after this would go to the wrong birds.
            Err(stop @ stet::Error::Failed(CombinedRowProblem::BadRow {
                problem: RowProblem::OtherTable,
            })) => return Err(stop.into()),
            Err(stet::Error::Failed(problem)) => eprintln!("table {table}: {problem}: {row}"),
            other => other?,
        }
    }

    print!("{}", combiner.header_text()?);
    for line in combiner.take_lines()? {
        println!("{line}"); // 1A 3 . GCA G . . AC=3 GT:DP 0/1:. 1/1:7
    }
    Ok(())
}
```

Six limits matter when you read the lines:
- **A shared line loses the INFO that its records don't agree on.** AC, AN, NS, DP, AD, ADF and ADR are
  summed if every record has them and none is below 0, and AF is worked out from the sums. A sum or an
  AF that wouldn't fit its declaration, as when AF has Number=R, is left out. Any other key, such as MQ,
  stays only if every record has it with the same text.
- **It also loses every other Integer but END, SVLEN and MQ,** even if its records agree, since one lab's
  AO, MLEAC or DP4 would read as everyone's. That goes by the combined header's Type alone. So some
  Integers that aren't counts go too, and a count that's undeclared or of another Type can still stay.
- **A bird whose table has no record of a variant is unknown there,** and not 0/0, since its lab may not
  have looked. So AN and AF only count the tables that have the variant.
- **Only records of the same variant share a line.** So a lab's "all reference" row, such as `5 A .`,
  stays apart from another's `5 A T`. So does the same change written letter by letter, as `5 A T` and
  `6 C G` do from `5 AC TG`. Each lab's birds are unknown on the other's lines.
- **Labs' values aren't converted.** GP is phred-scaled in VCF 4.2 and a probability in 4.3, so one line
  may have it on two scales, under one lab's description.
- **`take_lines` joins only what's held.** To work contig by contig, add every table's rows of a contig
  before you take them.

Three tables of 200,000 rows and 200 birds each (2.4 GB) took 38 seconds and 7 GB to combine, and 35
seconds to rewrite separately. With one bird in each table, combining takes nearly twice as long as that
would, since joining INFO is then much of the work.

## What's proved
The proofs run from the text that `add_row` is given to the lines that `take_records` returns. They
assume that the header was read correctly, and that the function returns, which are both only tested.
src/rules/ says which rows are good and what each record's text is, and proved.stet has what a reader
then finds in that text.

- **No row is lost.** A row adds one record for each alternative, or else it's refused and changes
  nothing, so none is corrected. It's accepted exactly when all of these hold:
  - It can be read, and its fields fit their declarations.
  - Its contig has REF at POS, and has the length that the header gives it, if any.
  - No alternative equals REF, or is spelled out twice.
  - If it has several alternatives, it has no list that can't be split: LAA or LA, an undeclared list,
    a reserved one whose Number doesn't tie its values to alleles, or one with `Number=.` in a field of
    structural variants, such as CIPOS or RUC (NOTES.md's rule 3 names them all).
- **A mismatch is reported.** If a row can be read, and its contig has other letters in REF's place,
  `add_row` fails with `ReferenceMismatch`, which has both REF and those letters.
- **So is a wrong length.** No record comes from a contig whose declared length isn't the reference's.
  A row there that can be read, and isn't a mismatch, fails with `WrongContigLength`, which has both.
- **A change of birds is noticed.** `add_row` fails with `OtherTable` exactly when it's given a #CHROM
  line that differs from the header's. It's up to your job to stop there. If a second table has the
  same #CHROM line, its rows are read by the first one's header.
- **The same sequence.** The POS, REF and ALT in a record's line agree with the contig, and give the
  same sequence as the row's did. The contig is the one that you added under that name, in upper case.
- **One form.** A variant that's spelled out in letters comes out trimmed and left-aligned, and two
  that give the same sequence come out alike. Any other, such as `<DEL>`, stays where it is. The
  letters are just IUPAC's fifteen, in either case.
- **Calls.** A bird's call keeps its ploidy, its phasing and its unknown alleles, and has a 1 for each
  copy of the record's alternative and a 0 for any other. A phased call is never reordered. Any other
  comes out in order, and rewriting a call again doesn't change it. If a call has a known allele, each
  of the bird's Number=P values is in the same place as the allele that it came with.
- **Counts.** A field with Number=A, R or G has the values of the record's own alternative. For G,
  that's by VCF's ordering of genotypes, with any ploidy and any number of alternatives. A list in a
  reserved field, such as AC, AD or PL (NOTES.md's rule 3 names them all), is never copied whole to several
  records, unless it has Number=P and a value for each allele of the bird's call. But a single value
  with Number=1 goes to every record, even in a reserved field.
- **The rest of the line.** Each bird stays in its column, and each of its fields under its key. If the
  variant is spelled out, INFO's END becomes REF's last position, whatever it was, unless it's missing
  or a list. If END is declared as a Character, a position above 9 is written as `.`. Everything else
  is copied.
- **Order.** Taking the records returns each one that's held, once. They're sorted by the contig's
  place in the header and its name, and then by POS, REF and ALT. Duplicates keep their order.

For a `Combiner`, the proofs also assume that the headers were combined correctly. Rows are read by the
combined declarations, so one lab's header can change how another's rows are read, or get them refused.

- **Rows.** A row is accepted exactly when the rules above accept it and it repeats no INFO or FORMAT
  key. Its records follow those rules, and go to its own table. Any other row changes nothing, and
  `OtherTable` is given exactly for a #CHROM line that differs from that table's.
- **Each record is on exactly one line.** The records of a line have the same contig, POS, REF and ALT,
  and come from different tables. One that isn't spelled out has its line to itself. Lines are sorted.
- **Each bird has just its own values.** Under any key, a line has the value that the bird's own table's
  record on that line has, or `.` if it has none. The header ends with the tables' birds in the same
  order as their columns, and no name is there twice.
- **The first eight columns.** A line has its records' CHROM, POS, REF and ALT, and a line of one record
  has all eight of that record's. Of a shared line's AF, only the rounding is proved: it's to the nearest
  millionth, with halves going up.

## What's only tested
These things have tests, but no proof:
- **Reading the header:** which headers are accepted, each field's Number and Type, the order and
  lengths of contigs, and the text that's written back. It's proved that the header that's read has no
  CR in it, and leaves none of the reserved fields in NOTES.md with an open Number. That each gets the
  right one is only tested. It's also proved that a structural field with `Number=.` can't have a list in
  a row of several alternatives. That other fields can, and which misspelled ##contig lines are refused,
  are only tested. Generated declarations are read back.
- **Combining the headers:** which are refused, the ## lines that are kept, and that every table is read
  by the combined declarations, with their order of contigs.
- **The rest of a combined line:** that records which can share a line do, which of a table's duplicates
  goes on which line, the order of ties, FORMAT's order, and a shared line's ID, QUAL, FILTER and INFO,
  including its sums, the AF that's written and the keys that are left out. Generated tables are compared
  with a slow model of these.
- **That every line fits its header, and that rewriting a whole table again changes nothing.** Generated
  tables, single and combined, are rewritten twice, and so are tables with each Number and Type.
- **The reason for any other refusal,** and the wording of every report.
- **That each function returns.** Indexes and sums that aren't proved are checked at run time. Damaged input
  and large input are tested not to cause a panic.
- **The Rust caller,** including how it reads FASTA, and that it notices a table that's cut inside a line.
- **That src/rules/ says what VCF means.** Generated tables are compared with a slow model that tries
  every variant and lists every genotype. The output hasn't been compared with another program's, such
  as bcftools.

## Working on it
finch.stet has the `Normalizer`, and src/combiner.stet has the `Combiner`. The rest of their code is in
src/, where a module's own tests are beside it. The tests of whole tables are in finch.tests and in
tests/, which has a file for each group of rules, the two slow models and their shared helpers. The
small caller's tests are in hosts/rust/tests/.

src/rules/ and the slow models say again what the code does, in order to check it, so keep them apart
from it. A change has to pass both of these:

    stet prove --thorough
    stet test --thorough --scripts
