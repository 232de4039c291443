# Finch Variant Records

A library for Rust programs that rewrites VCF rows in one standard form. It splits each row into a
record for each alternative, trims shared letters, shifts insertions and deletions to the left, and
sorts the records. Each bird's call and counts follow their alternative. Your program keeps the
files and supplies the reference.

On the reference `GGGCACACAGGG`, the first row becomes the other two:

    POS  REF  ALT    INFO    GT:AD
    7    ACA  ATA,A  AC=1,2  1/2:0,8,5

    3    GCA  G      AC=2    0/1:0,5
    8    C    T      AC=1    1/0:0,8

A row that disagrees with the reference, or with the header, is reported and gives no records.
NOTES.md has the choices that were made where the spec is silent.

## Try it
Build the crate, and run the small caller in hosts/rust on the sample:

    stet release finch.stet --lib rust -o dist/rust
    cargo run --quiet --release --manifest-path hosts/rust/Cargo.toml -- sample/reference.fa sample/calls.vcf

It prints what's in sample/normalized.vcf, and reports the sample's one wrong row on standard error.
It exits with 1 if it reported a row, or with 2 if it couldn't do the job.

## Call it
Add `stet_finch = { path = "dist/rust" }` to your dependencies, with the path from your crate.

```rust
use stet_finch::{stet, Normalizer, Reference};

fn main() -> Result<(), Box<dyn std::error::Error>> {
    let mut reference = Reference::new()?;
    reference.add_contig("1A", b"GGGCACACAGGG")?;

    let header = "##fileformat=VCFv4.3\n#CHROM\tPOS\tID\tREF\tALT\tQUAL\tFILTER\tINFO\n";
    let mut normalizer = Normalizer::new(header)?;
    for row in ["1A\t7\t.\tACA\tATA,A\t.\t.\tAC=1,2", "1A\t4\t.\tT\tC\t.\t.\t."] {
        match normalizer.add_row(row, &reference) {
            Err(stet::Error::Failed(problem)) => eprintln!("{problem}: {row}"),
            other => other?,
        }
    }

    print!("{}", normalizer.header_text()?);
    for record in normalizer.take_records()? {
        println!("{record}");
    }
    Ok(())
}
```

Records stay in memory until you take them. With a 1.1 GB reference, the caller took 25 seconds and
5.5 GB for a 1.6 GB table of 300,000 rows and 200 birds. If a larger table is grouped by contig, call
`take_records` after each contig, since no record moves to another. Threads can share a `Reference`.

## What's proved
Each of these is about one step, on a row that has been read, and holds for every call that returns:

- **The same sequence.** A row gives one record for each alternative. Each record's POS, REF and ALT
  agree with the contig, and give the same sequence as the row's did.
- **One form.** A variant that's spelled out in letters comes out trimmed and left-aligned, and a
  sequence has only one such variant. Any other, such as `<DEL>`, stays where it is.
- **Nothing is corrected.** The check against the contig refuses a row exactly when its REF isn't at
  POS, or an alternative equals REF. A row that's refused for any reason changes nothing.
- **Calls.** Renumbering a call for one alternative keeps its ploidy, its phasing, its unknown
  alleles and its copies of that alternative.
- **Counts.** The step that picks an alternative's values picks its own, for Number=A, R and G. For G,
  that's by VCF's ordering of genotypes, with any ploidy and any number of alternatives.
- **Order.** Taking the records returns each one that's held, once, by contig and then position.

## What's only tested
Reading and writing the text is only tested. That includes finding a row's contig and its place in
the order, telling letters from symbols, matching each field with its declaration and its bird,
passing each step the right alternative, moving END, and the Rust caller. Generated tables are
compared with a slow model that tries every variant and lists every genotype. Damaged input is tested
not to cause a panic, and indexes and sums that aren't proved are checked at run time. The output
hasn't been compared with another program's, such as bcftools.
