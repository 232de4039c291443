//! Runs large inputs through the library, and checks every record.
use stet_finch::{Normalizer, Reference};

const HEADER: &str = "##fileformat=VCFv4.3\n#CHROM\tPOS\tID\tREF\tALT\tQUAL\tFILTER\tINFO";

#[test]
fn a_shuffled_table_of_many_birds() {
    const ROWS: usize = 20_000;
    const BIRDS: usize = 200;

    // Each row has a block of 1,000 letters to itself, which starts with GCACAT.
    let mut reference = Reference::new().unwrap();
    let block = format!("GCACAT{}", "G".repeat(994));
    reference
        .add_contig("1", block.repeat(ROWS).as_bytes())
        .unwrap();

    let birds =
        |cell: &dyn Fn(usize) -> String| (0..BIRDS).map(cell).collect::<Vec<_>>().join("\t");
    let names = birds(&|n| format!("bird{n}"));
    let both = birds(&|n| format!("1/2:0,{n},7:90,80,70,60,0,{n}"));
    let deletion = birds(&|n| format!("1/0:0,{n}:90,80,70"));
    let substitution = birds(&|n| format!("0/1:0,7:90,60,{n}"));
    let row = |position: usize, alleles: &str, cells: &str| {
        format!("1\t{position}\t.\t{alleles}\t.\t.\t.\tGT:AD:PL\t{cells}")
    };

    let mut normalizer = Normalizer::new(&format!("{HEADER}\tFORMAT\t{names}")).unwrap();
    for index in 0..ROWS {
        let start = index * 7919 % ROWS * 1000;
        normalizer
            .add_row(&row(start + 3, "ACA\tA,ATA", &both), &reference)
            .unwrap();
    }

    let records = normalizer.take_records().unwrap();
    assert_eq!(records.len(), 2 * ROWS);
    for (index, pair) in records.chunks(2).enumerate() {
        assert_eq!(pair[0], row(index * 1000 + 1, "GCA\tG", &deletion));
        assert_eq!(pair[1], row(index * 1000 + 4, "C\tT", &substitution));
    }
}

#[test]
fn a_long_insertion_shifts_through_a_repeat_as_long_as_a_chromosome() {
    const UNITS: usize = 75_000_000;

    let mut reference = Reference::new().unwrap();
    reference
        .add_contig("2", format!("G{}", "CA".repeat(UNITS)).as_bytes())
        .unwrap();
    let inserted = "CA".repeat(500_000);
    let row = format!("2\t{}\t.\tA\tA{inserted}\t.\t.\t.", 2 * UNITS + 1);

    let mut normalizer = Normalizer::new(HEADER).unwrap();
    normalizer.add_row(&row, &reference).unwrap();
    let records = normalizer.take_records().unwrap();
    assert!(records == [format!("2\t1\t.\tG\tG{inserted}\t.\t.\t.")]);
}
