//! Runs large inputs through the library, and checks every record.
use stet_finch::{Combiner, Normalizer, Reference};

const HEADER: &str = "##fileformat=VCFv4.3\n#CHROM\tPOS\tID\tREF\tALT\tQUAL\tFILTER\tINFO";

#[test]
fn a_shuffled_table_of_many_birds() {
    const ROWS: usize = 20_000;
    const BIRDS: usize = 200;

    // Each row has a block of 1,000 letters to itself, which starts with GCACAT.
    let mut reference = Reference::new().unwrap();
    let block = format!("GCACAT{}", "G".repeat(994));
    reference
        .add_contig("1", block.repeat(ROWS).as_bytes())
        .unwrap();

    let birds =
        |cell: &dyn Fn(usize) -> String| (0..BIRDS).map(cell).collect::<Vec<_>>().join("\t");
    let names = birds(&|n| format!("bird{n}"));
    let both = birds(&|n| format!("1/2:0,{n},7:90,80,70,60,0,{n}"));
    let deletion = birds(&|n| format!("0/1:0,{n}:90,80,70"));
    let substitution = birds(&|n| format!("0/1:0,7:90,60,{n}"));
    let row = |position: usize, alleles: &str, cells: &str| {
        format!("1\t{position}\t.\t{alleles}\t.\t.\t.\tGT:AD:PL\t{cells}")
    };

    let mut normalizer = Normalizer::new(&format!("{HEADER}\tFORMAT\t{names}")).unwrap();
    for index in 0..ROWS {
        let start = index * 7919 % ROWS * 1000;
        normalizer
            .add_row(&row(start + 3, "ACA\tA,ATA", &both), &reference)
            .unwrap();
    }

    let records = normalizer.take_records().unwrap();
    assert_eq!(records.len(), 2 * ROWS);
    for (index, pair) in records.chunks(2).enumerate() {
        assert_eq!(pair[0], row(index * 1000 + 1, "GCA\tG", &deletion));
        assert_eq!(pair[1], row(index * 1000 + 4, "C\tT", &substitution));
    }
}

#[test]
fn a_long_insertion_shifts_through_a_repeat_as_long_as_a_chromosome() {
    const UNITS: usize = 75_000_000;

    let mut reference = Reference::new().unwrap();
    reference
        .add_contig("2", format!("G{}", "CA".repeat(UNITS)).as_bytes())
        .unwrap();
    let inserted = "CA".repeat(500_000);
    let row = format!("2\t{}\t.\tA\tA{inserted}\t.\t.\t.", 2 * UNITS + 1);

    let mut normalizer = Normalizer::new(HEADER).unwrap();
    normalizer.add_row(&row, &reference).unwrap();
    let records = normalizer.take_records().unwrap();
    assert!(records == [format!("2\t1\t.\tG\tG{inserted}\t.\t.\t.")]);
}

#[test]
fn a_call_of_a_million_alleles_is_put_in_order_with_its_values() {
    const PLOIDY: usize = 1_000_000;

    let row = |places: &[usize]| {
        let call: Vec<_> = places.iter().map(|n| ["1", "0", "."][n % 3]).collect();
        let values: Vec<_> = places.iter().map(|n| n.to_string()).collect();
        let (call, values) = (call.join("/"), values.join(","));
        format!("1\t1\t.\tA\tT\t.\t.\t.\tGT:XP\t{call}:{values}")
    };

    let mut reference = Reference::new().unwrap();
    reference.add_contig("1", b"A").unwrap();
    let header = HEADER.replace("#CHROM", "##FORMAT=<ID=XP,Number=P,Type=Integer>\n#CHROM");
    let mut normalizer = Normalizer::new(&format!("{header}\tFORMAT\tpool")).unwrap();
    let mut places: Vec<_> = (0..PLOIDY).collect();
    normalizer.add_row(&row(&places), &reference).unwrap();

    places.sort_by_key(|n| 2 - n % 3);
    assert!(normalizer.take_records().unwrap() == [row(&places)]);
}

/// Returns a combiner for labs with this many birds each, and a reference whose letters are all A.
fn labs(count: usize, birds: usize, letters: usize) -> (Combiner, Reference) {
    let header = |lab| {
        let names: String = (0..birds).map(|n| format!("\t{lab}-{n}")).collect();
        format!("{HEADER}\tFORMAT{names}")
    };
    let combiner = Combiner::new(&(0..count).map(header).collect::<Vec<_>>()).unwrap();
    let mut reference = Reference::new().unwrap();
    reference.add_contig("1", &vec![b'A'; letters]).unwrap();
    (combiner, reference)
}

#[test]
fn many_labs_that_each_lack_some_variants() {
    const LABS: usize = 30;
    const BIRDS: usize = 10;
    const SITES: usize = 10_000;

    let has_site = |lab: usize, position: usize| (lab + position) % 3 > 0;
    let (mut combiner, reference) = labs(LABS, BIRDS, SITES);
    for position in (0..SITES).map(|index| index * 7919 % SITES + 1) {
        for lab in (0..LABS).rev().filter(|&lab| has_site(lab, position)) {
            let cells = format!("\t0/1:{lab}:{position}").repeat(BIRDS);
            let row = format!("1\t{position}\t.\tA\tT\t.\t.\tAC=10\tGT:DP:GQ{cells}");
            combiner.add_row(lab, &row, &reference).unwrap();
        }
    }

    let lines = combiner.take_lines().unwrap();
    assert_eq!(lines.len(), SITES);
    for (position, line) in (1..).zip(lines) {
        let cells: String = (0..LABS)
            .map(|lab| match has_site(lab, position) {
                true => format!("\t0/1:{lab}:{position}").repeat(BIRDS),
                false => "\t.:.:.".repeat(BIRDS),
            })
            .collect();
        let expected = format!("1\t{position}\t.\tA\tT\t.\t.\tAC=200\tGT:DP:GQ{cells}");
        assert_eq!(line, expected);
    }
}

#[test]
fn one_variant_that_each_lab_repeats_many_times() {
    const COPIES: usize = 200_000;

    let (mut combiner, reference) = labs(2, 1, 1);
    let start = "1\t1\t.\tA\tT\t.\t.\t.\tDP";
    for n in 0..2 * COPIES {
        let row = format!("{start}\t{n}");
        combiner.add_row(n % 2, &row, &reference).unwrap();
    }

    let expected = (0..COPIES).map(|n| format!("{start}\t{}\t{}", 2 * n, 2 * n + 1));
    assert!(combiner.take_lines().unwrap().into_iter().eq(expected));
}

#[test]
fn rows_of_many_names_and_keys_in_opposite_orders() {
    let (mut combiner, reference) = labs(2, 1, 1);
    let start = |keys: &[String]| {
        let (names, format) = (keys.join(";"), keys.join(":"));
        format!("1\t1\t{names}\tA\tT\t.\t{names}\t{names}\t{format}")
    };

    let mut keys: Vec<_> = (0..200_000).map(|n| format!("K{n}")).collect();
    let expected = format!("{0}\t{1}\t{1}", start(&keys), keys.join(":"));
    for lab in 0..2 {
        let row = format!("{}\t{}", start(&keys), keys.join(":"));
        combiner.add_row(lab, &row, &reference).unwrap();
        keys.reverse();
    }
    assert!(combiner.take_lines().unwrap() == [expected]);
}
