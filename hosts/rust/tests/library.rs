//! Calls the library as an analysis job would.
use std::thread;
use stet_finch::{stet, Combiner, Normalizer, Reference, RowProblem};

const HEADER: &str = "##fileformat=VCFv4.3\n#CHROM\tPOS\tID\tREF\tALT\tQUAL\tFILTER\tINFO\n";

fn reference(contig: &str) -> Reference {
    let mut reference = Reference::new().unwrap();
    reference.add_contig(contig, b"GGGCACACAGGG").unwrap();
    reference
}

fn row(contig: &str, position: usize, from: &str, to: &str) -> String {
    format!("{contig}\t{position}\t.\t{from}\t{to}\t.\t.\t.")
}

#[test]
fn a_mismatch_arrives_as_its_own_type_and_the_job_goes_on() {
    let reference = reference("Z");
    let mut normalizer = Normalizer::new(HEADER).unwrap();
    match normalizer.add_row(&row("Z", 4, "T", "C"), &reference) {
        Err(stet::Error::Failed(RowProblem::ReferenceMismatch {
            in_row,
            in_reference,
        })) => {
            assert_eq!((&in_row[..], &in_reference[..]), ("T", "C"));
        }
        other => panic!("expected a mismatch, and got {other:?}"),
    }

    normalizer
        .add_row(&row("Z", 6, "CAC", "C"), &reference)
        .unwrap();
    assert_eq!(
        normalizer.take_records().unwrap(),
        [row("Z", 3, "GCA", "G")]
    );
}

#[test]
fn a_job_can_hold_one_contig_at_a_time() {
    let mut normalizer = Normalizer::new(HEADER).unwrap();
    for contig in ["Z", "1A"] {
        normalizer
            .add_row(&row(contig, 6, "CAC", "C"), &reference(contig))
            .unwrap();
        assert_eq!(
            normalizer.take_records().unwrap(),
            [row(contig, 3, "GCA", "G")]
        );
    }
}

#[test]
fn threads_share_one_reference() {
    let reference = &reference("Z");
    thread::scope(|scope| {
        for to in ["A", "T", "G"] {
            scope.spawn(move || {
                let mut normalizer = Normalizer::new(HEADER).unwrap();
                for _ in 0..5000 {
                    normalizer
                        .add_row(&row("Z", 5, "AC", &format!("A{to}")), reference)
                        .unwrap();
                }
                assert_eq!(
                    normalizer.take_records().unwrap(),
                    vec![row("Z", 6, "C", to); 5000]
                );
            });
        }
    });
}

#[test]
fn a_table_that_doesnt_exist_is_rejected_and_costs_no_records() {
    assert!(matches!(Combiner::new(&[]), Err(stet::Error::Call(_))));

    let headers = ["fortis", "fusca"].map(|bird| format!("{}\tFORMAT\t{bird}", HEADER.trim_end()));
    let mut combiner = Combiner::new(&headers).unwrap();
    let row = row("Z", 4, "C", "T") + "\tGT\t0/1";
    combiner.add_row(0, &row, &reference("Z")).unwrap();
    let outcome = combiner.add_row(2, &row, &reference("Z"));
    assert!(matches!(outcome, Err(stet::Error::Call(_))));
    assert_eq!(combiner.take_lines().unwrap(), [row + "\t."]);
}
