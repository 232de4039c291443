//! Runs the caller on the files in sample/.
use std::{
    fs,
    path::{Path, PathBuf},
    process::Command,
};

const ROOT: &str = concat!(env!("CARGO_MANIFEST_DIR"), "/../..");

const FORMAT: &str = "##fileformat=VCFv4.3";
const COLUMNS: &str = "#CHROM POS ID REF ALT QUAL FILTER INFO FORMAT";

const CUT_ROW: &str = "the row has no line feed, so the table may have been cut short";
const CUT_HEADER: &str = "the header has no last line feed, so the table may have been cut short";

fn caller() -> Command {
    let mut command = Command::new(env!("CARGO_BIN_EXE_finch-norm"));
    command.current_dir(ROOT);
    command
}

/// Returns the exit code, the output and the reports.
fn run(args: &[&str]) -> (i32, String, String) {
    let output = caller().args(args).output().unwrap();
    (
        output.status.code().unwrap(),
        String::from_utf8(output.stdout).unwrap(),
        String::from_utf8(output.stderr).unwrap(),
    )
}

fn sample(name: &str) -> String {
    fs::read_to_string(format!("{ROOT}/sample/{name}")).unwrap()
}

fn normalized() -> String {
    sample("normalized.vcf")
}

/// Tests run side by side, so each needs names of its own.
fn temporary_path(name: impl AsRef<Path>) -> PathBuf {
    Path::new(env!("CARGO_TARGET_TMPDIR")).join(name)
}

/// Writes a temporary file, and returns its path.
fn file(name: &str, contents: impl AsRef<[u8]>) -> String {
    let path = temporary_path(name);
    fs::write(&path, contents).unwrap();
    path.to_str().unwrap().to_owned()
}

/// Writes a table of sample/reference.fa's contigs, with spaces for tabs, and returns its path.
fn table(name: &str, lines: &[&str]) -> String {
    file(name, lines.join("\n").replace(' ', "\t") + "\n")
}

/// A table so small that its record stays in the caller's buffer until the end.
fn one_deletion(name: &str) -> String {
    let columns = "#CHROM POS ID REF ALT QUAL FILTER INFO";
    table(name, &[FORMAT, columns, "1A 7 . ACA A . . ."])
}

/// Copies a file without its last bytes, and returns the copy's path.
fn cut_short(path: &str, removed: usize) -> String {
    let (bytes, copy) = (fs::read(path).unwrap(), format!("{path}.cut"));
    fs::write(&copy, &bytes[..bytes.len() - removed]).unwrap();
    copy
}

#[test]
fn the_sample_is_rewritten_and_its_wrong_row_is_reported() {
    let report = "sample/calls.vcf:11: REF is G, but the reference has T\n";
    let outcome = run(&["sample/reference.fa", "sample/calls.vcf"]);
    assert_eq!(outcome, (1, normalized(), report.into()));
}

#[test]
fn a_table_in_standard_form_is_unchanged() {
    let outcome = run(&["sample/reference.fa", "sample/normalized.vcf"]);
    assert_eq!(outcome, (0, normalized(), String::new()));
}

#[test]
fn a_file_of_the_wrong_kind_stops_the_job() {
    let report = "finch-norm: sample/calls.vcf: it doesn't start with >\n";
    let outcome = run(&["sample/calls.vcf", "sample/calls.vcf"]);
    assert_eq!(outcome, (2, String::new(), report.into()));

    let report =
        "finch-norm: sample/reference.fa: the header doesn't start with ##fileformat=VCFv4\n";
    let outcome = run(&["sample/reference.fa", "sample/reference.fa"]);
    assert_eq!(outcome, (2, String::new(), report.into()));
}

#[test]
fn windows_line_endings_and_blank_lines_lose_no_row_and_keep_its_line_number() {
    let [fasta, vcf] = ["reference.fa", "calls.vcf"].map(|name| {
        let spaced: String = sample(name)
            .lines()
            .map(|line| match line.starts_with('#') {
                true => format!("{line}\r\n"),
                false => format!("\r\n{line}\r\n"),
            })
            .collect();
        file(name, spaced)
    });

    let report = format!("{vcf}:14: REF is G, but the reference has T\n");
    let fasta = cut_short(&fasta, 2); // It needs no last line ending.
    assert_eq!(run(&[&fasta, &vcf]), (1, normalized(), report));
}

#[test]
fn a_second_table_with_its_birds_swapped_stops_the_job() {
    let vcf = table(
        "swapped.vcf",
        &[
            FORMAT,
            &format!("{COLUMNS} fortis scandens"),
            "Z 1 . A T . . . GT 0/0 1/1",
            &format!("{COLUMNS} scandens fortis"),
            "Z 2 . A T . . . GT 1/1 0/0",
        ],
    );
    let report = format!("finch-norm: {vcf}: line 4 starts a table with other columns\n");
    let outcome = run(&["sample/reference.fa", &vcf]);
    assert_eq!(outcome, (2, String::new(), report));
}

#[test]
fn no_call_is_written_under_another_birds_name() {
    let birds = [("fortis", "0/0"), ("scandens", "0/1"), ("fusca", "1/1")];
    let first = format!("{COLUMNS} fortis scandens");
    for (a, a_call) in birds {
        for (b, b_call) in birds {
            let second = format!("{COLUMNS} {a} {b}");
            let row = format!("Z 2 . A T . . . GT {a_call} {b_call}");
            let vcf = table("joined.vcf", &[FORMAT, &first, "", FORMAT, &second, &row]);
            let (code, output, _) = run(&["sample/reference.fa", &vcf]);

            let kept = format!("{FORMAT}\n{first}\nZ 2 . A T . . . GT 0/0 0/1\n");
            let expected = if second == first {
                (1, &kept[..])
            } else {
                (2, "")
            };
            assert_eq!((code, &output.replace('\t', " ")[..]), expected);
        }
    }
}

#[cfg(unix)]
#[test]
fn a_report_that_cant_be_written_stops_the_job() {
    use std::os::{fd::OwnedFd, unix::net::UnixStream};

    let (reports, _) = UnixStream::pair().unwrap();
    reports.shutdown(std::net::Shutdown::Write).unwrap();
    let output = caller()
        .args(["sample/reference.fa", "sample/calls.vcf"])
        .stderr(OwnedFd::from(reports))
        .output()
        .unwrap();
    assert_eq!((output.status.code(), output.stdout), (Some(2), vec![]));
}

#[cfg(target_os = "linux")]
#[test]
fn a_files_name_neednt_be_utf8() {
    use std::{ffi::OsStr, os::unix::ffi::OsStrExt};

    let vcf = temporary_path(OsStr::from_bytes(b"gal\xe1pagos.vcf"));
    fs::write(&vcf, normalized()).unwrap();
    let output = caller()
        .arg("sample/reference.fa")
        .arg(vcf)
        .output()
        .unwrap();
    assert_eq!(output.status.code(), Some(0));
    assert_eq!(output.stdout, normalized().into_bytes());
}

#[cfg(target_os = "linux")]
#[test]
fn records_that_cant_be_written_fail_the_job() {
    let full_disk = fs::OpenOptions::new().write(true).open("/dev/full");
    let output = caller()
        .args(["sample/reference.fa", &one_deletion("unwritten.vcf")])
        .stdout(full_disk.unwrap())
        .output()
        .unwrap();
    let report = String::from_utf8(output.stderr).unwrap();
    assert_eq!(output.status.code(), Some(2));
    assert!(report.contains("No space left on device"), "{report}");
}

#[test]
fn white_space_ends_a_contigs_name_and_isnt_among_its_letters() {
    let vcf = one_deletion("spaced.vcf");
    for (after_name, after_letters) in [("\t", " "), (" ", "\t"), ("\x0c", "  ")] {
        let text = format!(">1A{after_name}first contig\nGGGCAC{after_letters}\nACAGGG\n");
        let fasta = file("spaced.fa", text);
        let (code, output, reports) = run(&[&fasta, &vcf]);
        let records: Vec<_> = output.lines().skip(2).collect();
        assert_eq!((code, &reports[..]), (0, ""));
        assert_eq!(records, ["1A\t3\t.\tGCA\tG\t.\t.\t."]);
    }
}

#[test]
fn the_samples_two_tables_are_combined_into_one_in_standard_form() {
    let combined = sample("combined.vcf");
    let report = "sample/calls.vcf:11: REF is G, but the reference has T\n";
    let outcome = run(&[
        "sample/reference.fa",
        "sample/calls.vcf",
        "sample/other_lab.vcf",
    ]);
    assert_eq!(outcome, (1, combined.clone(), report.into()));

    let outcome = run(&["sample/reference.fa", "sample/combined.vcf"]);
    assert_eq!(outcome, (0, combined, String::new()));
}

#[test]
fn tables_that_cant_be_combined_stop_the_job_at_the_second_file() {
    let length = |n| format!("##contig=<ID=1A,length={n}>");
    let ad = |number| format!("##FORMAT=<ID=AD,Number={number},Type=Integer>");
    let fortis = format!("{COLUMNS} fortis");
    let row = "1A 5 . G T . . . GT 0/1";
    let one = table("first.vcf", &[FORMAT, &length(12), &ad("1"), &fortis, row]);
    for (line, birds, cause) in [
        (
            "##lab=2",
            " scandens fortis",
            "there's already a bird named fortis",
        ),
        (
            "##lab=2",
            " scandens scandens",
            "there's already a bird named scandens",
        ),
        ("##lab=2", "", "the header has no birds"),
        ("#lab=2", " scandens", "line 2 of the header can't be read"),
        (
            &length(13),
            " scandens",
            "the contig 1A has length 13, but an earlier table gives it 12",
        ),
        (
            &ad("R"),
            " scandens",
            "FORMAT's AD has another Number or Type in an earlier table",
        ),
    ] {
        let two = table("second.vcf", &[FORMAT, line, &format!("{COLUMNS}{birds}")]);
        let report = format!("finch-norm: {two}: {cause}\n");
        let outcome = run(&["sample/reference.fa", &one, &two]);
        assert_eq!(outcome, (2, String::new(), report));
    }
}

#[test]
fn reports_name_the_file_and_line_and_the_other_rows_are_combined() {
    let one = table(
        "bad_rows.vcf",
        &[
            FORMAT,
            &format!("{COLUMNS} fortis"),
            "1A 5 . A T . . DP=abc GT 0/1",
            "1A 5 . A T . . . GT:AD:AD 0/1:1,2:3,4",
            "1A 5 . G T . . . GT 0/1",
        ],
    );
    let depth = "##INFO=<ID=DP,Number=1,Type=Integer>";
    let columns = format!("{COLUMNS} scandens magnirostris");
    let row = "1A 5 . A T . . DP=8;AF=0.25 GT 0/1 0/0";
    let two = table("good_row.vcf", &[FORMAT, depth, &columns, row]);
    let reports = format!(
        "{one}:3: INFO's DP has a value that isn't of its Type\n\
         {one}:4: FORMAT has AD more than once\n\
         {one}:5: REF is G, but the reference has A\n"
    );

    for (first, second, birds, calls) in [
        (&one, &two, "fortis scandens magnirostris", ". 0/1 0/0"),
        (&two, &one, "scandens magnirostris fortis", "0/1 0/0 ."),
    ] {
        let line = format!("1A 5 . A T . . DP=8;AF=0.25 GT {calls}");
        let output = format!("{FORMAT}\n{depth}\n{COLUMNS} {birds}\n{line}\n").replace(' ', "\t");
        let outcome = run(&["sample/reference.fa", first, second]);
        assert_eq!(outcome, (1, output, reports.clone()));
    }
}

#[test]
fn another_table_inside_a_file_stops_the_combining() {
    let [first, second] = ["fusca", "conirostris"].map(|bird| format!("{COLUMNS} {bird}"));
    let row = "Z 1 . A T . . . GT 0/1";
    let vcf = table("two_in_one.vcf", &[FORMAT, &first, row, &second, row]);
    let report = format!("finch-norm: {vcf}: line 4 starts a table with other columns\n");
    let outcome = run(&["sample/reference.fa", "sample/normalized.vcf", &vcf]);
    assert_eq!(outcome, (2, String::new(), report));
}

#[test]
fn a_row_that_stops_inside_its_last_bird_is_reported_and_left_out() {
    let [fortis, scandens] = ["fortis", "scandens"].map(|bird| format!("{COLUMNS} {bird}"));
    let first = "1A 4 . C T . . . GT:DP 0/1:20";
    let second = "1A 5 . A T . . . GT:DP 0/1:35";
    let whole = table("depths.vcf", &[FORMAT, &fortis, first, second]);
    let other = table("call.vcf", &[FORMAT, &scandens, "1A 5 . A T . . . GT 1/1"]);

    let fasta = table("whole.fa", &[">1A", "GGGCACACAGGG"]);
    for fasta in [&fasta, &cut_short(&fasta, 1)] {
        let output = fs::read_to_string(&whole).unwrap();
        assert_eq!(run(&[fasta, &whole]), (0, output, String::new()));
    }

    for removed in [1, 2, 6] {
        let vcf = cut_short(&whole, removed);
        let report = format!("{vcf}:4: {CUT_ROW}\n");
        let output = format!("{FORMAT}\n{fortis}\n{first}\n").replace(' ', "\t");
        assert_eq!(run(&[&fasta, &vcf]), (1, output, report.clone()));

        let lines = format!("{first} .:.\n1A 5 . A T . . . GT . 1/1");
        let output = format!("{FORMAT}\n{fortis} scandens\n{lines}\n").replace(' ', "\t");
        assert_eq!(run(&[&fasta, &vcf, &other]), (1, output, report));
    }
}

#[test]
fn a_second_chrom_line_only_stops_the_job_if_it_has_its_line_feed() {
    let [fortis, scandens] = ["fortis", "scandens"].map(|bird| format!("{COLUMNS} {bird}"));
    let row = "1A 5 . A T . . . GT 0/1";
    let whole = table("last_line.vcf", &[FORMAT, &fortis, row, &scandens]);
    let failure = format!("finch-norm: {whole}: line 4 starts a table with other columns\n");
    let outcome = run(&["sample/reference.fa", &whole]);
    assert_eq!(outcome, (2, String::new(), failure));

    let vcf = cut_short(&whole, 1);
    let output = format!("{FORMAT}\n{fortis}\n{row}\n").replace(' ', "\t");
    let outcome = run(&["sample/reference.fa", &vcf]);
    assert_eq!(outcome, (1, output, format!("{vcf}:4: {CUT_ROW}\n")));
}

#[test]
fn a_header_that_stops_inside_a_birds_name_fails_the_job() {
    let (fasta, other) = ("sample/reference.fa", "sample/other_lab.vcf");
    let columns = format!("{COLUMNS} fortis scandens");
    let whole = table("no_rows.vcf", &[FORMAT, &columns]);
    let header = fs::read_to_string(&whole).unwrap();
    assert_eq!(run(&[fasta, &whole]), (0, header, String::new()));

    let vcf = cut_short(&whole, 4);
    let failure = (
        2,
        String::new(),
        format!("finch-norm: {vcf}: {CUT_HEADER}\n"),
    );
    assert_eq!(run(&[fasta, &vcf]), failure);
    assert_eq!(run(&[fasta, &vcf, other]), failure);
    assert_eq!(run(&[fasta, other, &vcf]), failure);
}

#[test]
fn wherever_a_table_is_cut_just_its_whole_lines_count_and_the_rest_is_reported() {
    let fasta = "sample/reference.fa";
    for ending in ["", "\r"] {
        let lines = [
            FORMAT,
            &format!("{COLUMNS} fusca pinzón"),
            "1A 7 . ACA ATA,A . . . GT:AD 0/0:9,0,0 1/2:0,8,15",
            "",
            "Z 2 . A C . . . GT:ISLE 0/1:Wolf 1|1:Española",
        ]
        .map(|line| format!("{line}{ending}"));
        let whole = table("any_cut.vcf", &lines.each_ref().map(String::as_str));
        let bytes = fs::read(&whole).unwrap();

        for size in 1..bytes.len() {
            let left = &bytes[..size];
            let whole_lines = left.iter().filter(|&&byte| byte == b'\n').count();
            let last_part = left.rsplit(|&byte| byte == b'\n').next().unwrap();
            if last_part.is_empty() {
                continue; // This is a whole table, for all that anyone can tell.
            }

            for others in [&[][..], &["sample/other_lab.vcf"]] {
                let run_on = |vcf: &str| run(&[&[fasta], others, &[vcf]].concat());
                let vcf = cut_short(&whole, bytes.len() - size);
                let outcome = run_on(&vcf);
                let expected = if whole_lines < 2 {
                    let failure = format!("finch-norm: {vcf}: {CUT_HEADER}\n");
                    (2, String::new(), failure)
                } else {
                    let shorter = cut_short(&whole, bytes.len() - size + last_part.len());
                    let report = format!("{vcf}:{}: {CUT_ROW}\n", whole_lines + 1);
                    (1, run_on(&shorter).1, report)
                };
                assert_eq!(outcome, expected, "with {size} bytes left");
            }
        }
    }
}

#[test]
fn a_whole_line_that_isnt_utf8_stops_the_job() {
    for start in [format!("{FORMAT}\n##isle="), normalized()] {
        let vcf = file("latin1.vcf", [start.as_bytes(), b"Espa\xf1ola\n"].concat());
        let report = format!("finch-norm: {vcf}: stream did not contain valid UTF-8\n");
        let outcome = run(&["sample/reference.fa", &vcf]);
        assert_eq!(outcome, (2, String::new(), report));
    }
}
