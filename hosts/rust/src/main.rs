//! A small analysis job: reads a FASTA reference and a VCF table, and prints the table in its
//! standard form. Exits with 1 if a row was reported and left out, or with 2 if the job failed.
use std::{
    env,
    error::Error,
    fs::File,
    io::{self, BufRead, BufReader, BufWriter, Write},
    path::{Path, PathBuf},
    process::ExitCode,
};
use stet_finch::{stet, Normalizer, Reference, RowProblem};

type Result<T> = std::result::Result<T, Box<dyn Error>>;

fn main() -> ExitCode {
    match run() {
        Ok(0) => ExitCode::SUCCESS,
        Ok(_) => ExitCode::from(1),
        Err(error) => {
            // If even this can't be written, the exit code still says that the job failed.
            let _ = writeln!(io::stderr(), "finch-norm: {error}");
            ExitCode::from(2)
        }
    }
}

/// Returns how many rows were reported.
fn run() -> Result<usize> {
    let args: Vec<PathBuf> = env::args_os().skip(1).map(PathBuf::from).collect();
    let [fasta, vcf] = &args[..] else {
        return Err("usage: finch-norm REFERENCE.fa CALLS.vcf".into());
    };
    let in_file = |path: &Path, error| format!("{}: {error}", path.display());
    let reference = read_reference(fasta).map_err(|error| in_file(fasta, error))?;
    let (mut normalizer, reported) =
        read_table(vcf, &reference).map_err(|error| in_file(vcf, error))?;

    let mut out = BufWriter::new(io::stdout().lock());
    write!(out, "{}", normalizer.header_text()?)?;
    for record in normalizer.take_records()? {
        writeln!(out, "{record}")?;
    }
    out.flush()?;
    Ok(reported)
}

fn read_reference(path: &Path) -> Result<Reference> {
    let mut reference = Reference::new()?;
    let mut contig: Option<(String, Vec<u8>)> = None;
    for line in BufReader::new(File::open(path)?).lines() {
        let line = line?;
        if let Some(title) = line.strip_prefix('>') {
            let name = title.split_whitespace().next();
            let next = (name.ok_or("a contig has no name")?.to_owned(), Vec::new());
            if let Some((name, letters)) = contig.replace(next) {
                reference.add_contig(&name, &letters)?;
            }
        } else if !line.trim().is_empty() {
            let (_, letters) = contig.as_mut().ok_or("it doesn't start with >")?;
            letters.extend(line.trim().bytes());
        }
    }
    let (name, letters) = contig.ok_or("it has no contigs")?;
    reference.add_contig(&name, &letters)?;
    Ok(reference)
}

fn read_table(path: &Path, reference: &Reference) -> Result<(Normalizer, usize)> {
    let mut input = BufReader::new(File::open(path)?);
    let mut header = String::new();
    while input.fill_buf()?.starts_with(b"#") {
        input.read_line(&mut header)?;
    }
    let mut normalizer = Normalizer::new(&header)?;

    let mut reported = 0;
    for (line_number, line) in (header.lines().count() + 1..).zip(input.lines()) {
        let line = line?;
        if line.is_empty() {
            continue;
        }
        match normalizer.add_row(&line, reference) {
            // In tables that were joined, the next rows would get the first table's birds' names.
            Err(stet::Error::Failed(RowProblem::OtherTable)) => {
                return Err(format!("line {line_number} starts a table with other columns").into());
            }
            Err(stet::Error::Failed(problem)) => {
                writeln!(io::stderr(), "{}:{line_number}: {problem}", path.display())?;
                reported += 1;
            }
            other => other?,
        }
    }
    Ok((normalizer, reported))
}
