//! A small analysis job: reads a FASTA reference and a VCF table, and prints the table in its
//! standard form. Given several tables, it combines them into one. Exits with 1 if a row was
//! reported and left out, or with 2 if the job failed.
mod table;

use std::{
    env,
    error::Error,
    fmt::Display,
    fs::File,
    io::{self, BufRead, BufReader, BufWriter, Write},
    path::{Path, PathBuf},
    process::ExitCode,
};
use stet_finch::{
    stet::Error::Failed, CombinedRowProblem, Combiner, Normalizer, Reference, RowProblem,
};
use table::{Row, Table, ROW_CUT_SHORT};

type Result<T> = std::result::Result<T, Box<dyn Error>>;

fn main() -> ExitCode {
    match run() {
        Ok(0) => ExitCode::SUCCESS,
        Ok(_) => ExitCode::from(1),
        Err(error) => {
            // If even this can't be written, the exit code still says that the job failed.
            let _ = writeln!(io::stderr(), "finch-norm: {error}");
            ExitCode::from(2)
        }
    }
}

/// Returns how many rows were reported.
fn run() -> Result<usize> {
    let args: Vec<PathBuf> = env::args_os().skip(1).map(PathBuf::from).collect();
    let [fasta, _, ..] = &args[..] else {
        return Err("usage: finch-norm REFERENCE.fa CALLS.vcf [MORE.vcf ...]".into());
    };
    let reference = read_reference(fasta).map_err(|error| in_file(fasta, error))?;
    let mut tables = Vec::new();
    for path in &args[1..] {
        tables.push(Table::open(path).map_err(|error| in_file(path, error))?);
    }

    let mut job = Job::new(&tables)?;
    let mut reported = 0;
    for (table_index, table) in tables.iter_mut().enumerate() {
        reported += add_rows(table, |row| job.add_row(table_index, row, &reference))
            .map_err(|error| in_file(table.path, error))?;
    }
    job.print()?;
    Ok(reported)
}

/// One table is rewritten and several are combined, by the same steps.
enum Job {
    Rewrite(Normalizer),
    Combine(Combiner),
}

impl Job {
    fn new(tables: &[Table]) -> Result<Job> {
        if let [table] = tables {
            let normalizer =
                Normalizer::new(&table.header).map_err(|error| in_file(table.path, error))?;
            return Ok(Job::Rewrite(normalizer));
        }

        let headers: Vec<String> = tables.iter().map(|table| table.header.clone()).collect();
        match Combiner::new(&headers) {
            Err(Failed(problem)) => {
                Err(in_file(tables[problem.table_index].path, problem.cause).into())
            }
            other => Ok(Job::Combine(other?)),
        }
    }

    fn add_row(&mut self, table_index: usize, row: &str, reference: &Reference) -> Result<Outcome> {
        Ok(match self {
            Job::Rewrite(normalizer) => match normalizer.add_row(row, reference) {
                Ok(()) => Outcome::Added,
                Err(Failed(RowProblem::OtherTable)) => Outcome::OtherTable,
                Err(Failed(problem)) => Outcome::Refused(problem.to_string()),
                Err(error) => return Err(error.into()),
            },
            Job::Combine(combiner) => match combiner.add_row(table_index, row, reference) {
                Ok(()) => Outcome::Added,
                Err(Failed(CombinedRowProblem::BadRow {
                    problem: RowProblem::OtherTable,
                })) => Outcome::OtherTable,
                Err(Failed(problem)) => Outcome::Refused(problem.to_string()),
                Err(error) => return Err(error.into()),
            },
        })
    }

    fn print(&mut self) -> Result<()> {
        let (header, lines) = match self {
            Job::Rewrite(normalizer) => (normalizer.header_text()?, normalizer.take_records()?),
            Job::Combine(combiner) => (combiner.header_text()?, combiner.take_lines()?),
        };

        let mut out = BufWriter::new(io::stdout().lock());
        write!(out, "{header}")?;
        for line in lines {
            writeln!(out, "{line}")?;
        }
        Ok(out.flush()?)
    }
}

/// What became of a row.
enum Outcome {
    Added,
    /// The row was left out for this reason, and the job goes on.
    Refused(String),
    /// The job has to stop, since the next rows would get the first table's birds' names.
    OtherTable,
}

/// Gives each row to `add`, reports those that are left out, and returns how many they were.
fn add_rows(table: &mut Table, mut add: impl FnMut(&str) -> Result<Outcome>) -> Result<usize> {
    let path = table.path.display();
    let mut reported = 0;
    while let Some((line_number, row)) = table.next_row()? {
        let outcome = match row {
            Row::Whole(text) => add(text)?,
            Row::CutShort => Outcome::Refused(ROW_CUT_SHORT.to_owned()),
        };
        match outcome {
            Outcome::Added => {}
            Outcome::Refused(reason) => {
                // Standard error has no buffer, so a report is quicker to write in one piece.
                let report = format!("{path}:{line_number}: {reason}\n");
                io::stderr().write_all(report.as_bytes())?;
                reported += 1;
            }
            Outcome::OtherTable => {
                return Err(format!("line {line_number} starts a table with other columns").into());
            }
        }
    }
    Ok(reported)
}

fn in_file(path: &Path, error: impl Display) -> String {
    format!("{}: {error}", path.display())
}

fn read_reference(path: &Path) -> Result<Reference> {
    let mut reference = Reference::new()?;
    let mut contig: Option<(String, Vec<u8>)> = None;
    for line in BufReader::new(File::open(path)?).lines() {
        let line = line?;
        if let Some(title) = line.strip_prefix('>') {
            let name = title.split_whitespace().next();
            let next = (name.ok_or("a contig has no name")?.to_owned(), Vec::new());
            if let Some((name, letters)) = contig.replace(next) {
                reference.add_contig(&name, &letters)?;
            }
        } else if !line.trim().is_empty() {
            let (_, letters) = contig.as_mut().ok_or("it doesn't start with >")?;
            letters.extend(line.trim().bytes());
        }
    }
    let (name, letters) = contig.ok_or("it has no contigs")?;
    reference.add_contig(&name, &letters)?;
    Ok(reference)
}
