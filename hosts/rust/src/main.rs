//! A small analysis job: reads a FASTA reference and a VCF table, and prints the table in its
//! standard form. Given several tables, it combines them into one. Exits with 1 if a row was
//! reported and left out, or with 2 if the job failed.
mod table;

use std::{
    env,
    error::Error,
    fmt::Display,
    fs::File,
    io::{self, BufRead, BufReader, BufWriter, Write},
    path::{Path, PathBuf},
    process::ExitCode,
};
use stet_finch::{stet, CombinedRowProblem, Combiner, Normalizer, Reference, RowProblem};
use table::{Row, Table, ROW_CUT_SHORT};

type Result<T> = std::result::Result<T, Box<dyn Error>>;

fn main() -> ExitCode {
    match run() {
        Ok(0) => ExitCode::SUCCESS,
        Ok(_) => ExitCode::from(1),
        Err(error) => {
            // If even this can't be written, the exit code still says that the job failed.
            let _ = writeln!(io::stderr(), "finch-norm: {error}");
            ExitCode::from(2)
        }
    }
}

/// Returns how many rows were reported.
fn run() -> Result<usize> {
    let args: Vec<PathBuf> = env::args_os().skip(1).map(PathBuf::from).collect();
    let [fasta, _, ..] = &args[..] else {
        return Err("usage: finch-norm REFERENCE.fa CALLS.vcf [MORE.vcf ...]".into());
    };
    let reference = read_reference(fasta).map_err(|error| in_file(fasta, error))?;
    let mut tables = Vec::new();
    for path in &args[1..] {
        tables.push(Table::open(path).map_err(|error| in_file(path, error))?);
    }

    match &mut tables[..] {
        [table] => rewrite(table, &reference),
        several => combine(several, &reference),
    }
}

fn rewrite(table: &mut Table, reference: &Reference) -> Result<usize> {
    let mut normalizer =
        Normalizer::new(&table.header).map_err(|error| in_file(table.path, error))?;
    let reported = add_rows(table, RowProblem::OtherTable, |row| {
        normalizer.add_row(row, reference)
    })
    .map_err(|error| in_file(table.path, error))?;
    print_table(&normalizer.header_text()?, normalizer.take_records()?)?;
    Ok(reported)
}

fn combine(tables: &mut [Table], reference: &Reference) -> Result<usize> {
    let headers: Vec<String> = tables.iter().map(|table| table.header.clone()).collect();
    let mut combiner = match Combiner::new(&headers) {
        Err(stet::Error::Failed(problem)) => {
            return Err(in_file(tables[problem.table_index].path, problem.cause).into());
        }
        other => other?,
    };

    let mut reported = 0;
    for (index, table) in tables.iter_mut().enumerate() {
        let other_table = CombinedRowProblem::BadRow {
            problem: RowProblem::OtherTable,
        };
        reported += add_rows(table, other_table, |row| {
            combiner.add_row(index, row, reference)
        })
        .map_err(|error| in_file(table.path, error))?;
    }
    print_table(&combiner.header_text()?, combiner.take_lines()?)?;
    Ok(reported)
}

fn in_file(path: &Path, error: impl Display) -> String {
    format!("{}: {error}", path.display())
}

fn print_table(header: &str, lines: Vec<String>) -> io::Result<()> {
    let mut out = BufWriter::new(io::stdout().lock());
    write!(out, "{header}")?;
    for line in lines {
        writeln!(out, "{line}")?;
    }
    out.flush()
}

fn read_reference(path: &Path) -> Result<Reference> {
    let mut reference = Reference::new()?;
    let mut contig: Option<(String, Vec<u8>)> = None;
    for line in BufReader::new(File::open(path)?).lines() {
        let line = line?;
        if let Some(title) = line.strip_prefix('>') {
            let name = title.split_whitespace().next();
            let next = (name.ok_or("a contig has no name")?.to_owned(), Vec::new());
            if let Some((name, letters)) = contig.replace(next) {
                reference.add_contig(&name, &letters)?;
            }
        } else if !line.trim().is_empty() {
            let (_, letters) = contig.as_mut().ok_or("it doesn't start with >")?;
            letters.extend(line.trim().bytes());
        }
    }
    let (name, letters) = contig.ok_or("it has no contigs")?;
    reference.add_contig(&name, &letters)?;
    Ok(reference)
}

/// Gives each row to `add`, and returns how many were reported.
fn add_rows<Problem: Error + PartialEq + 'static>(
    table: &mut Table,
    other_table: Problem,
    mut add: impl FnMut(&str) -> std::result::Result<(), stet::Error<Problem>>,
) -> Result<usize> {
    let path = table.path.display();
    let mut reported = 0;
    while let Some((line_number, row)) = table.next_row()? {
        let report = match row {
            Row::CutShort => ROW_CUT_SHORT.to_owned(),
            Row::Whole(text) => match add(text) {
                Ok(()) => continue,
                // In tables that were joined, the next rows would get the first one's birds' names.
                Err(stet::Error::Failed(problem)) if problem == other_table => {
                    let stop = format!("line {line_number} starts a table with other columns");
                    return Err(stop.into());
                }
                Err(stet::Error::Failed(problem)) => problem.to_string(),
                Err(error) => return Err(error.into()),
            },
        };
        writeln!(io::stderr(), "{path}:{line_number}: {report}")?;
        reported += 1;
    }
    Ok(reported)
}
