//! Reads a VCF file's header and rows, and notices if it was cut short inside a line.
//! It doesn't use the library, so your own job can copy it as it is.
use std::{
    fs::File,
    io::{self, BufRead, BufReader},
    path::Path,
    str,
};

const HEADER_CUT_SHORT: &str =
    "the header has no last line feed, so the table may have been cut short";

/// The report for `Row::CutShort`.
pub const ROW_CUT_SHORT: &str = "the row has no line feed, so the table may have been cut short";

pub enum Row<'a> {
    /// A row that isn't empty, without its line ending.
    Whole(&'a str),
    /// The file's last line, which has no line feed. What's left of a row can be a good row with
    /// another call, so the library couldn't tell.
    CutShort,
}

/// A VCF file whose header has been read.
pub struct Table<'a> {
    pub path: &'a Path,
    pub header: String,
    file: BufReader<File>,
    /// The latest row. It's read as bytes, since a cut can be inside a character.
    line: Vec<u8>,
    line_number: usize,
    is_cut_short: bool,
}

impl Table<'_> {
    pub fn open(path: &Path) -> io::Result<Table<'_>> {
        let mut file = BufReader::new(File::open(path)?);
        let header = read_header(&mut file)?;
        Ok(Table {
            path,
            line_number: header.lines().count(),
            header,
            file,
            line: Vec::new(),
            is_cut_short: false,
        })
    }

    /// Returns the next row with its line number, which counts from 1. Empty lines are passed over.
    pub fn next_row(&mut self) -> io::Result<Option<(usize, Row<'_>)>> {
        while self.read_line()? {
            if self.is_cut_short {
                return Ok(Some((self.line_number, Row::CutShort)));
            }
            if !self.line.is_empty() {
                return Ok(Some((self.line_number, Row::Whole(text_of(&self.line)?))));
            }
        }
        Ok(None)
    }

    /// Reads the next line, and takes off its line ending. Returns false if there's none.
    fn read_line(&mut self) -> io::Result<bool> {
        // A file that's still being written would go on with the rest of the row that was cut.
        self.line.clear();
        if self.is_cut_short || self.file.read_until(b'\n', &mut self.line)? == 0 {
            return Ok(false);
        }

        self.line_number += 1;
        self.is_cut_short = self.line.pop() != Some(b'\n');
        if self.line.ends_with(b"\r") {
            self.line.pop();
        }
        Ok(true)
    }
}

/// Reads as far as the first line that doesn't start with #.
fn read_header(file: &mut impl BufRead) -> io::Result<String> {
    let mut bytes = Vec::new();
    while file.fill_buf()?.starts_with(b"#") {
        file.read_until(b'\n', &mut bytes)?;
        if !bytes.ends_with(b"\n") {
            return Err(io::Error::other(HEADER_CUT_SHORT));
        }
    }
    Ok(text_of(&bytes)?.to_owned())
}

fn text_of(bytes: &[u8]) -> io::Result<&str> {
    str::from_utf8(bytes).map_err(|_| io::Error::other("stream did not contain valid UTF-8"))
}
