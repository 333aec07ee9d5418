// Splits a CSV file into rows, as far as it's clear where each one ends.
import csv
import unicode
import ./mistakes { Mistakes }

pub type Rows { file: Str, reader: csv.Reader, ditto_line: Size? }

pub fn Rows.of(file: Str, text: Str) -> Rows {
  // csv.named_reader can't go on after a row that has the wrong number of cells.
  Rows { file, reader: csv.reader(text, ','), ditto_line: find_ditto(text) }
}

pub fn Rows.cells(self) -> [Text] { @reader.row }

// Returns the line that the current row starts on.
pub fn Rows.line(self) -> Size { @reader.line }

pub fn Rows.mistake_at(self, line: Size, why: Str) -> Mistakes {
  Mistakes { messages: ["{@file}:{line}: {why}"] }
}

// Moves to the next row that isn't blank, or returns false if there is none. Fails if it can't tell
// where a row ends.
pub fn Rows.next_filled(edit self) -> Bool {
  loop {
    has_row = @reader.next() catch e {
      // What the reader trips on after a ditto mark is the mark's doing.
      @check_above_ditto(e.line)
      fail @mistake_at(e.line, e.kind.message().text())
    }

    if not has_row { return false }
    @check_above_ditto(@line())
    if not @cells().all(cell => cell.is_blank()) { return true }
  }
}

// Fails if the reader has got as far as a row with a ditto mark.
fn Rows.check_above_ditto(self, line: Size) {
  if @ditto_line is some(ditto) and ditto <= line {
    fail @mistake_at(ditto, "a quote isn't closed on its line, and may be a ditto mark")
  }
}

// A ditto mark opens a quoted cell, which swallows the rows up to the next quote. Such a cell runs
// over several lines and, apart from spaces, begins with a comma or a line break. Returns the first
// line of the first row that has one. csv.Reader can't tell, since the cell may not end properly.
fn find_ditto(file_text: Str) -> Size? {
  text = file_text.trim_prefix("\u{feff}")
  var row_start = 0, cell_start = 0, is_quoted = false
  for at, byte in text.bytes {
    match byte {
      '"' if text[cell_start] != '"' => return none  // The reader stops here.
      '"' => is_quoted = not is_quoted
      ',' if not is_quoted => cell_start = at + 1
      '\n' if not is_quoted => {
        row_start = at + 1
        cell_start = at + 1
      }
      '\n' => {
        so_far = unicode.trim(text[cell_start + 1..at])
        if so_far.is_empty() or so_far.starts_with(",") { return text[..row_start].count("\n") + 1 }
      }
      else => {}
    }
  }

  none
}
