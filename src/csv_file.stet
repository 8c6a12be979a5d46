// Reads the rows of a CSV file that was typed by hand, as the register and the tickets may be.
import csv
import unicode

// A line that is malformed, or that contradicts the lines before it.
pub data BadLine { line: Int, reason: Text }

BadLine is Shown {
  fn text(self) -> Text { "line {@line}: {@reason}" }
}

// Reads the header, which has to have these columns.
pub fn open(text: Str, columns: [Text]) -> csv.Reader {
  reader = csv.named_reader(text, ',')
  check_for_ditto(reader.names, reader.line)
  check_columns(reader.names, columns)
  reader
}

// A ditto mark can make its row malformed too, so the cells that were read are checked even then.
pub fn next_row(edit reader: csv.Reader) -> Bool {
  has_row = reader.next() catch e {
    check_for_ditto(reader.row, reader.line)
    fail e
  }

  if has_row { check_for_ditto(reader.row, reader.line) }
  has_row
}

fn check_columns(header: [Text], columns: [Text]) {
  for column in columns {
    if not header.has(column) {
      fail BadLine { line: 1, reason: "the header has no column named {column}" }
    }
  }
}

const line_breaks = ascii_set("\r\n")

// In CSV, a lone " opens a cell that runs to the next one. That cell begins with what ended the
// ditto mark's own, which is a comma or a line break.
fn check_for_ditto(cells: [Text], line: Int) {
  for cell in cells {
    end = cell.find_in(line_breaks) else continue
    first_line = unicode.trim(cell[..end])
    if first_line.is_empty() or first_line.starts_with(",") {
      fail BadLine { line, reason: "a ditto mark would swallow the next lines, so write it out" }
    }
  }
}
