// Both kinds of file are read through this module, so this tries each of them.
import ./helpers { history_of }
import ./register
import ./tickets

// What someone might type in a column of notes.
table Note      | typed: Str {
  blank         | ""
  word          | "paid"
  ditto         | "\""
  ditto_spaced  | "\"  "
  ditto_tabbed  | "\"\t\u{a0}"
  leading_comma | "\", paid\""
  several_lines | "\" by bank,\n\n, in May\""
  quotation     | "\"\"\"\nAnita\"\"\""
}

fn Note.is_ditto(self) -> Bool { self is :ditto | :ditto_spaced | :ditto_tabbed }

type Column = first | middle | last

// A file with three columns of notes, around the two halves of the header and of each row. The
// "#" in a row stands for its record.
fn with_notes(header: (Str, Str), row: (Str, Str), notes: [(Note, Column)], end: Str) -> Text {
  var text = "first,{header.0},middle,{header.1},last\n"
  for at, (note, column) in notes {
    cells = Column.all.map(each => if each == column { note.typed } else { "" })
    text.add("{cells[0]},{row.0.replace("#", "{at + 1}")},{cells[1]},{row.1},{cells[2]}\n")
  }

  text.replace("\n", end)
}

fn entries_read(notes: [(Note, Column)], end: Str) -> Int {
  header = ("date,event,record", "name,born,guardian,admitted,same_as")
  register.parse(
    with_notes(header, ("1980-03-01,admitted,#", "Ana,1960-01-01,,,"), notes, end)
  ).size
}

fn tickets_read(notes: [(Note, Column)], end: Str) -> Int {
  admissions = List.filled_by(notes.size, i => "1980-03-01,admitted,{i + 1},Ana,1960-01-01")
  history = history_of(admissions.map(line => line[..]))
  text = with_notes(("record", "asks"), ("#", "Banner"), notes, end)
  tickets.parse(text, history, history.edition(1996)).size
}

test "whatever is typed in the notes, every row is read, or the first ditto mark is refused" (
  notes: List<(Note, Column)>,
) {
  (is_register, end) = (each(true, false), each("\n", "\r\n"))
  first_ditto = notes.find_where(((note, _)) => note.is_ditto())
  rows = (if is_register { entries_read(notes, end) } else { tickets_read(notes, end) }) catch e {
    at = first_ditto else panic("a file with no ditto mark was refused: {e}")
    line = 2 + notes[..at].sum(((note, _)) => 1 + note.typed.count("\n"))
    is_closed = notes[at + 1..].any(((note, _)) => note.typed.has('"'))
    expect "{e}".contains(if is_closed { "line {line}: a ditto mark" } else { "isn't closed" })
    return
  }

  expect rows == notes.size and first_ditto is none
}
