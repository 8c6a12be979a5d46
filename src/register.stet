// The secretary's register: a CSV file with a line for each thing that happened, in date order.
import csv
import time { Date }
import unicode
import ./csv_file { BadLine }

// A record's number is given once, on admission. Unlike a number on the roll, it never changes.
pub type Record = Int where it >= 1, "must be 1 or more"

pub type Leaving = lapsed | resigned

pub type Event =
  | admitted(name: Text, born: Date, guardian: Record?)
  | left(Leaving)
  | readmitted
  | died
  | guardian_named(Record)
  | corrected(admitted: Date)
  | duplicate_of(Record)

pub data Entry { line: Int, date: Date, record: Record, event: Event }

pub fn Entry.refusal(self, problem: Str) -> BadLine {
  BadLine { line: @line, reason: "record {@record} {problem}" }
}

// Each kind of line, and the columns that it may fill besides its date and its record.
table Kind   | columns: [Str] {
  admitted   | ["name", "born", "guardian"]
  lapsed     | []
  resigned   | []
  readmitted | []
  died       | []
  guardian   | ["guardian"]
  corrected  | ["admitted"]
  duplicate  | ["same_as"]
}

data Row {
  date: Date,
  event: Kind,
  record: Record,
  name: Text? = none,
  born: Date? = none,
  guardian: Record? = none,
  admitted: Date? = none,
  same_as: Record? = none,
}

Row is csv.Csv

const detail_columns: [Str] = ["name", "born", "guardian", "admitted", "same_as"]

pub fn parse(text: Str) -> List<Entry> {
  claim if succeeds {
    every i in 1..result.size { result[i - 1].date <= result[i].date }
  }

  var reader = csv_file.open(text, csv.column_names<Row>()), entries = List<Entry>()
  while csv_file.next_row(edit reader) {
    line = reader.line
    row = reader.decode<Row>(csv.RecordOptions { trim_cells: true })
    for column in detail_columns {
      if reader.get(column) is some(cell)
          and not cell.is_blank()
          and not row.event.columns.has(column) {
        fail BadLine { line, reason: "the event {row.event.name} takes nothing in {column}" }
      }
    }

    // Stet's dates have a year 0, but Python's don't.
    if [some(row.date), row.born, row.admitted].any(date => date?.year == 0) {
      fail BadLine { line, reason: "there is no year 0" }
    }

    if entries.last() is some(previous) and row.date < previous.date {
      fail BadLine { line, reason: "{row.date} is earlier than the line before it" }
    }

    entries.push(Entry { line, date: row.date, record: row.record, event: event_of(row, line) })
  }

  entries
}

fn event_of(row: Row, line: Int) -> Event {
  match row.event {
    :admitted => :admitted(
      name: checked_name(row.name else fail missing("name", line), line),
      born: row.born else fail missing("born", line),
      guardian: row.guardian,
    )
    :lapsed => :left(:lapsed)
    :resigned => :left(:resigned)
    :readmitted => :readmitted
    :died => :died
    :guardian => :guardian_named(row.guardian else fail missing("guardian", line))
    :corrected => :corrected(row.admitted else fail missing("admitted", line))
    :duplicate => :duplicate_of(row.same_as else fail missing("same_as", line))
  }
}

fn missing(column: Str, line: Int) -> BadLine {
  BadLine { line, reason: "this event needs a value in {column}" }
}

// Names are printed in other members' explanations, where a line break could forge a line.
fn checked_name(name: Str, line: Int) -> Text {
  if unicode.trim(name).is_empty() { fail missing("name", line) }
  if name.chars.any(char => char.is_unsafe_to_print()) {
    fail BadLine { line, reason: "the name has a line break or a control character" }
  }

  name
}

pub fn write(entries: [Entry]) -> Text {
  var writer = csv.Writer.for_programs(',', line_ending: :lf)
  writer.write_header<Row>()
  for entry in entries {
    writer.write_record(row_of(entry)) catch _ { panic("a row has a cell for each column") }
  }

  writer.take_text()
}

fn row_of(entry: Entry) -> Row {
  row = Row { date: entry.date, event: :admitted, record: entry.record }
  match entry.event {
    :admitted(name, born, guardian) => Row { ..row, name, born, guardian }
    :left(:lapsed) => Row { ..row, event: :lapsed }
    :left(:resigned) => Row { ..row, event: :resigned }
    :readmitted => Row { ..row, event: :readmitted }
    :died => Row { ..row, event: :died }
    :guardian_named(guardian) => Row { ..row, event: :guardian, guardian }
    :corrected(admitted) => Row { ..row, event: :corrected, admitted }
    :duplicate_of(same_as) => Row { ..row, event: :duplicate, same_as }
  }
}
