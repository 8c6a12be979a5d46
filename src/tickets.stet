// The year's tickets: a CSV file with a line for each member who means to walk.
import csv
import unicode
import ./facts
import ./history { Edition, History }
import ./register { BadEntry, Record }

// Each of `asks` is a position in the house rules' posts, and the favorite is first.
pub data Ticket { name: Text, asks: List<Size> }

// Each ticket is under the record that was kept as of the roll day.
pub type Tickets = Map<Record, Ticket>

data Row { record: Text? = none, asks: Text? = none }

Row is csv.Csv

// Fails at the first bad line.
pub fn parse(text: Str, history: History, edition: Edition) -> Tickets {
  // `Lineup.of` says "not on the roll" just when a ticket's record isn't on it.
  claim if succeeds {
    every record, _ in result { not misses_its_holder(record, history, edition) }
  }

  parse_rows(text, history, edition) catch csv.ParseError(e) {
    fail BadEntry { line: e.line, reason: "{e.kind.message()}" }
  }
}

fn parse_rows(text: Str, history: History, edition: Edition) -> Tickets {
  claim if succeeds {
    every record, _ in result { not misses_its_holder(record, history, edition) }
  }

  var reader = csv.named_reader(text, ','), tickets = Tickets()
  register.check_header(reader, csv.column_names<Row>())

  names = admitted_names(history)
  var posts = Map<Text, Size>()
  for at, post in history.rules.posts { posts[post.name] = at }

  while reader.next() {
    line = reader.line
    row = reader.decode<Row>(csv.RecordOptions { trim_cells: true })
    written = parse_record(row.record else "")
      else fail BadEntry { line, reason: "the record must be a number, 1 or more" }
    record = edition.book.current_record(written)
    name = names.get(record)
      else fail BadEntry { line, reason: "record {record} isn't in the register" }
    if tickets.has(record) {
      who = if record == written { "" } else { ", which was merged into record {record}," }
      fail BadEntry { line, reason: "record {written}{who} already has a ticket" }
    }

    tickets[record] = Ticket { name, asks: parse_asks(row.asks else "", posts, line) }
  }

  tickets
}

// This covers the whole register, since someone may take a ticket who joined after the roll day.
fn admitted_names(history: History) -> Map<Record, Text> {
  var names = Map<Record, Text>()
  for entry in history.entries {
    if entry.event is :admitted(name, _, _) { names[entry.record] = name }
  }

  names
}

fn parse_record(cell: Str) -> Record? { Record.of(try cell.to_int()) }

fn parse_asks(cell: Str, posts: Map<Text, Size>, line: Int) -> List<Size> {
  if unicode.trim(cell).is_empty() { return [] }

  var asks = Set<Size>()
  for part in cell.split(';') {
    name = unicode.trim(part)
    post = posts.get(name) else fail BadEntry { line, reason: "there is no post named \"{name}\"" }
    if not asks.add(post) { fail BadEntry { line, reason: "{name} is asked for twice" } }
  }

  asks.keys()
}

// Whether this record is off the roll and hadn't died, though another of the person's is on it.
spec fn misses_its_holder(record: Record, history: History, edition: Edition) -> Bool {
  every place in edition.roll.places { place.record != record }
    and facts.person(edition.book.entries, record)?.died is none
    and any place in edition.roll.places {
      facts.kept_as(history.entries, place.record) == facts.kept_as(history.entries, record)
    }
}
