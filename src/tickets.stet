// The year's tickets: a CSV file with a line for each member who means to walk.
import csv
import unicode
import ./csv_file { BadLine }
import ./facts
import ./history { Edition, History }
import ./register { Record }

// Each of `asks` is a position in the house rules' posts, and the favorite is first.
pub data Ticket { name: Text, asks: List<Size> }

// Each ticket is under the record that it stands for on the roll day.
pub type Tickets = Map<Record, Ticket>

data Row { record: Text? = none, asks: Text? = none }

Row is csv.Csv

// Fails at the first bad line.
pub fn parse(text: Str, history: History, edition: Edition) -> Tickets {
  // `Procession.of` says "not on the roll" just when a ticket's record isn't on it.
  claim if succeeds {
    every record, _ in result { not misses_its_holder(record, history, edition) }
  }

  parse_rows(text, history, edition) catch csv.ParseError(e) {
    fail BadLine { line: e.line, reason: "{e.kind.message()}" }
  }
}

fn parse_rows(text: Str, history: History, edition: Edition) -> Tickets {
  claim if succeeds {
    every record, _ in result { not misses_its_holder(record, history, edition) }
  }

  var reader = csv_file.open(text, csv.column_names<Row>()), tickets = Tickets()

  names = admitted_names(history)
  stand_ins = stand_ins_for(names.keys(), history, edition)
  var posts = Map<Text, Size>()
  for at, post in history.rules.posts { posts[post.name] = at }

  while csv_file.next_row(edit reader) {
    line = reader.line
    row = reader.decode<Row>(csv.RecordOptions { trim_cells: true })
    written = parse_record(row.record else "")
      else fail BadLine { line, reason: "the record must be a number, 1 or more" }
    kept = edition.book.current_record(written)
    record = stand_ins.get(kept) else kept
    name = names.get(record)
      else fail BadLine { line, reason: "record {record} isn't in the register" }
    if tickets.has(record) {
      how = if record == kept { "was merged into" } else { "stands for" }
      who = if record == written { "" } else { ", which {how} record {record}," }
      fail BadLine { line, reason: "record {written}{who} already has a ticket" }
    }

    tickets[record] = Ticket { name, asks: parse_asks(row.asks else "", posts, line) }
  }

  tickets
}

// This covers the whole register, since someone may take a ticket who joined after the roll day.
fn admitted_names(history: History) -> Map<Record, Text> {
  var names = Map<Record, Text>()
  for entry in history.entries {
    if entry.event is :admitted(name, _, _) { names[entry.record] = name }
  }

  names
}

// For each of these records that is off the roll and hadn't died, the same person's record with the
// lowest number on it, if they have one. Merges after the roll day count too.
fn stand_ins_for(records: [Record], history: History, edition: Edition) -> Map<Record, Record> {
  claim every record in records {
    result.has(record) == misses_its_holder(record, history, edition)
  }

  claim every record, stand_in in result { is_most_senior(stand_in, record, history, edition) }

  places = edition.roll.places
  var most_senior = Map<Record, Size>()
  for at, place in reverse places {
    invariant every _, i in most_senior { at <= i < places.size }
    invariant every person, i in most_senior {
      facts.kept_as(history.entries, places[i].record) == person
    }

    invariant every i in at..places.size {
      most_senior.get(facts.kept_as(history.entries, places[i].record)) is some(first)
        and first <= i
    }

    most_senior[history.final_record(place.record)] = at
  }

  positions = edition.roll.positions()
  var stand_ins = Map<Record, Record>()
  for done, record in records {
    invariant every each in records[..done] {
      if misses_its_holder(each, history, edition) { stand_ins.has(each) }
    }

    invariant every each, stand_in in stand_ins {
      misses_its_holder(each, history, edition) and is_most_senior(stand_in, each, history, edition)
    }

    if not positions.has(record)
        and edition.book.members.get(record)?.died is none
        and most_senior.get(history.final_record(record)) is some(at) {
      stand_ins[record] = places[at].record
    }
  }

  stand_ins
}

fn parse_record(cell: Str) -> Record? { Record.of(try cell.to_int()) }

fn parse_asks(cell: Str, posts: Map<Text, Size>, line: Int) -> List<Size> {
  if unicode.trim(cell).is_empty() { return [] }

  var asks = Set<Size>()
  for part in cell.split(';') {
    name = unicode.trim(part)
    post = posts.get(name) else fail BadLine { line, reason: "there is no post named \"{name}\"" }
    if not asks.add(post) { fail BadLine { line, reason: "{name} is asked for twice" } }
  }

  asks.keys()
}

// Whether this record is off the roll and hadn't died, though another of the person's is on it.
spec fn misses_its_holder(record: Record, history: History, edition: Edition) -> Bool {
  every place in edition.roll.places { place.record != record }
    and facts.person(edition.book.entries, record)?.died is none
    and any place in edition.roll.places { is_same_person(place.record, record, history) }
}

// Whether this is the one with the lowest number, of the records that this person has on the roll.
spec fn is_most_senior(record: Record, person: Record, history: History, edition: Edition) -> Bool {
  places = edition.roll.places
  any i, place in places {
    place.record == record
      and is_same_person(record, person, history)
      and every j in 0..i { not is_same_person(places[j].record, person, history) }
  }
}

spec fn is_same_person(one: Record, other: Record, history: History) -> Bool {
  facts.kept_as(history.entries, one) == facts.kept_as(history.entries, other)
}
