// The year's tickets: a CSV file with a line for each member who means to walk.
import csv
import unicode
import ./csv_file { BadLine }
import ./history { Edition, History }
import ./holders { Holder, misses_its_holder }
import ./register { Record }

// Each of `asks` is a position in the house rules' posts, and the favorite is first.
pub data Ticket { name: Text, asks: List<Size> }

// Each ticket is under its holder's record, which may not be the one that was written on it.
pub type Tickets = Map<Record, Ticket>

data Row { record: Text? = none, asks: Text? = none }

Row is csv.Csv

// Fails at the first bad line.
pub fn parse(text: Str, history: History, edition: Edition) -> Tickets {
  // `Procession.of` says "not on the roll" just when a ticket's record isn't on it.
  claim if succeeds {
    every record, _ in result { not misses_its_holder(record, history, edition) }
  }

  holder_of = holders.by_record(history, edition)
  var posts = Map<Text, Size>(), tickets = Tickets()
  for at, post in history.rules.posts { posts[post.name] = at }

  {
    var reader = csv_file.open(text, csv.column_names<Row>())
    while csv_file.next_row(edit reader) {
      line = reader.line
      row = reader.decode<Row>(csv.RecordOptions { trim_cells: true })
      record = parse_record(row.record else "")
        else fail BadLine { line, reason: "the record must be a number, 1 or more" }
      holder = holder_of.get(record)
        else fail BadLine { line, reason: "record {record} isn't in the register" }
      if tickets.has(holder.record) { fail BadLine { line, reason: second_ticket(record, holder) } }

      asks = parse_asks(row.asks else "", posts, line)
      tickets[holder.record] = Ticket { name: holder.name, asks }
    }
  } catch csv.ParseError(e) {
    fail BadLine { line: e.line, reason: "{e.kind.message()}" }
  }

  tickets
}

fn second_ticket(record: Record, holder: Holder) -> Text {
  link: Text = match holder.link {
    :own => ""
    :merged => ", which was merged into record {holder.record},"
    :stand_in => ", which stands for record {holder.record},"
  }

  "record {record}{link} already has a ticket"
}

fn parse_record(cell: Str) -> Record? { Record.of(try cell.to_int()) }

fn parse_asks(cell: Str, posts: Map<Text, Size>, line: Int) -> List<Size> {
  if unicode.trim(cell).is_empty() { return [] }

  var asks = Set<Size>()
  for part in cell.split(';') {
    name = unicode.trim(part)
    post = posts.get(name) else fail BadLine { line, reason: "there is no post named \"{name}\"" }
    if not asks.add(post) { fail BadLine { line, reason: "{name} is asked for twice" } }
  }

  asks.keys()
}
