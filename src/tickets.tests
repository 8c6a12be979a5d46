import ./helpers { history_of, verdict }

// Record 2 is merged by the roll day of 1996, and records 3 and 4 after it.
const register_lines: List<Str> = [
  "1980-03-01,admitted,1,Ana,1960-01-01",
  "1981-03-01,admitted,2,Anita,1960-01-01",
  "1982-03-01,admitted,3,Anna,1960-01-01",
  "1996-01-31,duplicate,2,,,,,1",
  "1996-02-01,admitted,4,Annie,1960-01-01",
  "1996-02-01,duplicate,3,,,,,1",
  "1996-02-01,duplicate,4,,,,,1",
]

fn read(text: Str) -> Tickets {
  history = history_of(register_lines)
  parse(text, history, history.edition(1996))
}

fn rows(lines: Str) -> Tickets { read("record,asks\n{lines}") }

test "a ticket lists its posts, favorite first" {
  expect read("record,asks\n1,Lantern;Banner\n")[1] == Ticket { name: "Ana", asks: [2, 1] }
  expect read("record,asks\n 1 , Guiding cross ;\u{a0}Banner \n")[1].asks == [0, 1]
  expect read("record,asks\n1,{each("", "  ", "\u{a0}")}\n")[1].asks.is_empty()
}

test "other columns are ignored, and both of ours are needed" {
  expect read("paid,asks,record\r\nyes,Banner,1\r\n")[1].asks == [1]
  expect read("record,asks\n").is_empty()
  expect read("record\n") fails BadLine { line: 1, reason: "the header has no column named asks" }
  expect read("") fails BadLine { line: 1, .. }
}

test "a record that was merged after the roll day keeps its ticket, if it's on the roll" {
  tickets = read("record,asks\n{each(1, 2, 4)},\n3,\n")
  expect tickets.map((record, ticket) => (record, ticket.name)) == [(1, "Ana"), (3, "Anna")]
}

test "a ticket needs a record from the register" {
  expect verdict(() => rows("1,\n5,\n")) == "line 3: record 5 isn't in the register"
  expect verdict(() => rows("1,\n{each("0", "-1", "Ana", "")},Banner\n"))
    == "line 3: the record must be a number, 1 or more"
}

test "a member has one ticket" {
  expect verdict(() => rows("3,\n1,\n3,Banner\n")) == "line 4: record 3 already has a ticket"
  expect verdict(() => rows("4,\n1,\n")) == "line 3: record 1 already has a ticket"
  expect verdict(() => rows("1,\n4,\n"))
    == "line 3: record 4, which stands for record 1, already has a ticket"
  expect verdict(() => rows("2,\n1,\n")) == "line 3: record 1 already has a ticket"
  expect verdict(() => rows("1,\n2,\n"))
    == "line 3: record 2, which was merged into record 1, already has a ticket"
}

test "a ticket asks for known posts, once each" {
  expect verdict(() => rows("4,Banner;banner\n")) == `line 2: there is no post named "banner"`
  expect verdict(() => rows("1,Banner;\n")) == `line 2: there is no post named ""`
  expect verdict(() => rows("1,Banner;Lantern; Banner\n")) == "line 2: Banner is asked for twice"
}

test "the first bad line is given, whatever is wrong with a later one" {
  expect verdict(() => rows("1,\n3\n5,\n"))
    == "line 3: a row has a different number of cells than the header"
  expect verdict(() => rows("\n1,Drum\n{each("5,", "1,", "3", "\"3,")}\n")).starts_with("line 3: ")
}
