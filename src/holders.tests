import ./helpers { history_of }
import ./tickets

// Record 1 has lapsed. Records 2 and 3 are on the roll of 1996, and 3 has the lower number.
fn holders_of(ticket_lines: Str, later: [Str]) -> List<Record> {
  lines: List<Str> = [
    "1980-03-01,admitted,1,Ana,1960-01-01",
    "1981-03-01,admitted,3,Anna,1960-01-01",
    "1982-03-01,admitted,2,Anita,1960-01-01",
    "1985-03-01,lapsed,1",
  ]
  history = history_of(lines + later)
  tickets.parse("record,asks\n{ticket_lines}", history, history.edition(1996)).keys()
}

test "a record that is off the roll stands for the person's lowest number, whichever is kept" {
  (a, b, c, d) = each((1, 2, 2, 3), (2, 1, 3, 1), (3, 1, 1, 2), (3, 2, 1, 2))
  (first, second) = ("1996-02-01,duplicate,{a},,,,,{b}", "2005-01-01,duplicate,{c},,,,,{d}")
  expect holders_of("1,\n2,\n", [first[..], second[..]]) == [3, 2]
}

test "a record that was merged by the roll day goes by the one kept" {
  expect holders_of("1,\n", ["1990-01-01,duplicate,1,,,,,2", "1996-02-01,duplicate,2,,,,,3"]) == [2]
  expect holders_of("1,\n", [
    "1990-01-01,duplicate,1,,,,,2",
    "1991-01-01,lapsed,2",
    "1996-02-01,duplicate,3,,,,,2",
  ]) == [3]
}

test "a record that had died by the roll day stands for no other" {
  merge: Str = "1996-02-01,duplicate,2,,,,,1"
  expect holders_of("1,\n2,\n", ["1996-01-31,died,1", merge]) == [1, 2]
  expect holders_of("1,\n", ["1996-02-01,died,1", merge]) == [2]
}

test "someone who isn't on the roll at all keeps the record on their ticket" {
  expect holders_of("1,\n2,\n", ["1990-01-01,lapsed,2", "1996-02-01,duplicate,2,,,,,1"]) == [1, 2]
}
