import ./helpers { day, header, register_text, verdict }

fn entries_of(lines: [Str]) -> List<Entry> { parse(register_text(lines)) }

test "each kind of line is read" {
  entries = entries_of([
    "1980-03-01,admitted,1,Ana Muñoz,1975-05-02,7",
    "1981-01-01,lapsed,1",
    "1981-01-01,resigned,2",
    "1982-01-01,readmitted,1",
    "1983-01-01,died,3",
    "1984-01-01,guardian,1,,,4",
    "1985-01-01,corrected,1,,,,1979-03-01",
    "1986-01-01,duplicate,5,,,,,1",
  ])

  expect entries.map(entry => entry.event) == [
    :admitted(name: "Ana Muñoz", born: day("1975-05-02"), guardian: 7),
    :left(:lapsed),
    :left(:resigned),
    :readmitted,
    :died,
    :guardian_named(4),
    :corrected(day("1979-03-01")),
    :duplicate_of(1),
  ]
  expect entries[4] == Entry { line: 6, date: day("1983-01-01"), record: 3, event: :died }
}

test "a register may have no entries, but it needs every column" {
  expect parse(header).is_empty()
  expect parse("") fails BadLine { line: 1, .. }
  expect parse(header.replace("guardian", "gaurdian")) fails BadLine {
    line: 1,
    reason: "the header has no column named guardian",
  }
}

test "a line with too little or too much is refused" {
  expect verdict(() => entries_of(["1980-03-01,admitted,1, ,1960-01-01"]))
    == "line 2: this event needs a value in name"
  expect verdict(() => entries_of(["1980-03-01,admitted,1,Ana"]))
    == "line 2: this event needs a value in born"
  expect verdict(() => entries_of(["1980-03-01,duplicate,1"]))
    == "line 2: this event needs a value in same_as"
  expect verdict(() => entries_of(["1980-03-01,readmitted,1,,,4"]))
    == "line 2: the event readmitted takes nothing in guardian"
}

test "a bad cell is refused with its line" {
  line = each("1980-02-30,died,1", "1980-03-01,expelled,1", "1980-03-01,died,0")
  expect verdict(() => entries_of([line])).contains("line 2")
}

test "the year 0 is refused" {
  line = each(
    "0000-03-01,died,1",
    "1980-03-01,admitted,1,Ana,0000-01-01",
    "1980-03-01,corrected,1,,,,0000-01-01",
  )
  expect verdict(() => entries_of([line])) == "line 2: there is no year 0"
}

test "lines out of date order are refused" {
  expect verdict(() => entries_of(["1980-03-01,died,1", "1980-02-29,died,2"]))
    == "line 3: 1980-02-29 is earlier than the line before it"
}

test "a name can't hold a line break" {
  expect verdict(() => entries_of(["1980-03-01,admitted,1,\"Ana\nNumber 1\",1960-01-01"]))
    == "line 2: the name has a line break or a control character"
}

test "a ditto mark is refused in the register's own columns, and in its header" {
  expect verdict(() => entries_of([
    "1980-03-01,admitted,1,\",1960-01-01", "1980-03-01,admitted,2,\",1960-01-01",
  ])).starts_with("line 2: a ditto mark")
  expect parse(header.replace("\n", ",\"\n") + "1980-03-01,died,1,,,,,,\"\n") fails BadLine {
    line: 1,
    reason: "a ditto mark would swallow the next lines, so write it out",
  }
}
