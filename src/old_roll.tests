// These tests run the real Python.
import ./helpers { day, register_text }

const founders: List<Str> = [
  "1980-03-01,admitted,1,Ana,1960-01-01",
  "1981-03-01,admitted,2,Blas,1960-01-01",
  "1982-03-01,admitted,3,Carmen,1980-01-01,1",
]

fn listings_after(lines: [Str]) -> List<Listing> {
  var old_roll = OldRoll.open(2)
  old_roll.record(register.parse(register_text(founders)))
  _ = old_roll.renumber()
  old_roll.record(register.parse(register_text(founders + lines))[founders.size..])
  old_roll.renumber()
}

fn records_after(lines: [Str]) -> List<Record> { listings_after(lines).map(each => each.record) }

test "members are numbered as they were admitted, and a child is parted from their guardian" {
  expect listings_after([]) == [
    Listing { number: 1, record: 1, since: day("1980-03-01"), line: 2, section: 1 },
    Listing { number: 2, record: 2, since: day("1981-03-01"), line: 3, section: 1 },
    Listing { number: 3, record: 3, since: day("1982-03-01"), line: 4, section: 2 },
  ]
}

test "renumbering closes up the gaps" {
  listings = listings_after(["1990-01-01,died,1", "1990-01-01,resigned,2", "1990-01-02,died,2"])
  expect listings.map(each => (each.number, each.record, each.section)) == [(1, 3, 1)]
}

test "a returning member goes to the foot of the list" {
  expect listings_after(["1990-01-01,lapsed,1", "1990-01-02,readmitted,1"])[2]
    == Listing { number: 3, record: 1, since: day("1990-01-02"), line: 6, section: 2 }
}

test "a correction moves nobody" {
  expect records_after(["1990-01-01,corrected,2,,,,1970-01-01"]) == [1, 2, 3]
}

test "a duplicate is struck out, unless it's the person's only place" {
  expect records_after(["1990-01-01,duplicate,1,,,,,3"]) == [2, 3]
  expect records_after(["1989-01-01,lapsed,1", "1990-01-01,duplicate,3,,,,,1"]) == [2, 1]
  expect records_after(["1989-01-01,died,3", "1990-01-01,duplicate,3,,,,,1"]) == [2]
}

test "Python's errors are failures" {
  expect listings_after(["1990-01-01,readmitted,1"]) fails glue.LibraryError { .. }
}
