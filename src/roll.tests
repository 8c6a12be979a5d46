import ./helpers { book_of, usual_rules }

const founders: List<Str> = [
  "1980-03-01,admitted,30,Ana,1960-01-01",
  "1980-03-01,admitted,20,Blas,1960-01-01",
  "1982-03-01,admitted,10,Carmen,1960-01-01",
  "1990-03-01,admitted,40,Diego,1960-01-01",
]

fn records_after(lines: [Str]) -> List<Record> {
  Roll.of(book_of(founders + lines), usual_rules()).places.map(place => place.record)
}

test "an empty register has an empty roll" {
  expect Roll.of(book_of([]), usual_rules()).places.is_empty()
}

test "members admitted on one day keep the register's order" {
  expect records_after([]) == [30, 20, 10, 40]
}

test "the roll closes up when members leave" {
  roll = Roll.of(book_of(founders + ["1991-01-01,died,30", "1991-01-01,lapsed,10"]), usual_rules())
  expect roll.places.map(place => (place.number, place.record)) == [(1, 20), (2, 40)]
}

test "a returning member keeps their place, slips back or starts again" {
  expect records_after(["1991-01-01,lapsed,30", "1992-01-01,readmitted,30"]) == [30, 20, 10, 40]
  expect records_after(["1991-01-01,lapsed,30", "1995-01-01,readmitted,30"]) == [20, 10, 30, 40]
  expect records_after(["1991-01-01,resigned,30", "1995-01-01,readmitted,30"]) == [20, 10, 40, 30]
}

test "a corrected date moves a member either way" {
  expect records_after(["1991-01-01,corrected,40,,,,1979-01-01"]) == [40, 30, 20, 10]
  expect records_after(["1991-01-01,corrected,30,,,,1983-01-01"]) == [20, 10, 30, 40]
}
