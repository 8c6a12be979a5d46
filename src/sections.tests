import ./helpers { book_of, day, usual_rules }

// Records 1 to 6 are adults, admitted in that order.
fn standings_after(lines: [Str], rules: HouseRules = usual_rules()) -> List<Standing> {
  adults = List.filled_by(6, i => "1980-01-01,admitted,{i + 1},Adult,1960-01-01")
  book = book_of(adults.map(line => line[..]) + lines, rules)
  arrange(Roll.of(book, rules), book, rules, day("2000-01-31"))
}

// The records in each section.
fn sections(standings: [Standing]) -> List<List<Record>> {
  count = standings.filter_map(standing => standing.spot?.section).max() else 0
  List.filled_by(count, i => {
    standings
      .filter(standing => standing.spot?.section == i + 1)
      .map(standing => standing.place.record)
  })
}

fn child(record: Int, guardian: Str) -> Text {
  "1995-01-01,admitted,{record},Child,1990-01-01,{guardian}"
}

test "adults fill the sections in order of number" {
  expect sections(standings_after([])) == [[1, 2, 3, 4], [5, 6]]
}

test "a child takes a place in their guardian's section" {
  expect sections(standings_after([child(7, "1")])) == [[1, 2, 3, 7], [4, 5, 6]]
}

test "a family that doesn't fit starts the next section, and nobody junior fills the gap" {
  expect sections(standings_after([child(7, "4")])) == [[1, 2, 3], [4, 5, 6, 7]]
}

test "a family that is larger than a section has one to itself" {
  family = [child(7, "2"), child(8, "2"), child(9, "2"), child(10, "2")]
  expect sections(standings_after(family.map(line => line[..])))
    == [[1], [2, 7, 8, 9, 10], [3, 4, 5, 6]]
}

test "the house rules may send the guardian to the child" {
  var rules = usual_rules()
  rules.children.family_walks_at = :most_junior
  standings = standings_after([child(7, "1")], rules)
  expect sections(standings) == [[2, 3, 4, 5], [1, 6, 7]]
  expect standings[0].spot == Spot { walks_at: 7, section: 2 }
}

test "a child walks with a guardian who is junior to them" {
  expect sections(standings_after([
    child(7, "1"),
    "1996-01-01,admitted,8,Adult,1960-01-01",
    "1996-01-01,admitted,9,Adult,1960-01-01",
    "1997-01-01,guardian,7,,,9",
  ])) == [[1, 2, 3, 4], [5, 6, 8], [7, 9]]
}

test "a child follows a guardian whose record was a duplicate" {
  expect sections(standings_after([child(7, "6"), "1997-01-01,duplicate,6,,,,,1"]))
    == [[1, 2, 3, 7], [4, 5]]
}

test "a child who has come of age walks by their own number" {
  expect sections(standings_after(["1995-01-01,admitted,7,Youth,1986-01-31,1"]))
    == [[1, 2, 3, 4], [5, 6, 7]]
}

test "a child with no adult to walk with has a number but no section" {
  standings = standings_after([child(7, ""), child(8, "7"), child(9, "1"), "1999-01-01,died,1"])
  expect standings[5..].map(
    standing => (standing.place.number, standing.role, standing.spot is none)
  )
    == [
      (6, :unaccompanied(:no_guardian), true),
      (7, :unaccompanied(:guardian_is_child), true),
      (8, :unaccompanied(:guardian_off_roll), true),
    ]
}
