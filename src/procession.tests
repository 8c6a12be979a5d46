import ./helpers { history_of, usual_rules }

// Records 1 to 6 are adults, and 7 and 8 are the children of 1. Each has that number on the roll.
fn procession_for(
  ticket_lines: Str,
  later: [Str] = [],
  rules: HouseRules = usual_rules(),
  limit: Places? = none,
) -> Procession {
  adults = List.filled_by(6, i => "1980-01-01,admitted,{i + 1},Adult,1960-01-01")
  children = List.filled_by(2, i => "1995-01-01,admitted,{i + 7},Child,1990-01-01,1")
  members = adults + children
  history = history_of(members.map(line => line[..]) + later, rules)
  edition = history.edition(2000)
  text = "record,asks\n{ticket_lines.replace(" ", "\n")}"
  Procession.of(edition, tickets.parse(text, history, edition), rules, limit)
}

// The records in each section.
fn Procession.sections(self) -> List<List<Record>> {
  placed = @walkers.filter_map(each => (try (try each).spot, (try each).place.record))
  List.filled_by(placed.map(each => each.0.section).max() else 0, i => {
    placed.filter(each => each.0.section == i + 1).map(each => each.1)
  })
}

fn Procession.obstacles(self) -> List<(Record, Obstacle)> {
  @left_out.map(each => (each.record, each.why))
}

test "only ticket holders walk, and the sections close up" {
  expect procession_for("6, 2, 5, 3,").sections() == [[2, 3, 5, 6]]
  expect procession_for("").sections().is_empty()
}

test "a family is only those of it who walk" {
  expect procession_for("1, 2, 3, 4, 8,").sections() == [[1, 2, 3, 8], [4]]
}

test "a family walks at the most junior number among those who walk" {
  var rules = usual_rules()
  rules.children.family_walks_at = :most_junior
  expect procession_for("1, 2, 7,", rules: rules).walkers[0]?.spot?.walks_at == 7
  expect procession_for("1, 2,", rules: rules).walkers[0]?.spot?.walks_at == 1
}

test "a guardian's ticket may be under a record that was merged" {
  expect procession_for("6, 7,", ["1997-01-01,duplicate,6,,,,,1"]).sections() == [[1, 7]]
}

test "someone who holds a post takes no place in a section" {
  procession = procession_for("2,Banner 3, 4,Banner 5,Banner 6,")
  expect procession.sections() == [[3, 5, 6]]
  expect procession.walkers[3]?.choice.post == 1
}

test "only a child who walks keeps their guardian from a post" {
  expect procession_for("1,Banner").walkers[0]?.choice.post == 1
  expect procession_for("1,Banner 7,", ["1999-01-01,lapsed,7"]).walkers[0]?.choice.post == 1
  expect procession_for("1,Banner 7,").sections() == [[1, 7]]
}

test "those who don't walk go by record, with the first reason that fits" {
  later = [
    "1996-01-01,admitted,9,Child,1990-01-01",
    "1996-01-01,admitted,10,Child,1990-01-01,7",
    "1996-01-01,admitted,11,Child,1990-01-01,2",
    "1999-01-01,died,2",
    "1999-01-01,lapsed,8",
    "2000-02-01,admitted,12,Adult,1960-01-01",
  ]
  procession = procession_for("12, 11, 10, 9, 8, 7, 3, 2,", later)
  expect procession.sections() == [[3]]
  expect procession.obstacles() == [
    (2, :off_roll),
    (7, :guardian_has_no_ticket),
    (8, :off_roll),
    (9, :unplaced(:no_guardian)),
    (10, :unplaced(:guardian_is_child)),
    (11, :unplaced(:guardian_off_roll)),
    (12, :off_roll),
  ]
}

test "those past the limit are told the last number that was let in" {
  procession = procession_for("6, 5, 3, 2,", limit: 2)
  expect procession.sections() == [[2, 3]]
  expect procession.obstacles() == [(5, :full(3)), (6, :full(3))]
  expect procession_for("", limit: 1) == procession_for("")
}

test "someone who wouldn't walk anyway keeps their reason under a limit" {
  // The death makes record 3 no. 2.
  expect procession_for("2, 3, 4, 7,", ["1999-01-01,died,2"], limit: 1).obstacles()
    == [(2, :off_roll), (4, :full(2)), (7, :guardian_has_no_ticket)]
}

test "a child whose guardian is past the limit is told that it's full too" {
  expect procession_for("2, 3, 7,", ["1999-01-01,guardian,7,,,3"], limit: 1).obstacles()
    == [(3, :full(2)), (7, :full(2))]
}

test "a family walks at the most junior number that was let in" {
  var rules = usual_rules()
  rules.children.family_walks_at = :most_junior
  expect procession_for("1, 2, 7, 8,", rules: rules, limit: 3).walkers[0]?.spot?.walks_at == 7
}

test "a child is never let in ahead of a junior guardian" {
  later = [
    "1996-01-01,admitted,9,Adult,1960-01-01",
    "1996-01-01,admitted,10,Adult,1960-01-01",
    "1997-01-01,guardian,7,,,10",
  ]
  expect procession_for("2, 7, 9, 10,", later, limit: 1).obstacles()
    == [(7, :full(2)), (9, :full(2)), (10, :full(2))]
  expect procession_for("2, 7, 9, 10,", later, limit: 2).obstacles()
    == [(7, :no_place_after_guardian), (10, :full(9))]
  expect procession_for("2, 7, 9, 10,", later, limit: 3).obstacles()
    == [(7, :no_place_after_guardian)]
  expect procession_for("2, 7, 9, 10,", later, limit: 4).sections() == [[2, 7, 9, 10]]
}
