import ./helpers { book_of, usual_rules }

fn told(lines: [Str], rules: HouseRules = usual_rules()) -> List<Text> {
  first: List<Str> = ["1980-01-01,admitted,1,Ana,1960-01-01"]
  sentences(book_of(first + lines, rules).members[1], rules)
}

test "each absence is told with its rule and its result" {
  expect told([
    "1981-01-01,lapsed,1",
    "1982-01-01,readmitted,1",
    "1983-01-01,resigned,1",
    "1983-01-11,readmitted,1",
    "1984-01-01,resigned,1",
    "1990-01-01,readmitted,1",
  ])
    == [
      "You were admitted on 1980-01-01.",
      "You lapsed on 1981-01-01, and came back on 1982-01-01.",
      "That is within 24 months, so you keep your date.",
      "You resigned on 1983-01-01, and came back on 1983-01-11.",
      "That is over 0 months, so your date moves on by the 10 days away, to 1980-01-11.",
      "You resigned on 1984-01-01, and came back on 1990-01-01.",
      "That is over 36 months, so you start again from 1990-01-01.",
    ]
}

test "a correction gives both dates" {
  expect told(["1990-01-01,corrected,1,,,,1979-05-05"])
    == ["Your admission was recorded as 1980-01-01, and has been corrected to 1979-05-05."]
}

test "a merge says whose time counts" {
  lines: List<Str> = [
    "1989-01-01,lapsed,1",
    "1990-01-01,admitted,2,Ana,1960-01-01",
    "1991-01-01,duplicate,2,,,,,1",
  ]
  expect told(lines)[..2] == [
    "On 1991-01-01, record 2 was merged into record 1. Time under either counts.",
    "You were admitted on 1980-01-01.",
  ]
  expect told(lines, HouseRules { ..usual_rules(), duplicates: :one_record }) == [
    "On 1991-01-01, record 2 was merged into record 1. Only the time under record 2 counts.",
    "You were admitted on 1990-01-01.",
  ]
}

test "a correction is told even if a merge counts from the other record's admission" {
  rules = HouseRules { ..usual_rules(), duplicates: each(rules.DuplicateRule.all) }
  lines: List<Str> = [
    "1990-01-01,admitted,2,Ana,1960-01-01",
    "1992-01-01,corrected,1,,,,1990-05-01",
    "1993-01-01,duplicate,2,,,,,1",
  ]
  expect told(lines, rules)[1..] == [
    "Under record 1, your admission was recorded as 1980-01-01, and has been corrected to 1990-05-01.",
    "You were admitted on 1990-01-01.",
  ]
}

test "a correction to time that doesn't count is told as that" {
  lines: List<Str> = [
    "1982-01-01,resigned,1",
    "1990-01-01,admitted,2,Ana,1960-01-01",
    "1991-01-01,duplicate,2,,,,,1",
    "1992-01-01,corrected,1,,,,1979-12-31",
  ]
  expect told(lines, HouseRules { ..usual_rules(), duplicates: :one_record })[1..] == [
    "An earlier admission has been corrected to 1979-12-31, but that time doesn't count.",
    "You were admitted on 1990-01-01.",
  ]
}
