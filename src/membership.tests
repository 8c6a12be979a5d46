import ./helpers { day, usual_rules }

fn start(date: Str, line: Int) -> Start { Start { date: day(date), line } }

fn away(why: Leaving, left: Str, back: Str) -> Absence {
  Absence { left: Departure { date: day(left), why }, back: start(back, 9) }
}

// The seniority of someone who was admitted on 1980-01-01, on line 2.
fn seniority_after(absences: [Absence], rules: HouseRules = usual_rules()) -> Start {
  Membership { admitted: start("1980-01-01", 2), absences }.seniority(rules)
}

test "unbroken membership counts from admission" {
  expect seniority_after([]) == start("1980-01-01", 2)
}

test "a lapse is free up to its last day of grace, and then all of it is deducted" {
  expect seniority_after([away(:lapsed, "1984-01-01", "1986-01-01")]) == start("1980-01-01", 2)
  expect seniority_after([away(:lapsed, "1984-01-01", "1986-01-02")]) == start("1982-01-02", 2)
}

test "a member who is away past the limit starts again" {
  expect seniority_after([away(:lapsed, "1984-01-01", "1994-01-01")]) == start("1990-01-01", 2)
  expect seniority_after([away(:lapsed, "1984-01-01", "1994-01-02")]) == start("1994-01-02", 9)
}

test "a resignation goes by its own rule" {
  expect seniority_after([away(:resigned, "1984-01-01", "1984-01-01")]) == start("1980-01-01", 2)
  expect seniority_after([away(:resigned, "1984-01-01", "1984-01-11")]) == start("1980-01-11", 2)
  expect seniority_after([away(:resigned, "1984-01-01", "1987-01-02")]) == start("1987-01-02", 9)
}

test "each absence is judged by itself, and builds on the one before" {
  expect seniority_after([
    away(:resigned, "1981-01-01", "1990-01-01"),
    away(:resigned, "1991-01-01", "1991-01-11"),
    away(:lapsed, "1992-01-01", "1993-06-01"),
    away(:lapsed, "1994-01-01", "1995-06-01"),
  ]) == start("1990-01-11", 9)
}

test "a limit that ends in a short month ends on its last day" {
  expect away(:lapsed, "1984-02-29", "1986-02-28").outcome(usual_rules()) == :kept
  expect away(:lapsed, "1984-02-29", "1986-03-01").outcome(usual_rules()) == :deducted
}

test "with no limit or an enormous one, nobody starts again" {
  var rules = usual_rules()
  limit: Int? = each(none, Int.max_value())
  rules.lapse = ReturnRule { keep_within_months: 0, restart_after_months: limit }
  expect seniority_after([away(:lapsed, "1980-01-02", "9999-12-31")], rules)
    == start("9999-12-30", 2)
}
