import ./helpers { book_of, day, verdict }
import ./membership { Absence, Departure, Membership }

const ana: Str = "1980-03-01,admitted,1,Ana,1960-01-01"

fn after_ana(lines: [Str]) -> Book { book_of([ana] + lines) }

test "a member leaves and comes back" {
  expect not book_of([ana, "1981-01-01,lapsed,1"]).members[1].is_active()

  member = book_of([ana, "1981-01-01,lapsed,1", "1982-01-01,readmitted,1"]).members[1]
  expect member.is_active()
  expect member.membership.absences == [
    Absence {
      left: Departure { date: day("1981-01-01"), why: :lapsed },
      back: Start { date: day("1982-01-01"), line: 4 },
    },
  ]
}

test "a death may be recorded for someone who is away" {
  expect not book_of([ana, "1981-01-01,died,1"]).members[1].is_active()
  expect verdict(() => after_ana(["1981-01-01,resigned,1", "1982-01-01,died,1"])) == "accepted"
}

test "a correction remembers the date that was first recorded" {
  corrections: List<Str> = [
    ana,
    "1990-01-01,corrected,1,,,,1979-03-01",
    "1991-01-01,corrected,1,,,,1978-03-01",
    "1992-01-01,corrected,1,,,,1980-03-01",
  ]
  expect book_of(corrections[..3]).members[1].membership == Membership {
    admitted: Start { date: day("1978-03-01"), line: 2 },
    corrected_from: day("1980-03-01"),
  }

  expect book_of(corrections).members[1] == book_of([ana]).members[1]
}

test "an entry that contradicts the earlier ones is refused" {
  expect verdict(() => after_ana([ana])) == "line 3: record 1 is already in use"
  expect verdict(() => after_ana(["1981-01-01,lapsed,2"]))
    == "line 3: record 2 hasn't been admitted"
  expect verdict(() => after_ana(["1981-01-01,readmitted,1"]))
    == "line 3: record 1 hasn't left, so can't be readmitted"
  expect verdict(() => after_ana(["1981-01-01,lapsed,1", "1982-01-01,resigned,1"]))
    == "line 4: record 1 already lapsed on 1981-01-01"
  expect verdict(() => after_ana([
    "1981-01-01,lapsed,1", "1982-01-01,died,1", "1983-01-01,readmitted,1",
  ])) == "line 5: record 1 died on 1982-01-01"
  expect verdict(() => after_ana(["1981-01-01,admitted,2,Blas,1981-01-02"]))
    == "line 3: record 2 can't be admitted before their birth"
}

test "a guardian is someone else in the register" {
  expect verdict(() => after_ana(["1981-01-01,guardian,1,,,1"]))
    == "line 3: record 1 can't be their own guardian"
  expect verdict(() => after_ana(["1981-01-01,admitted,2,Blas,1980-01-01,7"]))
    == "line 3: record 7 hasn't been admitted"
}

test "a correction has to fit the member's life" {
  expect verdict(() => after_ana(["1990-01-01,corrected,1,,,,1959-12-31"]))
    .contains("before their birth")
  expect verdict(() => after_ana(["1990-01-01,corrected,1,,,,1990-01-02"]))
    .contains("this correction")
  expect verdict(() => after_ana(["1985-01-01,lapsed,1", "1990-01-01,corrected,1,,,,1985-01-02"]))
    == "line 4: record 1 can't be admitted after they lapsed on 1985-01-01"
}

test "nobody is admitted after their death by a correction" {
  died: Str = "1985-01-01,died,1"
  expect verdict(() => after_ana([died, "1990-01-01,corrected,1,,,,1985-01-01"])) == "accepted"
  expect verdict(() => after_ana([died, "1990-01-01,corrected,1,,,,1985-01-02"]))
    == "line 4: record 1 can't be admitted after they died on 1985-01-01"
}

test "a merge can't give someone an admission from before their birth" {
  merge: Str = "1996-01-01,duplicate,1,,,,,2"
  expect verdict(() => after_ana(["1995-01-01,admitted,2,Ana,1980-03-01", merge])) == "accepted"
  expect verdict(() => after_ana(["1995-01-01,admitted,2,Ana,1980-03-02", merge]))
    == "line 4: record 1 can't be record 2, who was born after its admission"
}

test "a merge can't make someone their own guardian" {
  (duplicate, kept) = each((2, 1), (1, 2))
  merge = "1996-01-01,duplicate,{duplicate},,,,,{kept}"
  expect verdict(() => after_ana(["1985-01-01,admitted,2,Ana,1979-01-01,1", merge]))
    == "line 4: record {duplicate} can't be record {kept}, since one is the other's guardian"
}

const child_with_two_records: List<Str> = [
  "1981-01-01,admitted,2,Blas,1960-01-01",
  "1985-01-01,admitted,3,Pablo,1979-01-01,1",
  "1986-01-01,admitted,4,Pablo,1979-01-01,2",
]

test "a merge keeps the guardian on the latest line, even of the same day" {
  (duplicate, kept) = each((3, 4), (4, 3))
  merge = "1996-01-01,duplicate,{duplicate},,,,,{kept}"
  (lines, guardian) = each((0, 2), (1, 1), (2, 2))
  later: List<Str> = ["1986-01-01,guardian,3,,,1", "1986-01-01,guardian,4,,,2"]
  book = book_of([ana] + child_with_two_records + later[..lines] + [merge[..]])
  expect book.members[kept].guardian?.record == guardian
}

test "a merge with a guardian is refused, even if the other record named someone else later" {
  merged = child_with_two_records + ["1996-01-01,duplicate,4,,,,,3"]
  (duplicate, kept) = each((1, 3), (3, 1), (2, 3), (3, 2))
  merge = "1997-01-01,duplicate,{duplicate},,,,,{kept}"
  expect verdict(() => after_ana(merged + [merge[..]]))
    == "line 7: record {duplicate} can't be record {kept}, since one is the other's guardian"
}

test "a guardian line replaces the guardians of all of a member's records" {
  later: List<Str> = [
    "1996-01-01,duplicate,4,,,,,3",
    "1996-01-01,guardian,3,,,2",
    "1997-01-01,duplicate,3,,,,,1",
  ]
  expect verdict(() => after_ana(child_with_two_records + later)) == "accepted"
}
