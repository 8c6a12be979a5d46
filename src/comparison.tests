import ./crowded { Choices, Step, history_from, last_year }
import ./explanation
import ./helpers { day, history_of, usual_rules, verdict }

const founders: List<Str> = [
  "1980-03-01,admitted,1,Ana,1960-01-01",
  "1981-03-01,admitted,2,Blas,1960-01-01",
]

// Each member's record, old number and causes in 2000, in the new order.
fn changes_after(lines: [Str]) -> List<(Int, Int, Causes?)> {
  comparison = replay(history_of(founders + lines), 2000, _ => {})
  comparison.pairs.map(pair => (pair.listing.record, pair.listing.number, pair.causes))
}

fn years_up_to(year: Year) -> List<Int> {
  var years = List<Int>()
  _ = replay(history_of(founders), year, each_year => years.push(each_year.edition.day.year))
  years
}

test "each year is replayed once" {
  expect years_up_to(1983) == [1981, 1982, 1983]
  expect years_up_to(1970) == [1970]
}

test "the rolls agree about unbroken members, and those who start again" {
  expect changes_after([]) == [(1, 1, none), (2, 2, none)]
  expect changes_after(["1982-01-01,resigned,1", "1990-01-01,readmitted,1"])
    == [(2, 1, none), (1, 2, none)]
}

test "each difference has its cause" {
  expect changes_after(["1990-01-01,lapsed,1", "1991-01-01,readmitted,1"])
    == [(1, 2, :return_only), (2, 1, none)]
  expect changes_after(["1990-01-01,corrected,2,,,,1979-01-01"])
    == [(2, 2, :correction_only), (1, 1, none)]
  expect changes_after(["1990-01-01,admitted,3,Ana,1960-01-01", "1991-01-01,duplicate,1,,,,,3"])
    == [(3, 2, :merge_only), (2, 1, none)]
}

test "a return on the day of admission has a cause, though only its line differs" {
  expect changes_after([
    "1990-01-01,admitted,3,Carmen,1960-01-01",
    "1990-01-01,admitted,4,Diego,1960-01-01",
    "1990-01-01,lapsed,3",
    "1990-01-01,readmitted,3",
  ])[2..] == [(3, 4, :return_only), (4, 3, none)]
}

// The causes of record 1, which is admitted in 1980.
fn causes_after(lines: [Str], duplicates: rules.DuplicateRule) -> Text? {
  history = history_of(founders + lines, HouseRules { ..usual_rules(), duplicates })
  (try replay(history, 2000, _ => {}).pair_for(1)).causes.map(causes => causes.text())
}

test "starting again wipes out a correction, even after another return" {
  lines: List<Str> = [
    "1982-01-01,resigned,1",
    "1990-01-01,readmitted,1",
    "1991-01-01,lapsed,1",
    "1992-01-01,readmitted,1",
    "1993-01-01,corrected,1,,,,1979-01-01",
  ]
  expect causes_after(lines, :join) == "earlier time credited on return"
}

test "a correction that was undone isn't a cause" {
  lines: List<Str> = [
    "1990-01-01,admitted,3,Ana,1960-01-01",
    "1991-01-01,corrected,3,,,,1989-01-01",
    "1992-01-01,corrected,3,,,,1990-01-01",
    "1993-01-01,lapsed,1",
    "1994-01-01,duplicate,3,,,,,1",
  ]
  expect causes_after(lines, :join) == "duplicate records merged"
}

test "a correction that changed nothing isn't a cause, but one before the merge is" {
  lines: List<Str> = [
    "1982-01-01,resigned,1",
    "1990-01-01,admitted,3,Ana,1960-01-01",
    "1991-01-01,lapsed,3",
    "1992-01-01,readmitted,3",
  ]
  merge: Str = "1993-01-01,duplicate,3,,,,,1"
  correction: Str = "1993-01-01,corrected,1,,,,1979-01-01"
  expect causes_after(lines + [merge, correction], :one_record)
    == "earlier time credited on return; duplicate records merged"
  expect causes_after(lines + [correction, merge], :one_record)
    == "earlier time credited on return; admission date corrected; duplicate records merged"
}

fn compared_with(listings: [Listing]) -> Comparison {
  Comparison.of(history_of(founders).edition(2000), listings, usual_rules())
}

test "an old roll that the register doesn't account for is refused" {
  ana = Listing { number: 1, record: 1, since: day("1980-03-01"), line: 2, section: 1 }
  blas = Listing { number: 2, record: 2, since: day("1981-03-01"), line: 3, section: 1 }
  ghost = Listing { number: 3, record: each(1, 9), since: day("1990-03-01"), line: 4, section: 1 }
  expect verdict(() => compared_with([ana, blas])) == "accepted"
  expect verdict(() => compared_with([ana])) == "the old roll of 2000 leaves out record 2"
  expect verdict(() => compared_with([ana, blas, ghost]))
    == if ghost.record == 1 {
      "the old roll of 2000 has the wrong date for record 1"
    } else {
      "the old roll of 2000 has 3 members, not 2"
    }

  misplaced = each(Listing { ..blas, number: 3 }, Listing { ..blas, section: 2 })
  expect verdict(() => compared_with([ana, misplaced]))
    == "the old roll of 2000 gives record 2 the wrong number or section"
  expect verdict(() => compared_with([Listing { ..blas, number: 1 }, Listing { ..ana, number: 2 }]))
    == "the old roll of 2000 has record 1 out of order"
}

test "whatever the register, the old roll is accounted for" (steps: List<Step>, choices: Choices) {
  history = history_from(steps, choices)
  last = replay(history, last_year(history), each_year => {
    _ = explanation.for_changed_places(each_year, history.rules)

    // Nobody changes sides unless one of the two has a cause.
    for at, pair in each_year.pairs {
      for other in each_year.old_numbers.crossings(at).now_ahead {
        expect pair.causes is not none or each_year.pairs[other].causes is not none
      }
    }
  })

  expect last.edition.standings == history.edition(last_year(history)).standings
}
