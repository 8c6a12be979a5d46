import time { Date }
import ./book { Book }
import ./crowded { Choices, Step, Who, admission_dates, history_from, last_year, much_merged }
import ./helpers { book_of, usual_rules }
import ./history { History }
import ./invent
import ./register { Entry, Record }

fn told(lines: [Str], rules: HouseRules = usual_rules()) -> List<Text> {
  first: List<Str> = ["1980-01-01,admitted,1,Ana,1960-01-01"]
  sentences(book_of(first + lines, rules).members[1], rules)
}

test "each absence is told with its rule and its result" {
  expect told([
    "1981-01-01,lapsed,1",
    "1982-01-01,readmitted,1",
    "1983-01-01,resigned,1",
    "1983-01-11,readmitted,1",
    "1984-01-01,resigned,1",
    "1990-01-01,readmitted,1",
  ])
    == [
      "You were admitted on 1980-01-01.",
      "You lapsed on 1981-01-01, and came back on 1982-01-01.",
      "That is within 24 months, so you keep your date.",
      "You resigned on 1983-01-01, and came back on 1983-01-11.",
      "That is over 0 months, so your date moves on by the 10 days away, to 1980-01-11.",
      "You resigned on 1984-01-01, and came back on 1990-01-01.",
      "That is over 36 months, so you start again from 1990-01-01.",
    ]
}

test "a correction gives both dates" {
  expect told(["1990-01-01,corrected,1,,,,1979-05-05"])
    == ["Your admission was recorded as 1980-01-01, and has been corrected to 1979-05-05."]
}

test "a merge says whose time counts" {
  lines: List<Str> = [
    "1989-01-01,lapsed,1",
    "1990-01-01,admitted,2,Ana,1960-01-01",
    "1991-01-01,duplicate,2,,,,,1",
  ]
  expect told(lines)[..2] == [
    "On 1991-01-01, record 2 was merged into record 1. Time under either counts.",
    "You were admitted on 1980-01-01.",
  ]
  expect told(lines, HouseRules { ..usual_rules(), duplicates: :one_record }) == [
    "On 1991-01-01, record 2 was merged into record 1. Only the time under record 2 counts.",
    "You were admitted on 1990-01-01.",
  ]
}

test "a correction is told even if a merge counts from the other record's admission" {
  rules = HouseRules { ..usual_rules(), duplicates: each(rules.DuplicateRule.all) }
  lines: List<Str> = [
    "1990-01-01,admitted,2,Ana,1960-01-01",
    "1992-01-01,corrected,1,,,,1990-05-01",
    "1993-01-01,duplicate,2,,,,,1",
  ]
  expect told(lines, rules)[1..] == [
    "Under record 1, your admission was recorded as 1980-01-01, and has been corrected to 1990-05-01.",
    "You were admitted on 1990-01-01.",
  ]
}

test "a correction to time that doesn't count is told as that" {
  lines: List<Str> = [
    "1982-01-01,resigned,1",
    "1990-01-01,admitted,2,Ana,1960-01-01",
    "1991-01-01,duplicate,2,,,,,1",
    "1992-01-01,corrected,1,,,,1979-12-31",
  ]
  expect told(lines, HouseRules { ..usual_rules(), duplicates: :one_record })[1..] == [
    "An earlier admission has been corrected to 1979-12-31, but that time doesn't count.",
    "You were admitted on 1990-01-01.",
  ]
}

// For each person, the latest correction under each record that they had at the time.
fn standing_corrections(entries: [Entry]) -> Map<Record, List<Date>> {
  var dates = Map<Record, List<Date>>()
  for entry in entries {
    match entry.event {
      :corrected(date) => dates[entry.record] = [date]
      :duplicate_of(kept) => if dates.swap_remove(entry.record) is some(theirs) {
        dates.get_or_insert(kept, []).append(theirs)
      }
      else => {}
    }
  }

  dates
}

fn check_corrections(history: History) {
  book = history.edition(last_year(history)).book
  for record, dates in standing_corrections(history.entries) {
    told = sentences(book.members[record], history.rules).join(" ")
    for date in dates {
      is_as_first_recorded = history.entries.any(entry => {
        entry.event is :admitted(_, _, _)
          and entry.date == date
          and book.current_record(entry.record) == record
      })

      expect is_as_first_recorded or told.contains("corrected to {date}")
    }
  }
}

test "a member is told of each correction that stands" (steps: List<Step>, choices: Choices) {
  check_corrections(history_from(steps, choices))
}

test "corrections are told after invented decades too" (seed: Int, choices: Choices) {
  entries = invent.entries(invent.Plan { seed, from: 1960, to: 2010, admissions: 10 })
  check_corrections(History(entries, choices.house_rules()))
}

// What a member is told of corrections to the admissions that they don't count from.
fn check_corrected_records(history: History) {
  book = history.edition(last_year(history)).book
  dates = admission_dates(history)
  for record, member in book.members {
    due = history.entries
      .filter(entry => {
        entry.event is :admitted(_, _, _)
          and book.current_record(entry.record) == record
          and entry.line != member.membership.admitted.line
          and dates[entry.line] != entry.date
      })
      .map(
        entry => "Under record {entry.record}, your admission was recorded as {entry.date}, "
          + "and has been corrected to {dates[entry.line]}."
      )

    told = sentences(member, history.rules).filter(line => line.starts_with("Under "))
    expect told.sorted() == due.sorted()
  }
}

test "each corrected admission is told under the record that the register gives it" (
  steps: List<Step>,
  merges: List<(Who, Who)>,
  choices: Choices,
) {
  check_corrected_records(much_merged(steps, merges, choices))
}

test "with one_record, each merge is told with the record of the line that then counts" (
  steps: List<Step>,
  merges: List<(Who, Who)>,
  choices: Choices,
) {
  history = much_merged(steps, merges, Choices { ..choices, duplicates: :one_record })
  members = history.edition(last_year(history)).book.members
  var book = Book.new()
  for entry in history.entries {
    book.apply_all([entry], history.rules)
    :duplicate_of(kept) = entry.event else continue
    admission = history.entries[book.members[kept].membership.admitted.line - 2]
    expect sentences(members[history.final_record(kept)], history.rules).has(
      "On {entry.date}, record {entry.record} was merged into record {kept}. "
        + "Only the time under record {admission.record} counts."
    )
  }
}
