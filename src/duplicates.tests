import ./helpers { book_of, day, usual_rules, verdict }
import ./member { Member }
import ./register

const first_record: Str = "1980-01-01,admitted,1,Ana,1960-01-01"
const second_record: Str = "1990-01-01,admitted,2,Ana M.,1960-01-01"

// Ana once her two records are merged. It makes no difference to her dates which one is kept.
fn merged(lines: [Str], duplicates: rules.DuplicateRule) -> Member {
  (duplicate, kept) = each((2, 1), (1, 2))
  merge = "2000-01-01,duplicate,{duplicate},,,,,{kept}"
  book = book_of(lines + [merge[..]], HouseRules { ..usual_rules(), duplicates })
  expect book.members.keys() == [kept] and book.current_record(duplicate) == kept
  book.members[kept]
}

fn since(member: Member) -> Date { member.membership.seniority(usual_rules()).date }

test "someone who is on the roll twice keeps the better place" {
  ana = merged([first_record, second_record], each(rules.DuplicateRule.all))
  expect ana.is_active() and since(ana) == day("1980-01-01")
}

test "the gap between two records is an absence, if they're joined" {
  lines: List<Str> = [first_record, "1986-01-01,lapsed,1", second_record]
  expect since(merged(lines, :join)) == day("1984-01-01")
  expect since(merged(lines, :one_record)) == day("1990-01-01")
}

test "a lapse under one record is no absence while the other is on the roll" {
  lapse = each("1990-01-01,lapsed,1", "1995-01-01,lapsed,1")
  ana = merged([first_record, second_record, lapse], :join)
  expect ana.membership == Membership { admitted: Start { date: day("1980-01-01"), line: 2 } }
}

test "someone who has left under both records has been away since the later departure" {
  lines: List<Str> = [first_record, "1986-01-01,lapsed,1", second_record, "1995-01-01,resigned,2"]
  expect merged(lines, each(rules.DuplicateRule.all)).membership.departure
    == Departure { date: day("1995-01-01"), why: :resigned }
}

test "a gap never leaves someone behind the record that they came back under" {
  ana = merged(
    [first_record, second_record, "1990-01-01,lapsed,2", "1999-01-01,corrected,1,,,,1995-01-01"],
    :join,
  )
  expect ana.membership.seniority(usual_rules()) == Start { date: day("1995-01-01"), line: 2 }
}

test "a gap is judged by how it began, so joining can set back a member who was away" {
  lines: List<Str> = [
    first_record,
    "1990-01-01,lapsed,1",
    "1990-06-01,admitted,2,Ana M.,1960-01-01",
    "1990-07-01,resigned,2",
    "1994-01-01,readmitted,1",
  ]
  expect since(book_of(lines).members[1]) == day("1984-01-01")
  expect since(merged(lines, :join)) == day("1994-01-01")
}

test "if both records were left on one day, one_record counts the more senior" {
  lines: List<Str> = [first_record, second_record, "1995-01-01,lapsed,1", "1995-01-01,lapsed,2"]
  expect merged(lines, :one_record).membership == book_of(lines).members[1].membership

  // The first record started again, so it's the second that is the more senior.
  restart: List<Str> = ["1991-01-01,resigned,1", "1994-06-01,readmitted,1"]
  expect since(merged(lines[..2] + restart + lines[2..], :one_record)) == day("1990-01-01")
}

test "a lapse and a resignation on one day are a lapse, whatever the house rules" {
  (first, second) = each(("lapsed", "resigned"), ("resigned", "lapsed"))
  (one, two) = ("1995-01-01,{first},1", "1995-01-01,{second},2")
  lines: List<Str> = [first_record, second_record] + each([one[..], two[..]], [two[..], one[..]])
  (duplicate, kept) = each((2, 1), (1, 2))
  merge = "2000-01-01,duplicate,{duplicate},,,,,{kept}"

  usual = HouseRules { ..usual_rules(), duplicates: each(rules.DuplicateRule.all) }
  hard_on_lapses = HouseRules { ..usual, lapse: usual.resignation, resignation: usual.lapse }
  expect book_of(lines + [merge[..]], each(usual, hard_on_lapses)).members[kept].membership
    == Membership {
      admitted: Start { date: day("1980-01-01"), line: 2 },
      departure: Departure { date: day("1995-01-01"), why: :lapsed },
    }
}

test "a joined gap that began with a lapse and a resignation is judged as a lapse" {
  (first, second) = each(("lapsed", "resigned"), ("resigned", "lapsed"))
  (one, two) = ("1995-01-01,{first},1", "1995-01-01,{second},2")
  back = each("1999-01-01,readmitted,1", "1999-01-01,readmitted,2")
  expect since(merged([first_record, second_record, one, two, back], :join)) == day("1984-01-01")
}

test "a lapse that was undone on its day doesn't change the resignation that followed" {
  lines: List<Str> = [
    first_record,
    second_record,
    each("1991-01-01,lapsed,2", "1995-01-01,resigned,2"),
    "1995-01-01,lapsed,1",
    "1995-01-01,readmitted,1",
    "1995-01-01,resigned,1",
  ]
  expect merged(lines, each(rules.DuplicateRule.all)).membership.departure?.why == :resigned
}

test "correcting a first admission after a merge doesn't wipe out the years away" {
  (duplicate, kept) = each((2, 1), (1, 2))
  rules = HouseRules { ..usual_rules(), duplicates: each(rules.DuplicateRule.all) }
  merge = "2000-01-01,duplicate,{duplicate},,,,,{kept}"
  correction = "2001-01-01,corrected,{kept},,,,1979-12-31"
  lines: List<Str> = [first_record, "1982-01-01,resigned,1", second_record, merge, correction]
  expect since(book_of(lines, rules).members[kept]) == day("1990-01-01")
}

test "after a one_record merge, the admission that counts can go back as far as the departure" {
  rules = HouseRules { ..usual_rules(), duplicates: :one_record }
  (date, counted) = each(("1982-01-01", "1982-01-01"), ("1981-12-31", "1990-01-01"))
  lines: List<Str> = [first_record, "1982-01-01,resigned,1", second_record]
  later = ["2000-01-01,duplicate,2,,,,,1", "2001-01-01,corrected,1,,,,{date}"]
  expect since(book_of(lines + later.map(line => line[..]), rules).members[1]) == day(counted)
}

test "one record's admission is corrected under that record, above the merge" {
  lines: List<Str> = [first_record, "1986-01-01,lapsed,1", second_record]
  correction: Str = "2000-01-01,corrected,2,,,,1989-01-01"
  expect since(merged(lines + [correction], :join)) == day("1983-01-01")
  expect since(merged(lines + [correction], :one_record)) == day("1989-01-01")
  expect verdict(() => book_of(lines + ["2000-01-01,duplicate,2,,,,,1", correction]))
    == "line 6: record 2 was merged into record 1"
}

test "a death under either record takes the person off the roll" {
  lines: List<Str> = [first_record, second_record, "1995-01-01,died,2"]
  expect not merged(lines, each(rules.DuplicateRule.all)).is_active()
}

test "a record can be merged twice over" {
  book = book_of([
    first_record,
    second_record,
    "1991-01-01,admitted,3,A. M.,1960-01-01",
    "2000-01-01,duplicate,1,,,,,2",
    "2001-01-01,duplicate,2,,,,,3",
  ])
  expect book.current_record(1) == 3 and since(book.members[3]) == day("1980-01-01")
  expect book.members[3].merges.map(merge => merge.duplicate) == [1, 2]
}

test "a merge that can't be right is refused, and so is any later use of the duplicate" {
  merge: Str = "2000-01-01,duplicate,2,,,,,1"
  expect verdict(() => book_of([first_record, "2000-01-01,duplicate,1,,,,,1"]))
    == "line 3: record 1 can't be a duplicate of itself"
  expect verdict(() => book_of([first_record, "1985-01-01,died,1", second_record, merge]))
    == "line 5: record 2 can't be record 1, since one was admitted after the other died"
  expect verdict(() => book_of([
    first_record,
    second_record,
    merge,
    "2001-01-01,duplicate,1,,,,,2",
  ])) == "line 5: record 2 was merged into record 1"
  expect verdict(() => book_of([
    first_record,
    second_record,
    merge,
    "2001-01-01,admitted,2,Blas,1960-01-01",
  ])) == "line 5: record 2 is already in use"
}

type Days = Int where 1 <= it <= 2000

// A further record of Ana's. It's opened before or after the last one is left, and merged at once.
data Another { left_after: Days, why: register.Leaving, gap: Days, overlaps: Bool, is_kept: Bool }

// Returns the lines, the record that's kept in the end, and the last line's date.
fn lines_for(others: [Another]) -> (List<Text>, Int, Date) {
  var lines = List<Text>(), kept = 1, today = day("1980-01-01")
  for at, other in others {
    record = at + 2
    today = today.plus_days(other.left_after) else panic("a test's dates are valid")
    later = today.plus_days(other.gap) else panic("a test's dates are valid")
    (left, opened) = ("{other.why.name},{kept}", "admitted,{record},Ana,1960-01-01")
    (first, second) = if other.overlaps and at > 0 { (opened, left) } else { (left, opened) }
    (duplicate, same_as) = if other.is_kept { (kept, record) } else { (record, kept) }
    lines += ["{today},{first}", "{later},{second}", "{later},duplicate,{duplicate},,,,,{same_as}"]
    kept = same_as
    today = later
  }

  (lines, kept, today)
}

test "for someone who was away, a first admission may be corrected before or after any merges" (
  others: List<Another>,
  earlier_by: Days,
  duplicates: rules.DuplicateRule,
) {
  house_rules = HouseRules { ..usual_rules(), duplicates }
  (texts, kept, today) = lines_for(others)
  lines = texts.map(line => line[..])
  date = day("1980-01-01").plus_days(-earlier_by) else panic("a test's dates are valid")
  (early, late) = ("1980-01-01,corrected,1,,,,{date}", "{today},corrected,{kept},,,,{date}")
  before = book_of([first_record, early[..]] + lines, house_rules).members[kept]
  after = book_of([first_record] + lines + [late[..]], house_rules).members[kept]
  expect since(after) == since(before)
}
