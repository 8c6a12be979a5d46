// Looks for harm in small, crowded registers under all kinds of house rules.
import ./comparison { Comparison, Pair }
import ./explain_dates
import ./explanation
import ./invent
import ./member { Member, Naming }
import ./membership { Membership }
import ./old_roll { Listing }
import ./register { Event, Leaving, Record }
import ./rules { ChildRule, DuplicateRule, FamilyPlace, ReturnRule, RollDay }

// With so few records and such short waits, steps often share a member or a day.
type Who = Int where 1 <= it <= 7

table Wait | days: Int {
  same_day | 0
  a_day    | 1
  a_month  | 31
  a_season | 100
}

type Deed =
  | admit(is_child: Bool, guardian: Who?)
  | leave(Leaving)
  | readmit
  | die
  | name_guardian(Who)
  | correct(earlier_by: Wait, later_by: Wait)
  | merge_into(Who)

data Step { wait: Wait, who: Who, deed: Deed }

type Few = Int where 0 <= it <= 3

data Choices {
  lapse: (Few, Few?),
  resignation: (Few, Few?),
  duplicates: DuplicateRule,
  family_walks_at: FamilyPlace,
  extra_places: Few,
}

fn Choices.house_rules(self) -> HouseRules {
  HouseRules {
    roll_day: RollDay { month: 3, day: 3 },
    lapse: return_rule(@lapse),
    resignation: return_rule(@resignation),
    duplicates: @duplicates,
    children: ChildRule { under_age: 14, family_walks_at: @family_walks_at },
    section_size: 1 + @extra_places,
  }
}

fn return_rule(months: (Few, Few?)) -> ReturnRule {
  ReturnRule {
    keep_within_months: months.0,
    restart_after_months: months.1.map(more => months.0 + more),
  }
}

fn date_of(day: Int) -> Date {
  Date { year: 2000, month: 1, day: 1 }.plus_days(day) else panic("a test's dates are valid")
}

fn Deed.event(self) -> Event {
  match self {
    :admit(is_child, guardian) => :admitted(
      name: "Someone",
      born: date_of(if is_child { 0 } else { -10_000 }),
      guardian: guardian.map(who => Int(who)),
    )
    :leave(why) => :left(why)
    :readmit => :readmitted
    :die => :died
    :name_guardian(who) => :guardian_named(who)
    :correct(earlier_by, later_by) => :corrected(date_of(31 - earlier_by.days + later_by.days))
    :merge_into(who) => :duplicate_of(who)
  }
}

const founding: List<Step> = [
  Step { wait: :same_day, who: 4, deed: :admit(is_child: false, guardian: none) },
  Step { wait: :a_month, who: 3, deed: :admit(is_child: true, guardian: 4) },
  Step { wait: :same_day, who: 2, deed: :admit(is_child: false, guardian: none) },
  Step { wait: :a_month, who: 1, deed: :admit(is_child: false, guardian: none) },
]

// The steps that contradict the earlier ones are left out, as the program refuses them.
fn history_from(steps: [Step], choices: Choices) -> History {
  rules = choices.house_rules()
  var entries = List<Entry>(), day = 0
  for step in founding + steps {
    day += step.wait.days
    event = step.deed.event()
    entries.push(Entry { line: entries.size + 2, date: date_of(day), record: step.who, event })
    if not is_consistent(entries, rules) { _ = entries.pop() }
  }

  History(entries, rules)
}

fn is_consistent(entries: [Entry], rules: HouseRules) -> Bool {
  _ = History(entries, rules) catch _ { return false }
  true
}

fn History.last_year(self) -> Year { @latest_year() else panic("there are founders") }

test "whatever the register, the old roll is accounted for" (steps: List<Step>, choices: Choices) {
  history = history_from(steps, choices)
  last = comparison.replay(history, history.last_year(), each_year => {
    _ = explanation.for_changed_places(each_year, history.rules)

    // Nobody changes sides unless one of the two has a cause.
    for at, pair in each_year.pairs {
      for other in each_year.old_numbers.crossings(at).now_ahead {
        expect pair.causes is not none or each_year.pairs[other].causes is not none
      }
    }
  })

  expect last.edition.standings == history.edition(history.last_year()).standings
}

test "no section is empty, overfull or out of order" (steps: List<Step>, choices: Choices) {
  history = history_from(steps, choices)
  spots = history.edition(history.last_year()).standings.filter_map(standing => standing.spot)
  in_order = spots.sorted_by(spot => spot.walks_at)
  for i, section in in_order.chunks_by(spot => spot.section) {
    expect section[0].section == i + 1
    expect section.size <= history.rules.section_size or section.all(spot => spot == section[0])
  }
}

fn are_two_people(duplicate: Record, kept: Record, book: Book) -> Bool {
  (first, second) = (book.members[duplicate], book.members[kept])
  first.membership.admitted.date < second.born
    or guardians_of(first, book).has(kept)
    or guardians_of(second, book).has(duplicate)
}

fn guardians_of(member: Member, book: Book) -> List<Record> {
  [member.guardian?.record, member.guardian_on_record].filter_map(named => {
    named.map(record => book.current_record(record))
  })
}

test "being entered twice costs an unbroken member nothing" (steps: List<Step>, choices: Choices) {
  history = history_from(steps, choices)
  year = history.last_year()
  before = history.edition(year)
  date = before.day
  for first in before.roll.places {
    for second in before.roll.places[first.number..] {
      unbroken = [first, second].all(place => {
        before.book.members[place.record].membership.absences.is_empty()
      })

      if not unbroken { continue }

      merge = Entry { line: 9999, date, record: first.record, event: :duplicate_of(second.record) }
      if are_two_people(first.record, second.record, before.book) {
        expect not is_consistent(history.entries + [merge], history.rules)
        continue
      }

      after = History(history.entries + [merge], history.rules).edition(year)
      expect after.roll.places[first.number - 1].record == second.record
    }
  }
}

// What a member's place depends on, once these two records are merged. It's none if they can't be.
fn after_keeping(kept: Record, duplicate: Record, history: History) -> (Membership, Naming?)? {
  date = history.rules.roll_day.in_year(history.last_year())
  merge = Entry { line: 9999, date, record: duplicate, event: :duplicate_of(kept) }
  var book = Book.new()
  book.apply_all(history.entries + [merge], history.rules) catch _ { return none }
  (book.members[kept].membership, book.members[kept].guardian)
}

test "it makes no difference which record is kept" (
  steps: List<Step>,
  leaving_together: List<(Who, Leaving)>,
  choices: Choices,
) {
  last_day = leaving_together.map(((who, why)) => Step { wait: :same_day, who, deed: :leave(why) })
  history = history_from(steps + last_day, choices)
  records = history.edition(history.last_year()).book.members.keys()
  for at, one in records {
    for other in records[..at] {
      if after_keeping(one, other, history) is some(first)
          and after_keeping(other, one, history) is some(second) {
        expect first == second
      }
    }
  }
}

// The old roll's records, in the order that they'd have if only this member's date had changed.
fn with_only_their_change(reader: Pair, comparison: Comparison) -> List<Record> {
  since = reader.standing.place.since
  listings = comparison.pairs.map(pair => {
    if pair == reader {
      Listing { ..pair.listing, since: since.date, line: since.line }
    } else {
      pair.listing
    }
  })

  listings.sorted_by(listing => (listing.since, listing.line)).map(listing => listing.record)
}

const only_yours = "their date hasn't changed, but yours has"
const yours_is_enough = "their date changed too, but the change in yours is enough"

const returned = "earlier time credited on return"
const corrected = "admission date corrected"
const merged = "duplicate records merged"

// The date that the admission on each line was left with. A correction is of the one that counts.
fn admission_dates(history: History) -> Map<Int, Date> {
  var book = Book.new(), dates = Map<Int, Date>()
  for entry in history.entries {
    book.apply_all([entry], history.rules) catch _ { panic("the register was checked") }
    if book.members.get(entry.record)?.membership.admitted is some(start) {
      dates[start.line] = start.date
    }
  }

  dates
}

// Each member's own causes, with their corrections and merges taken from the register's lines.
fn true_causes(history: History, book: Book) -> Map<Record, Text> {
  dates = admission_dates(history)
  var causes = Map<Record, Text>()
  for record, member in book.members {
    admissions = history.entries.filter(entry => {
      entry.event is :admitted(_, _, _) and book.current_record(entry.record) == record
    })

    absences = member.membership.absences
    restarts = absences.filter(absence => absence.outcome(history.rules) is :restarted)
    is_corrected = admissions.any(entry => {
      date = dates[entry.line]
      date != entry.date and restarts.all(restart => restart.back.date <= date)
    })

    var named = List<Str>()
    if absences.last() != restarts.last() { named.push(returned) }
    if is_corrected { named.push(corrected) }
    if admissions.size > 1 { named.push(merged) }
    causes[record] = named.join("; ")
  }

  causes
}

// The record and the true reason of each member who is now on this side of the reader, and wasn't.
fn true_reasons(
  reader: Pair,
  side: Str,
  comparison: Comparison,
  causes: Map<Record, Text>,
) -> List<(Text, Text)> {
  order = with_only_their_change(reader, comparison)
  ahead_anyway = order[..order.find(reader.listing.record) else panic("the reader is a member")]
  var reasons = List<(Text, Text)>()
  for other in comparison.pairs {
    is_ahead = other.standing.place.number < reader.standing.place.number
    was_ahead = other.listing.number < reader.listing.number
    if is_ahead == was_ahead or is_ahead != (side == "ahead") { continue }

    reason = match other.causes {
      none => only_yours
      some(_) if ahead_anyway.has(other.listing.record) == is_ahead => yours_is_enough
      some(_) => causes[other.listing.record]
    }

    reasons.push(("{other.listing.record}", reason))
  }

  reasons
}

// The lines that an explanation has under its heading for one side.
fn group_in(text: Str, side: Str) -> List<Str> {
  rest = text.cut_text("and now {side}: ").1 else return []
  lines = rest.lines()[1..]
  end = lines.find_where(line => not line.starts_with("      ")) else panic("the sum comes next")
  lines[..end].map(line => line.trim())
}

// The Record and Why of each row that `explain` prints.
fn named_in(text: Str, side: Str) -> List<(Text, Text)> {
  group_in(text, side).filter(row => not row.starts_with("No.")).map(row => {
    ("{row.words().list()[2]}", "{row.cut_last(')').1?.trim() else panic("a row has its lines")}")
  })
}

fn check_reasons(history: History) {
  last = comparison.replay(history, history.last_year(), _ => {})
  compared = explanation.for_changed_places(last, history.rules)
  causes = true_causes(history, last.edition.book)
  wordings: List<Text> = [
    returned,
    corrected,
    merged,
    "{returned}; {corrected}",
    "{returned}; {merged}",
    "{corrected}; {merged}",
    "{returned}; {corrected}; {merged}",
    only_yours,
    yours_is_enough,
  ]
  for reader in last.pairs {
    record = reader.listing.record
    explained = explanation.for_record(record, last, history.rules) else panic("they're a member")
    counted =
      compared.split_text("\n\n").first_where(place => place.contains(", record {record}: "))
    for side in ["ahead", "behind"] {
      reasons = true_reasons(reader, side, last, causes)
      expect named_in(explained, side) == reasons

      if not reader.has_changed() { continue }

      counts = wordings.filter_map(wording => {
        count = reasons.count(each => each.1 == wording)
        if count == 0 { none } else { some("{count}: {wording}") }
      })

      expect counted.map(place => group_in(place, side).join("\n")) == counts.join("\n")
    }
  }
}

test "explain and compare give each member the true reasons" (steps: List<Step>, choices: Choices) {
  check_reasons(history_from(steps, choices))
}

test "the reasons are true after invented decades too" (seed: Int, choices: Choices) {
  entries = invent.entries(invent.Plan { seed, from: 1980, to: 2010, admissions: 2 })
  check_reasons(History(entries, choices.house_rules()))
}

// For each person, the latest correction under each record that they had at the time.
fn standing_corrections(entries: [Entry]) -> Map<Record, List<Date>> {
  var dates = Map<Record, List<Date>>()
  for entry in entries {
    match entry.event {
      :corrected(date) => dates[entry.record] = [date]
      :duplicate_of(kept) => if dates.swap_remove(entry.record) is some(theirs) {
        dates.get_or_insert(kept, []).append(theirs)
      }
      else => {}
    }
  }

  dates
}

fn check_corrections(history: History) {
  book = history.edition(history.last_year()).book
  for record, dates in standing_corrections(history.entries) {
    told = explain_dates.sentences(book.members[record], history.rules).join(" ")
    for date in dates {
      is_as_first_recorded = history.entries.any(entry => {
        entry.event is :admitted(_, _, _)
          and entry.date == date
          and book.current_record(entry.record) == record
      })

      expect is_as_first_recorded or told.contains("corrected to {date}")
    }
  }
}

test "a member is told of each correction that stands" (steps: List<Step>, choices: Choices) {
  check_corrections(history_from(steps, choices))
}

test "corrections are told after invented decades too" (seed: Int, choices: Choices) {
  entries = invent.entries(invent.Plan { seed, from: 1960, to: 2010, admissions: 10 })
  check_corrections(History(entries, choices.house_rules()))
}

// Any record may be merged into any other, so most of these end with several merges of merges.
fn much_merged(steps: [Step], merges: [(Who, Who)], choices: Choices) -> History {
  later = merges.map(((who, kept)) => Step { wait: :same_day, who, deed: :merge_into(kept) })
  history_from(steps + later, choices)
}

// What a member is told of corrections to the admissions that they don't count from.
fn check_corrected_records(history: History) {
  book = history.edition(history.last_year()).book
  dates = admission_dates(history)
  for record, member in book.members {
    due = history.entries
      .filter(entry => {
        entry.event is :admitted(_, _, _)
          and book.current_record(entry.record) == record
          and entry.line != member.membership.admitted.line
          and dates[entry.line] != entry.date
      })
      .map(
        entry => "Under record {entry.record}, your admission was recorded as {entry.date}, "
          + "and has been corrected to {dates[entry.line]}."
      )

    told = explain_dates.sentences(member, history.rules).filter(line => line.starts_with("Under "))
    expect told.sorted() == due.sorted()
  }
}

test "each corrected admission is told under the record that the register gives it" (
  steps: List<Step>,
  merges: List<(Who, Who)>,
  choices: Choices,
) {
  check_corrected_records(much_merged(steps, merges, choices))
}

test "with one_record, each merge is told with the record of the line that then counts" (
  steps: List<Step>,
  merges: List<(Who, Who)>,
  choices: Choices,
) {
  history = much_merged(steps, merges, Choices { ..choices, duplicates: :one_record })
  members = history.edition(history.last_year()).book.members
  var book = Book.new()
  for entry in history.entries {
    book.apply_all([entry], history.rules)
    :duplicate_of(kept) = entry.event else continue
    admission = history.entries[book.members[kept].membership.admitted.line - 2]
    expect explain_dates.sentences(members[history.final_record(kept)], history.rules).has(
      "On {entry.date}, record {entry.record} was merged into record {kept}. "
        + "Only the time under record {admission.record} counts."
    )
  }
}
