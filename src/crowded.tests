// Makes small, crowded registers and all kinds of house rules, for the tests that look for harm.
import time { Date, Year }
import ./book { Book }
import ./history { History }
import ./register { Entry, Event, Leaving }
import ./rules { ChildRule, DuplicateRule, FamilyPlace, HouseRules, ReturnRule, RollDay }

// With so few records and such short waits, steps often share a member or a day.
pub type Who = Int where 1 <= it <= 7

pub table Wait | days: Int {
  same_day     | 0
  a_day        | 1
  a_month      | 31
  a_season     | 100
}

pub type Deed =
  | admit(is_child: Bool, guardian: Who?)
  | leave(Leaving)
  | readmit
  | die
  | name_guardian(Who)
  | correct(earlier_by: Wait, later_by: Wait)
  | merge_into(Who)

pub data Step { wait: Wait, who: Who, deed: Deed }

pub type Few = Int where 0 <= it <= 3

pub data Choices {
  lapse: (Few, Few?),
  resignation: (Few, Few?),
  duplicates: DuplicateRule,
  family_walks_at: FamilyPlace,
  extra_places: Few,
}

pub fn Choices.house_rules(self) -> HouseRules {
  HouseRules {
    roll_day: RollDay { month: 3, day: 3 },
    lapse: return_rule(@lapse),
    resignation: return_rule(@resignation),
    duplicates: @duplicates,
    children: ChildRule { under_age: 14, family_walks_at: @family_walks_at },
    section_size: 1 + @extra_places,
  }
}

fn return_rule(months: (Few, Few?)) -> ReturnRule {
  ReturnRule {
    keep_within_months: months.0,
    restart_after_months: months.1.map(more => months.0 + more),
  }
}

fn date_of(day: Int) -> Date {
  Date { year: 2000, month: 1, day: 1 }.plus_days(day) else panic("a test's dates are valid")
}

fn Deed.event(self) -> Event {
  match self {
    :admit(is_child, guardian) => :admitted(
      name: "Someone",
      born: date_of(if is_child { 0 } else { -10_000 }),
      guardian: guardian.map(who => Int(who)),
    )
    :leave(why) => :left(why)
    :readmit => :readmitted
    :die => :died
    :name_guardian(who) => :guardian_named(who)
    :correct(earlier_by, later_by) => :corrected(date_of(31 - earlier_by.days + later_by.days))
    :merge_into(who) => :duplicate_of(who)
  }
}

const founding: List<Step> = [
  Step { wait: :same_day, who: 4, deed: :admit(is_child: false, guardian: none) },
  Step { wait: :a_month, who: 3, deed: :admit(is_child: true, guardian: 4) },
  Step { wait: :same_day, who: 2, deed: :admit(is_child: false, guardian: none) },
  Step { wait: :a_month, who: 1, deed: :admit(is_child: false, guardian: none) },
]

// The steps that contradict the earlier ones are left out, as the program refuses them.
pub fn history_from(steps: [Step], choices: Choices) -> History {
  rules = choices.house_rules()
  var entries = List<Entry>(), day = 0
  for step in founding + steps {
    day += step.wait.days
    event = step.deed.event()
    entries.push(Entry { line: entries.size + 2, date: date_of(day), record: step.who, event })
    if not is_consistent(entries, rules) { _ = entries.pop() }
  }

  History(entries, rules)
}

// Any record may be merged into any other, so most of these end with several merges of merges.
pub fn much_merged(steps: [Step], merges: [(Who, Who)], choices: Choices) -> History {
  later = merges.map(((who, kept)) => Step { wait: :same_day, who, deed: :merge_into(kept) })
  history_from(steps + later, choices)
}

pub fn is_consistent(entries: [Entry], rules: HouseRules) -> Bool {
  _ = History(entries, rules) catch _ { return false }
  true
}

pub fn last_year(history: History) -> Year {
  history.latest_year() else panic("there are founders")
}

// The date that the admission on each line was left with. A correction is of the one that counts.
pub fn admission_dates(history: History) -> Map<Int, Date> {
  var book = Book.new(), dates = Map<Int, Date>()
  for entry in history.entries {
    book.apply_all([entry], history.rules) catch _ { panic("the register was checked") }
    if book.members.get(entry.record)?.membership.admitted is some(start) {
      dates[start.line] = start.date
    }
  }

  dates
}
