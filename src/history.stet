// A whole register that is known to be consistent, and the roll that it gives in any year.
import time { Date, Year }
import ./book { Book }
import ./facts
import ./register { Entry, Record }
import ./roll { Roll, no_ties }
import ./rules { HouseRules }
import ./sections { Standing }

pub type History {
  pub readonly entries: List<Entry>,
  pub readonly rules: HouseRules,
  whole_book: Book,
}
  where every i in 1..entries.size {
    entries[i - 1].date <= entries[i].date and entries[i - 1].line < entries[i].line
  }
  claim @whole_book.entries == @entries

// How things stand on one roll day.
pub type Edition {
  pub readonly day: Date,
  pub readonly book: Book,
  pub readonly roll: Roll,
  pub readonly standings: List<Standing>,
}
  claim @roll.goes_by_start()
  claim @standings.size == @roll.places.size
  claim every i, standing in @standings { standing.place == @roll.places[i] }
  claim sections.are_guardians_adults(@standings.map(standing => standing.role))

pub fn History.new(take entries: List<Entry>, take rules: HouseRules) -> History {
  claim succeeds == book.are_consistent(old entries, old rules)
  claim if succeeds { result.entries == old entries and result.rules == old rules }

  var book = Book.new()
  book.apply_all(entries, rules)
  History { entries, rules, whole_book: book }
}

// The record under which this person is kept, after all of the register's merges.
pub fn History.final_record(self, record: Record) -> Record {
  claim result == facts.kept_as(@entries, record)

  @whole_book.current_record(record)
}

// The year of the first roll that takes in any entry, if there is one.
pub fn History.first_year(self) -> Year? {
  claim every year: Year {
    (result is some(first) and first <= year) == any entry in @entries { @counts_in(entry, year) }
  }

  @rules.roll_day.first_year_from((try @entries.first()).date)
}

// The year of the first roll that takes in every entry, if there is one.
pub fn History.latest_year(self) -> Year? {
  claim every year: Year {
    (result is some(latest) and latest <= year)
      == (not @entries.is_empty() and every entry in @entries { @counts_in(entry, year) })
  }

  @rules.roll_day.first_year_from((try @entries.last()).date)
}

// Whether an entry is dated on or before this year's roll day.
pub spec fn History.counts_in(self, entry: Entry, year: Year) -> Bool {
  (date, roll_day) = (entry.date, @rules.roll_day)
  (date.year, date.month, date.day) <= (year, roll_day.month, roll_day.day)
}

// Whether these are just the entries that count in this year, in the register's order.
pub spec fn History.are_entries_for(self, entries: [Entry], year: Year) -> Bool {
  entries.is_prefix_of(@entries)
    and every i, entry in @entries { (i < entries.size) == @counts_in(entry, year) }
}

// The entries that count toward this year's roll.
pub fn History.entries_for(self, year: Year) -> [Entry] {
  claim @are_entries_for(result, year)

  proof entries_rise(self)
  day = @rules.roll_day.in_year(year)
  @entries[..@entries.partition_point(entry => entry.date <= day)]
}

pub fn History.edition(self, year: Year) -> Edition {
  claim @has_edition(result, year)
  claim result.roll == Roll.of(result.book, @rules)
  claim result.standings == sections.arrange(result.roll, result.book, @rules, result.day)

  var book = Book.new()
  book.apply_all(@entries_for(year), @rules) catch _ { panic("the register was checked") }
  Edition.of(book, self, year)
}

pub spec fn History.has_edition(self, edition: Edition, year: Year) -> Bool {
  (day, roll_day) = (edition.day, @rules.roll_day)
  (day.year, day.month, day.day) == (year, roll_day.month, roll_day.day)
    and @are_entries_for(edition.book.entries, year)
    and edition.book.follows(@rules)
    and edition.book.is_replayed(@rules)
}

// This is the only way to make an Edition, so every year of a replay has to meet its condition.
pub fn Edition.of(take book: Book, history: History, year: Year) -> Edition {
  proved require history.are_entries_for(book.entries, year)
  proved require book.follows(history.rules) and book.is_replayed(history.rules)
  claim history.has_edition(result, year)
  claim result.roll == Roll.of(result.book, history.rules)
  claim result.standings == sections.arrange(result.roll, result.book, history.rules, result.day)

  rules = history.rules
  day = rules.roll_day.in_year(year)
  roll = Roll.of(book, rules)
  proof entries_rise(history)  // So each entry has a line of its own.
  proof no_ties(roll, book, rules)
  standings = sections.arrange(roll, book, rules, day)
  Edition { day, book, roll, standings }
}

pub fn Edition.name_of(self, record: Record) -> Str { @book.members[record].name }

// Take the rolls of any two years. Two members are in the same order on both, unless an entry in
// between has changed the start that one of them counts from.
pub proof fn members_never_swap(
  history: History,
  earlier: Edition,
  earlier_year: Year,
  later: Edition,
  later_year: Year,
) {
  require earlier_year <= later_year
  require history.has_edition(earlier, earlier_year), history.has_edition(later, later_year)
  require earlier.roll == Roll.of(earlier.book, history.rules)
  require later.roll == Roll.of(later.book, history.rules)

  // Only an entry about a member can take them off the roll or change their start.
  claim every place in earlier.roll.places {
    if history.is_undisturbed(place.record, earlier_year, later_year) {
      any now in later.roll.places { now.record == place.record and now.since == place.since }
    }
  }

  // Whatever the entries, and whichever records they're now kept under, two members who count from
  // the same starts are in the same order. So a merge that changes nobody's start moves nobody.
  claim every a in earlier.roll.places {
    every b in earlier.roll.places {
      every later_a in later.roll.places {
        every later_b in later.roll.places {
          if later_a.since == a.since and later_b.since == b.since {
            (later_a.number < later_b.number) == (a.number < b.number)
          }
        }
      }
    }
  }

  (entries, done) = (later.book.entries, earlier.book.entries.size)
  prove every record: Record {
    if history.is_undisturbed(record, earlier_year, later_year) {
      book.is_unchanged(earlier.book, later.book, record)
    }
  } by {
    book.undisturbed_is_unchanged(entries, done, history.rules, record)
  }
}

spec fn History.is_undisturbed(self, record: Record, after: Year, up_to: Year) -> Bool {
  every entry in @entries {
    @counts_in(entry, after) or not @counts_in(entry, up_to) or not book.disturbs(entry, record)
  }
}

proof fn entries_rise(history: History) {
  claim every j, later in history.entries {
    every i in 0..j {
      history.entries[i].date <= later.date and history.entries[i].line < later.line
    }
  }
}
