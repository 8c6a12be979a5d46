// A whole register that is known to be consistent, and the roll that it gives in any year.
import time { Date, Year }
import ./book { Book }
import ./procession { Walker }
import ./register { Entry }
import ./roll { Roll }
import ./rules { HouseRules }

pub type History { pub readonly entries: List<Entry>, pub readonly rules: HouseRules }

// How things stand on one roll day.
pub data Edition { day: Date, book: Book, roll: Roll, walkers: List<Walker> }

pub fn History.new(take entries: List<Entry>, take rules: HouseRules) -> History {
  var book = Book.new()
  book.apply_all(entries, rules)
  History { entries, rules }
}

// The year of the first roll that takes in any entry, if there is one.
pub fn History.first_year(self) -> Year? {
  @rules.roll_day.first_year_from((try @entries.first()).date)
}

// The year of the first roll that takes in every entry, if there is one.
pub fn History.latest_year(self) -> Year? {
  @rules.roll_day.first_year_from((try @entries.last()).date)
}

// The entries that count toward this year's roll.
pub fn History.entries_for(self, year: Year) -> [Entry] {
  day = @rules.roll_day.in_year(year)
  @entries[..@entries.partition_point(entry => entry.date <= day)]
}

pub fn History.edition(self, year: Year) -> Edition {
  var book = Book.new()
  book.apply_all(@entries_for(year), @rules) catch _ { panic("the register was checked") }
  Edition.of(book, @rules, year)
}

pub fn Edition.of(take book: Book, rules: HouseRules, year: Year) -> Edition {
  day = rules.roll_day.in_year(year)
  roll = Roll.of(book, rules)
  walkers = procession.arrange(roll, book, rules, day)
  Edition { day, book, roll, walkers }
}

pub fn Edition.name_of(self, record: register.Record) -> Str { @book.members[record].name }
