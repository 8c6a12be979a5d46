// Shared by the tests.
import time { Date }
import ./book { Book }
import ./history { History }
import ./register
import ./rules { HouseRules }

pub const header = "date,event,record,name,born,guardian,admitted,same_as\n"

pub fn day(text: Str) -> Date { Date.parse(text) else panic("a test's dates are valid") }

// A register with these lines, whose empty cells at the end may be left off. The first is line 2.
pub fn register_text(lines: [Str]) -> Text {
  header + lines.map(line => "{line}{",".repeat(7 - line.count(","))}\n").join("")
}

pub const rules_text: Str = embed "../example/rules.json"

// Lapses are free for 2 years and forfeit after 10, resignations forfeit after 3, children are
// under 14, and sections hold 4. The posts are a guiding cross for 1 member with 15 years, a banner
// for 2 with 10 years, and a lantern for any 2.
pub fn usual_rules() -> HouseRules { rules.parse(rules_text) }

// Why the attempt is refused, in the words that a user would see, or else "accepted".
pub fn verdict<T, E: Shown>(attempt: fn() -> T fails E) -> Text {
  _ = attempt() catch e { return "{e}" }
  "accepted"
}

pub fn book_of(lines: [Str], rules: HouseRules = usual_rules()) -> Book {
  var book = Book.new()
  book.apply_all(register.parse(register_text(lines)), rules)
  book
}

pub fn history_of(lines: [Str], rules: HouseRules = usual_rules()) -> History {
  History(register.parse(register_text(lines)), rules)
}
