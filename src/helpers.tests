// Shared by the tests.
import time { Date }

pub const header = "date,event,record,name,born,guardian,admitted,same_as\n"

pub fn day(text: Str) -> Date { Date.parse(text) else panic("a test's dates are valid") }

// A register with these lines, whose empty cells at the end may be left off. The first is line 2.
pub fn register_text(lines: [Str]) -> Text {
  header + lines.map(line => "{line}{",".repeat(7 - line.count(","))}\n").join("")
}
