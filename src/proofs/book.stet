// Lets a proof compare two books that were built separately, such as those of two years.
part of book

spec fn replayed(entries: [Entry], rules: HouseRules) -> Book? {
  last = entries.last() else return Book {}
  (try replayed(entries[..entries.size - 1], rules)).with_entry(last, rules)
}

// Whether each entry is allowed after those before it.
pub spec fn are_consistent(entries: [Entry], rules: HouseRules) -> Bool {
  replayed(entries, rules) is not none
}

proof fn prefix_is_consistent(entries: [Entry], done: Int, rules: HouseRules) {
  require 0 <= done <= entries.size
  claim if are_consistent(entries, rules) { are_consistent(entries[..done], rules) }

  if done < entries.size {
    prefix_is_consistent(entries[..entries.size - 1], done, rules)
  }
}

fn Book.with_entry(self, entry: Entry, rules: HouseRules) -> Book? {
  var next = copy self
  next.apply(entry, rules) catch _ { return none }
  next
}

pub proof fn undisturbed_is_unchanged(
  entries: [Entry],
  done: Int,
  rules: HouseRules,
  record: Record,
) {
  require 0 <= done <= entries.size
  require every i in done..entries.size { not disturbs(entries[i], record) }
  claim if replayed(entries[..done], rules) is some(before)
      and replayed(entries, rules) is some(after) {
    is_unchanged(before, after, record)
  }

  if done < entries.size {
    undisturbed_is_unchanged(entries[..entries.size - 1], done, rules, record)
  }
}

// Whichever of two records is kept, the member has the same dates and the same guardian.
pub proof fn either_may_be_kept(book: Book, one: Entry, other: Entry, rules: HouseRules) {
  require facts.lines_rise(book.entries)
  require one.event == :duplicate_of(other.record), other.event == :duplicate_of(one.record)
  claim if book.with_entry(one, rules) is some(first)
      and book.with_entry(other, rules) is some(second) {
    (a, b) = (first.members[other.record], second.members[one.record])
    a.membership == b.membership and a.guardian == b.guardian
  }
}
