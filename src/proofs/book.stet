// Lets a proof compare two books that were built separately, such as those of two years.
part of book

spec fn replayed(entries: [Entry], rules: HouseRules) -> Book? {
  last = entries.last() else return Book {}
  (try replayed(entries[..entries.size - 1], rules)).with_entry(last, rules)
}

fn Book.with_entry(self, entry: Entry, rules: HouseRules) -> Book? {
  var next = copy self
  next.apply(entry, rules) catch _ { return none }
  next
}

pub proof fn undisturbed_is_unchanged(
  entries: [Entry],
  done: Int,
  rules: HouseRules,
  record: Record,
) {
  require 0 <= done <= entries.size
  require every i in done..entries.size { not disturbs(entries[i], record) }
  claim if replayed(entries[..done], rules) is some(before)
      and replayed(entries, rules) is some(after) {
    is_unchanged(before, after, record)
  }

  if done < entries.size {
    undisturbed_is_unchanged(entries[..entries.size - 1], done, rules, record)
  }
}
