// Lets a proof compare two books that were built separately, such as those of two years.
part of book

spec fn replayed(entries: [Entry], rules: HouseRules) -> Book? {
  last = entries.last() else return Book {}
  (try replayed(entries[..entries.size - 1], rules)).with_entry(last, rules)
}

// Whether each entry is allowed after those before it.
pub spec fn are_consistent(entries: [Entry], rules: HouseRules) -> Bool {
  replayed(entries, rules) is not none
}

proof fn prefix_is_consistent(entries: [Entry], done: Int, rules: HouseRules) {
  require 0 <= done <= entries.size
  claim if are_consistent(entries, rules) { are_consistent(entries[..done], rules) }

  if done < entries.size {
    prefix_is_consistent(entries[..entries.size - 1], done, rules)
  }
}

fn Book.with_entry(self, entry: Entry, rules: HouseRules) -> Book? {
  var next = copy self
  next.apply(entry, rules) catch _ { return none }
  next
}

pub proof fn undisturbed_is_unchanged(
  entries: [Entry],
  done: Int,
  rules: HouseRules,
  record: Record,
) {
  require 0 <= done <= entries.size
  require every i in done..entries.size { not disturbs(entries[i], record) }
  claim if replayed(entries[..done], rules) is some(before)
      and replayed(entries, rules) is some(after) {
    is_unchanged(before, after, record)
  }

  if done < entries.size {
    undisturbed_is_unchanged(entries[..entries.size - 1], done, rules, record)
  }
}

// Whichever of two records is kept, the member has the same dates and the same guardian.
pub proof fn either_may_be_kept(book: Book, one: Entry, other: Entry, rules: HouseRules) {
  require facts.lines_rise(book.entries)
  require one.event == :duplicate_of(other.record), other.event == :duplicate_of(one.record)
  claim if book.with_entry(one, rules) is some(first)
      and book.with_entry(other, rules) is some(second) {
    (a, b) = (first.members[other.record], second.members[one.record])
    a.membership == b.membership and a.guardian == b.guardian
  }

  merge_gives(book, one, other.record, rules)
  merge_gives(book, other, one.record, rules)
  if one.record != other.record
      and book.members.has(one.record)
      and book.members.has(other.record) {
    share_no_line(book, one.record, other.record, rules)
    (x, y) = (book.members[one.record], book.members[other.record])
    duplicates.merge_ignores_order(x.membership, y.membership, rules)
  }
}

proof fn merge_gives(book: Book, entry: Entry, kept: Record, rules: HouseRules) {
  require entry.event == :duplicate_of(kept)
  claim if book.with_entry(entry, rules) is some(next) {
    kept != entry.record
      and book.members.get(kept) is some(a)
      and book.members.get(entry.record) is some(b)
      and next.members.get(kept) is some(merged)
      and merged.guardian == facts.later_of(a.guardian, b.guardian)
      and merged.membership == duplicates.merge(a.membership, b.membership, rules)
  }
}

proof fn share_no_line(book: Book, one: Record, other: Record, rules: HouseRules) {
  require facts.lines_rise(book.entries)
  require one != other, book.members.has(one), book.members.has(other)

  spec (a, b) = (book.members[one], book.members[other])
  claim a.membership.admitted.line != b.membership.admitted.line
  claim a.membership.seniority(rules).line != b.membership.seniority(rules).line
  claim a.guardian is none or a.guardian?.line != b.guardian?.line

  prove every line: Int {
    not (facts.is_their_line(book.entries, line, one)
      and facts.is_their_line(book.entries, line, other))
  }

  prove a.membership.has_start(a.membership.admitted)
  prove b.membership.has_start(b.membership.admitted)
  prove every absence in a.membership.absences { a.membership.has_start(absence.back) }
  prove every absence in b.membership.absences { b.membership.has_start(absence.back) }
}
