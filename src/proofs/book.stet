// Why each entry keeps the book's claims true, and how two books compare that were built
// separately, such as those of two years.
part of book

// What the book's claims ask of one member.
spec fn fits(member: Member, record: Record, entries: [Entry]) -> Bool {
  facts.person(entries, record) is some(person)
    and member.is_same_as(person)
    and member.born <= member.membership.admitted.date
    and member.has_true_records(entries)
    and if member.guardian is some(named) { facts.kept_as(entries, named.record) != record }
    and if facts.lines_rise(entries) { facts.is_named_last(member.guardian, entries, record) }
    and every start: Start {
      if member.membership.has_start(start) { facts.is_their_line(entries, start.line, record) }
    }
}

// After any entry but a merge, its member fits the longer register.
proof fn change_fits(book: Book, entry: Entry, member: Member, rules: HouseRules) {
  require entry.event is not :duplicate_of(_)
  require book.member_after(entry, rules) returns changed and identical(changed, member)

  spec (record, entries) = (entry.record, book.entries + [entry])
  claim fits(member, record, entries)
  claim if book.follows(rules) {
    facts.is_membership(member.membership, entries, record, rules)
  }

  claim disturbs(entry, record)
    or if book.members.get(record) is some(earlier) {
      member.membership == earlier.membership and member.died == earlier.died
    }

  // Only a merge changes which corrections stand under other admissions.
  claim every date: Date {
    has_correction_to(date, member.other_corrections)
      == (book.members.get(record) is some(earlier)
        and has_correction_to(date, earlier.other_corrections))
  }

  // This step makes the proof of `is_membership` quick.
  prove if book.members.get(record) is some(before) {
    facts.is_changed_by(entry, before.membership, member.membership)
  } else {
    entry.event is :admitted(_, _, _)
  }

  prove facts.person(entries, record) is some(person) and member.is_same_as(person)
  prove member.born <= member.membership.admitted.date
  records_stay_true(book.entries, entry)
  prove member.has_true_records(entries)
  prove if facts.lines_rise(entries) { facts.is_named_last(member.guardian, entries, record) }

  // Each of the member's starts is on this line, or on one that was theirs already.
  prove facts.is_their_line(entries, entry.line, record)
  prove every line: Int {
    if facts.is_their_line(book.entries, line, record) {
      facts.is_their_line(entries, line, record)
    }
  }

  prove every start: Start {
    if member.membership.has_start(start) { facts.is_their_line(entries, start.line, record) }
  }
}

// The same, after a merge.
proof fn merge_fits(book: Book, entry: Entry, kept: Record, member: Member, rules: HouseRules) {
  require entry.event == :duplicate_of(kept)
  require book.merged(entry, kept, rules) returns merged and identical(merged, member)

  spec entries = book.entries + [entry]
  claim fits(member, kept, entries)
  claim if book.follows(rules) { facts.is_membership(member.membership, entries, kept, rules) }

  (own, other) = (book.members[kept], book.members[entry.record])
  merge_keeps_records(own, other, entry, kept, rules, book.entries)
  records_stay_true(book.entries, entry)
  prove member.has_true_records(entries)
  prove facts.person(entries, kept) is some(person) and member.is_same_as(person)
  facts.lines_follow_a_merge(book.entries, entry, kept)
  facts.namings_follow_a_merge(book.entries, entry, kept, own.guardian, other.guardian)
  prove if facts.lines_rise(entries) { facts.lines_rise(book.entries) }
}

// Those whom an entry isn't about still fit.
proof fn others_still_fit(book: Book, entry: Entry) {
  require book.allows(entry)

  spec entries = book.entries + [entry]
  claim every record, member in book.members {
    record == entry.record or entry.event == :duplicate_of(record) or fits(member, record, entries)
  }

  records_stay_true(book.entries, entry)
  prove if facts.lines_rise(entries) { facts.lines_rise(book.entries) }
  if entry.event is :duplicate_of(kept) {
    facts.lines_follow_a_merge(book.entries, entry, kept)
    facts.namings_follow_a_merge(book.entries, entry, kept, none, none)
  }
}

spec fn replayed(entries: [Entry], rules: HouseRules) -> Book? {
  last = entries.last() else return Book {}
  (try replayed(entries[..entries.size - 1], rules)).with_entry(last, rules)
}

// Whether each entry is allowed after those before it.
pub spec fn are_consistent(entries: [Entry], rules: HouseRules) -> Bool {
  replayed(entries, rules) is not none
}

proof fn prefix_is_consistent(entries: [Entry], done: Int, rules: HouseRules) {
  require 0 <= done <= entries.size
  claim if are_consistent(entries, rules) { are_consistent(entries[..done], rules) }

  if done < entries.size {
    prefix_is_consistent(entries[..entries.size - 1], done, rules)
  }
}

fn Book.with_entry(self, entry: Entry, rules: HouseRules) -> Book? {
  var next = copy self
  next.apply(entry, rules) catch _ { return none }
  next
}

pub proof fn undisturbed_is_unchanged(
  entries: [Entry],
  done: Int,
  rules: HouseRules,
  record: Record,
) {
  require 0 <= done <= entries.size
  require every i in done..entries.size { not disturbs(entries[i], record) }
  claim if replayed(entries[..done], rules) is some(before)
      and replayed(entries, rules) is some(after) {
    is_unchanged(before, after, record)
  }

  if done < entries.size {
    undisturbed_is_unchanged(entries[..entries.size - 1], done, rules, record)
  }
}

// Whichever of two records is kept, the member has the same dates and the same guardian.
pub proof fn either_may_be_kept(book: Book, one: Entry, other: Entry, rules: HouseRules) {
  require facts.lines_rise(book.entries)
  require one.event == :duplicate_of(other.record), other.event == :duplicate_of(one.record)
  claim if book.with_entry(one, rules) is some(first)
      and book.with_entry(other, rules) is some(second) {
    (a, b) = (first.members[other.record], second.members[one.record])
    a.membership == b.membership and a.guardian == b.guardian
  }

  merge_gives(book, one, other.record, rules)
  merge_gives(book, other, one.record, rules)
  if one.record != other.record
      and book.members.has(one.record)
      and book.members.has(other.record) {
    share_no_line(book, one.record, other.record, rules)
    (x, y) = (book.members[one.record], book.members[other.record])
    duplicates.merge_ignores_order(x.membership, y.membership, rules)
  }
}

proof fn merge_gives(book: Book, entry: Entry, kept: Record, rules: HouseRules) {
  require entry.event == :duplicate_of(kept)
  claim if book.with_entry(entry, rules) is some(next) {
    kept != entry.record
      and book.members.get(kept) is some(a)
      and book.members.get(entry.record) is some(b)
      and next.members.get(kept) is some(merged)
      and merged.guardian == facts.later_of(a.guardian, b.guardian)
      and merged.membership == duplicates.merge(a.membership, b.membership, rules)
  }
}

proof fn share_no_line(book: Book, one: Record, other: Record, rules: HouseRules) {
  require facts.lines_rise(book.entries)
  require one != other, book.members.has(one), book.members.has(other)

  spec (a, b) = (book.members[one], book.members[other])
  claim a.membership.admitted.line != b.membership.admitted.line
  claim a.membership.seniority(rules).line != b.membership.seniority(rules).line
  claim a.guardian is none or a.guardian?.line != b.guardian?.line

  prove every line: Int {
    not (facts.is_their_line(book.entries, line, one)
      and facts.is_their_line(book.entries, line, other))
  }

  prove a.membership.has_start(a.membership.admitted)
  prove b.membership.has_start(b.membership.admitted)
  prove every absence in a.membership.absences { a.membership.has_start(absence.back) }
  prove every absence in b.membership.absences { b.membership.has_start(absence.back) }
}
