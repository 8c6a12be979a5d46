// Every member in the register, as of the last entry that was applied. member.stet says what an
// entry does to one of them, and this finds the records that it names.
part proofs/book

import time { Date }
import ./duplicates
import ./facts
import ./member {
  Member, could_have_joined, has_correction_to, lived_to_see, merge_keeps_records,
  records_stay_true,
}
import ./csv_file { BadLine }
import ./membership { Start }
import ./register { Entry, Record }
import ./rules { HouseRules }

pub type Book {
  pub readonly members: Map<Record, Member> = Map(),
  merged_into: Map<Record, Record> = Map(),
  pub readonly entries: ProofOnly<List<Entry>> = proof_only([]),  // All that have been applied.
}
  // The book has just the people whom the entries describe.
  claim every record: Record {
    match (@members.get(record), facts.person(@entries, record)) {
      (some(member), some(person)) => member.is_same_as(person)
      (none, none) => true
      else => false
    }
  }

  // Whatever is corrected or merged, nobody counts from before their birth or is their own
  // guardian.
  claim every _, member in @members { member.born <= member.membership.admitted.date }
  claim every record, member in @members {
    if member.guardian is some(named) { facts.kept_as(@entries, named.record) != record }
  }

  // Every entry is about a member. Whichever records were kept, they have the guardian who was
  // named last.
  claim every entry in @entries { @members.has(facts.kept_as(@entries, entry.record)) }
  claim every record, member in @members {
    if facts.lines_rise(@entries) { facts.is_named_last(member.guardian, @entries, record) }
  }

  // A member only ever counts from a line of their own.
  claim every record, member in @members {
    every start: Start {
      if member.membership.has_start(start) { facts.is_their_line(@entries, start.line, record) }
    }
  }

  // Each admission is kept under the record that the register entered it under.
  claim every _, member in @members { member.has_true_records(@entries) }

  // Following `merged_into` leads to the record that was kept.
  claim every record, _ in @merged_into { not @members.has(record) }
  claim every record: Record { not @merged_into.has(facts.kept_as(@entries, record)) }
  claim every record: Record {
    facts.kept_as(@entries, record)
      == if @merged_into.get(record) is some(kept) { facts.kept_as(@entries, kept) } else { record }
  }

pub fn Book.new() -> Book {
  claim result.entries.is_empty() and result.members.is_empty()
  claim every rules: HouseRules { result.is_replayed(rules) }

  Book {}
}

// The record under which this person is now kept, if theirs turned out to be a duplicate.
pub fn Book.current_record(self, record: Record) -> Record {
  claim result == facts.kept_as(@entries, record)

  var current = record
  while @merged_into.get(current) is some(kept) {
    invariant facts.kept_as(@entries, current) == facts.kept_as(@entries, record)

    current = kept
  }

  current
}

// Fails at the first entry that contradicts those before it.
pub fn Book.apply_all(edit self, entries: [Entry], rules: HouseRules) {
  claim if succeeds { @entries == old @entries + entries }
  claim if succeeds and (old self).is_replayed(rules) { @is_replayed(rules) }
  claim if (old self).is_replayed(rules) {
    succeeds == are_consistent(old @entries + entries, rules)
  }

  claim if (old self).follows(rules) { @follows(rules) }
  claim every record: Record {
    any entry in entries { disturbs(entry, record) } or is_unchanged(old self, self, record)
  }

  spec all = @entries + entries
  for at, entry in entries {
    invariant if (old self).is_replayed(rules) { @is_replayed(rules) }
    invariant @entries == old @entries + entries[..at]

    proof prefix_is_consistent(all, @entries.size + 1, rules)
    prove all[..@entries.size + 1] == @entries + [entry]
    @apply(entry, rules)
  }
}

fn Book.apply(edit self, entry: Entry, rules: HouseRules) {
  claim succeeds == (old self).allows(entry)
  claim if succeeds { @entries == old @entries + [entry] }
  claim if (old self).follows(rules) { @follows(rules) }
  claim every record: Record {
    disturbs(entry, record) or is_unchanged(old self, self, record)
  }

  claim if succeeds { keeps_corrections(old self, entry, self) }

  member = @member_after(entry, rules)
  proof others_still_fit(self, entry)
  if entry.event is :duplicate_of(kept) {
    proof merge_fits(self, entry, kept, member, rules)
    @members[kept] = member
    _ = @members.swap_remove(entry.record)
    @merged_into[entry.record] = kept
  } else {
    proof change_fits(self, entry, member, rules)
    @members[entry.record] = member
  }

  @entries = proof_only(@entries + [entry])
}

// The person whom this entry is about, as it leaves them.
fn Book.member_after(self, entry: Entry, rules: HouseRules) -> Member {
  claim succeeds == @allows(entry)

  match entry.event {
    :admitted(name, born, guardian) => @admit(entry, name, born, guardian)
    :left(why) => @find_living(entry).after_leaving(entry, why)
    :readmitted => @find_living(entry).after_readmission(entry)
    :died => @find_living(entry).after_death(entry)
    :guardian_named(guardian) => {
      @check_guardian(entry, guardian)
      @find_living(entry).with_guardian(entry, guardian)
    }
    :corrected(admitted) => @find(entry, entry.record).after_correction(entry, admitted)
    :duplicate_of(kept) => @merged(entry, kept, rules)
  }
}

fn Book.merged(self, entry: Entry, kept: Record, rules: HouseRules) -> Member {
  if kept == entry.record { fail entry.refusal("can't be a duplicate of itself") }

  merged = @find(entry, kept).after_merge(entry, kept, @find(entry, entry.record), rules)
  if @is_guardian_of(kept, entry.record) or @is_guardian_of(entry.record, kept) {
    fail entry.refusal("can't be record {kept}, since one is the other's guardian")
  }

  merged
}

fn Book.is_guardian_of(self, guardian: Record, child: Record) -> Bool {
  member = @members[child]
  member.guardian is some(named) and @current_record(named.record) == guardian
    or member.guardian_on_record is some(named) and @current_record(named) == guardian
}

fn Book.find(self, entry: Entry, record: Record) -> read Member {
  if @merged_into.has(record) {
    reason = "record {record} was merged into record {@current_record(record)}"
    fail BadLine { line: entry.line, reason }
  }

  @members.get(record)
    else fail BadLine { line: entry.line, reason: "record {record} hasn't been admitted" }
}

fn Book.find_living(self, entry: Entry) -> read Member {
  member = @find(entry, entry.record)
  if member.died is some(date) { fail entry.refusal("died on {date}") }
  member
}

// Whether a guardian is active and of age changes with time, so each year's roll asks that.
fn Book.check_guardian(self, entry: Entry, guardian: Record) {
  if guardian == entry.record { fail entry.refusal("can't be their own guardian") }
  _ = @find(entry, guardian)
}

fn Book.admit(self, entry: Entry, name: Str, born: Date, guardian: Record?) -> Member {
  if @members.has(entry.record) or @merged_into.has(entry.record) {
    fail entry.refusal("is already in use")
  }

  member = Member.admitted_by(entry, name, born)
  named = guardian else return member
  @check_guardian(entry, named)
  member.with_guardian(entry, named)
}

// The terms in which the claims describe a book.

// Whether each member's dates are those that the entries give them under these house rules.
pub spec fn Book.follows(self, rules: HouseRules) -> Bool {
  every record, member in @members {
    facts.is_membership(member.membership, @entries, record, rules)
  }
}

// Whether this is the very book that its entries make.
pub spec fn Book.is_replayed(self, rules: HouseRules) -> Bool {
  identical(replayed(@entries, rules), some(self))
}

// Whether an entry breaks this record's membership or corrects its dates.
pub spec fn disturbs(entry: Entry, record: Record) -> Bool {
  match entry.event {
    :admitted(_, _, _) | :guardian_named(_) => false
    :left(_) | :readmitted | :died | :corrected(_) => entry.record == record
    :duplicate_of(kept) => entry.record == record or kept == record
  }
}

pub spec fn is_unchanged(before: Book, after: Book, record: Record) -> Bool {
  earlier = before.members.get(record) else return true
  after.members.get(record) is some(later)
    and later.membership == earlier.membership
    and later.died == earlier.died
}

// Whether this entry can come next. A book that refused every entry would meet the other claims.
spec fn Book.allows(self, entry: Entry) -> Bool {
  if entry.event is :admitted(_, born, guardian) {
    return not @members.has(entry.record)
      and facts.kept_as(@entries, entry.record) == entry.record
      and born <= entry.date
      and if guardian is some(named) { @members.has(named) }
  }

  member = @members.get(entry.record) else return false
  dates = member.membership
  match entry.event {
    :admitted(_, _, _) => false
    :left(_) => member.died is none and dates.departure is none
    :readmitted => member.died is none and dates.departure is not none
    :died => member.died is none
    :guardian_named(named) => member.died is none and named != entry.record and @members.has(named)
    :corrected(date) => date <= entry.date and could_have_joined(member, date)
    :duplicate_of(kept) => kept != entry.record
      and @members.get(kept) is some(other)
      and lived_to_see(member, other.membership)
      and lived_to_see(other, dates)
      and other.born <= dates.admitted.date
      and not @has_named(member, kept)
      and not @has_named(other, entry.record)
  }
}

spec fn Book.has_named(self, child: Member, guardian: Record) -> Bool {
  child.guardian is some(named) and facts.kept_as(@entries, named.record) == guardian
    or child.guardian_on_record is some(named) and facts.kept_as(@entries, named) == guardian
}

// A merge keeps the corrections that stand under both records. Those of the admission that it
// passes over then stand for good, since a later correction is of the admission that counts.
spec fn keeps_corrections(before: Book, entry: Entry, after: Book) -> Bool {
  every record, member in after.members {
    every date: Date {
      if entry.event == :duplicate_of(record) {
        member.stands_corrected_to(date)
          == (before.has_corrected(record, date) or before.has_corrected(entry.record, date))
      } else {
        has_correction_to(date, member.other_corrections)
          == (before.members.get(record) is some(earlier)
            and has_correction_to(date, earlier.other_corrections))
      }
    }
  }
}

spec fn Book.has_corrected(self, record: Record, date: Date) -> Bool {
  @members.get(record) is some(member) and member.stands_corrected_to(date)
}
