// What the register says about each member, as of the last entry that was applied.
part proofs/book

import time { Date }
import ./duplicates
import ./facts
import ./membership { Absence, Departure, Membership, Start, starts_rise }
import ./register { BadEntry, Entry, Record }
import ./rules { HouseRules }

pub data Member {
  name: Text,
  born: Date,
  membership: Membership,

  // The record whose admission counts. After a merge, that may not be the one that was kept.
  admitted_under: Record,

  guardian: Naming? = none,

  // The kept record's guardian, or else the duplicate's. The member can't be merged with them, even
  // if another record named someone else later.
  guardian_on_record: Record? = none,

  died: Date? = none,
  merges: List<Merge> = [],
  other_corrections: List<OtherCorrection> = [],
}
  // Nobody joins or returns after their death. That rests on the entries' being in date order.
  where if died is some(date) { membership.latest_start().date <= date }

// A guardian's record, and the line of the register that named them.
pub data Naming { record: Record, line: Int }

// The finding that two records were the same person. The admission that then counted was entered
// under `admitted_under`, which may be a third record that was merged earlier.
pub data Merge { date: Date, kept: Record, duplicate: Record, admitted_under: Record }

// A correction to another admission than the one that the member counts from.
pub type OtherCorrection =
  | before_merge(record: Record, recorded: Date, corrected: Date)
  | of_uncounted_time(corrected: Date)

pub type Book {
  pub readonly members: Map<Record, Member> = Map(),
  merged_into: Map<Record, Record> = Map(),
  pub readonly entries: ProofOnly<List<Entry>> = proof_only([]),  // All that have been applied.
}
  // The book has just the people whom the entries describe.
  claim every record: Record {
    match (@members.get(record), facts.person(@entries, record)) {
      (some(member), some(person)) => member.is_same_as(person)
      (none, none) => true
      else => false
    }
  }

  // Whatever is corrected or merged, nobody counts from before their birth or is their own
  // guardian.
  claim every _, member in @members { member.born <= member.membership.admitted.date }
  claim every record, member in @members {
    if member.guardian is some(named) { facts.kept_as(@entries, named.record) != record }
  }

  // Every entry is about a member. Whichever records were kept, they have the guardian who was
  // named last.
  claim every entry in @entries { @members.has(facts.kept_as(@entries, entry.record)) }
  claim every record, member in @members {
    if facts.lines_rise(@entries) { facts.is_named_last(member.guardian, @entries, record) }
  }

  // A member only ever counts from a line of their own.
  claim every record, member in @members {
    every start: Start {
      if member.membership.has_start(start) { facts.is_their_line(@entries, start.line, record) }
    }
  }

  // Each admission is kept under the record that the register entered it under.
  claim every _, member in @members { member.has_true_records(@entries) }

  // Following `merged_into` leads to the record that was kept.
  claim every record, _ in @merged_into { not @members.has(record) }
  claim every record: Record { not @merged_into.has(facts.kept_as(@entries, record)) }
  claim every record: Record {
    facts.kept_as(@entries, record)
      == if @merged_into.get(record) is some(kept) { facts.kept_as(@entries, kept) } else { record }
  }

spec fn Member.is_same_as(self, person: facts.Person) -> Bool {
  (@name, @born, @died) == (person.name, person.born, person.died)
    and (@guardian, @guardian_on_record) == (person.guardian, person.guardian_on_record)
    and (@membership.departure is not none) == person.is_away
    and @merges.is_empty() != person.has_merged
    and (person.has_left or @membership.is_unbroken())
    and (person.was_corrected
      or @membership.corrected_from is none and @other_corrections.is_empty())
    and person.earliest.date <= @membership.admitted.date
    and person.earliest.line <= @membership.admitted.line
    and every left in @membership.earlier_departures {
      person.has_left
        and person.has_merged
        and person.unbroken_since is none
        and person.earliest.date <= left
    }
    and if person.unbroken_since is some(start) {
      @membership.is_unbroken() and @membership.admitted == start
    }
}

// This covers the admission that counts, and any other that was corrected.
spec fn Member.has_true_records(self, entries: [Entry]) -> Bool {
  opaque
  facts.was_admitted(entries, @admitted_under, facts.first_recorded(@membership))
    and every other in @other_corrections {
      if other is :before_merge(record, recorded, _) {
        facts.was_admitted(entries, record, recorded)
      }
    }
}

// Whether each member's dates are those that the entries give them under these house rules.
pub spec fn Book.follows(self, rules: HouseRules) -> Bool {
  every record, member in @members {
    facts.is_membership(member.membership, @entries, record, rules)
  }
}

pub fn Book.new() -> Book {
  claim result.entries.is_empty() and result.members.is_empty()
  claim every rules: HouseRules { result.is_replayed(rules) }

  Book {}
}

// The record under which this person is now kept, if theirs turned out to be a duplicate.
pub fn Book.current_record(self, record: Record) -> Record {
  claim result == facts.kept_as(@entries, record)

  var current = record
  while @merged_into.get(current) is some(kept) {
    invariant facts.kept_as(@entries, current) == facts.kept_as(@entries, record)

    current = kept
  }

  current
}

pub fn Member.is_active(self) -> Bool { @died is none and @membership.departure is none }

// The date of each of their admissions that stands corrected, under any of their records.
pub fn Member.corrected_dates(self) -> List<Date> {
  claim every date: Date { result.has(date) == @stands_corrected_to(date) }

  var dates = List<Date>()
  for correction in @other_corrections {
    if correction is :before_merge(_, _, date) { dates.push(date) }
  }

  if @membership.corrected_from is not none { dates.push(@membership.admitted.date) }
  dates
}

pub spec fn Member.stands_corrected_to(self, date: Date) -> Bool {
  @membership.corrected_from is not none and @membership.admitted.date == date
    or has_correction_to(date, @other_corrections)
}

spec fn has_correction_to(date: Date, others: [OtherCorrection]) -> Bool {
  any other in others {
    other is :before_merge(_, _, corrected) and corrected == date
  }
}

// Whether an entry breaks this record's membership or corrects its dates.
pub spec fn disturbs(entry: Entry, record: Record) -> Bool {
  match entry.event {
    :admitted(_, _, _) | :guardian_named(_) => false
    :left(_) | :readmitted | :died | :corrected(_) => entry.record == record
    :duplicate_of(kept) => entry.record == record or kept == record
  }
}

pub spec fn is_unchanged(before: Book, after: Book, record: Record) -> Bool {
  earlier = before.members.get(record) else return true
  after.members.get(record) is some(later)
    and later.membership == earlier.membership
    and later.died == earlier.died
}

// Whether this is the very book that its entries make.
pub spec fn Book.is_replayed(self, rules: HouseRules) -> Bool {
  identical(replayed(@entries, rules), some(self))
}

// Fails at the first entry that contradicts those before it.
pub fn Book.apply_all(edit self, entries: [Entry], rules: HouseRules) {
  claim if succeeds { @entries == old @entries + entries }
  claim if succeeds and (old self).is_replayed(rules) { @is_replayed(rules) }
  claim if (old self).is_replayed(rules) {
    succeeds == are_consistent(old @entries + entries, rules)
  }

  claim if (old self).follows(rules) { @follows(rules) }
  claim every record: Record {
    any entry in entries { disturbs(entry, record) } or is_unchanged(old self, self, record)
  }

  spec all = @entries + entries
  for at, entry in entries {
    invariant if (old self).is_replayed(rules) { @is_replayed(rules) }
    invariant @entries == old @entries + entries[..at]

    proof prefix_is_consistent(all, @entries.size + 1, rules)
    prove all[..@entries.size + 1] == @entries + [entry]
    @apply(entry, rules)
  }
}

// Whether this entry can come next. A book that refused every entry would meet the other claims.
spec fn Book.allows(self, entry: Entry) -> Bool {
  if entry.event is :admitted(_, born, guardian) {
    return not @members.has(entry.record)
      and facts.kept_as(@entries, entry.record) == entry.record
      and born <= entry.date
      and if guardian is some(named) { @members.has(named) }
  }

  member = @members.get(entry.record) else return false
  dates = member.membership
  match entry.event {
    :admitted(_, _, _) => false
    :left(_) => member.died is none and dates.departure is none
    :readmitted => member.died is none and dates.departure is not none
    :died => member.died is none
    :guardian_named(named) => member.died is none and named != entry.record and @members.has(named)
    :corrected(date) => date <= entry.date and could_have_joined(member, date)
    :duplicate_of(kept) => kept != entry.record
      and @members.get(kept) is some(other)
      and lived_to_see(member, other.membership)
      and lived_to_see(other, dates)
      and other.born <= dates.admitted.date
      and not @has_named(member, kept)
      and not @has_named(other, entry.record)
  }
}

spec fn Book.has_named(self, child: Member, guardian: Record) -> Bool {
  child.guardian is some(named) and facts.kept_as(@entries, named.record) == guardian
    or child.guardian_on_record is some(named) and facts.kept_as(@entries, named) == guardian
}

spec fn could_have_joined(member: Member, date: Date) -> Bool {
  member.born <= date <= (member.died else date) and every left: Departure {
    if member.membership.has_departure(left) { date <= left.date }
  }
}

spec fn lived_to_see(member: Member, dates: Membership) -> Bool {
  died = member.died else return true
  every start: Start {
    if dates.has_start(start) { start.date <= died }
  }
}

// A merge keeps the corrections that stand under both records. Those of the admission that it
// passes over then stand for good, since a later correction is of the admission that counts.
spec fn keeps_corrections(before: Book, entry: Entry, after: Book) -> Bool {
  every record, member in after.members {
    every date: Date {
      if entry.event == :duplicate_of(record) {
        member.stands_corrected_to(date)
          == (before.has_corrected(record, date) or before.has_corrected(entry.record, date))
      } else {
        has_correction_to(date, member.other_corrections)
          == (before.members.get(record) is some(earlier)
            and has_correction_to(date, earlier.other_corrections))
      }
    }
  }
}

spec fn Book.has_corrected(self, record: Record, date: Date) -> Bool {
  @members.get(record) is some(member) and member.stands_corrected_to(date)
}

fn Book.apply(edit self, entry: Entry, rules: HouseRules) {
  claim succeeds == (old self).allows(entry)
  claim if succeeds { @entries == old @entries + [entry] }
  claim if (old self).follows(rules) { @follows(rules) }
  claim every record: Record {
    disturbs(entry, record) or is_unchanged(old self, self, record)
  }

  claim if succeeds and facts.lines_rise(old @entries) { keeps_corrections(old self, entry, self) }

  member = match entry.event {
    :admitted(name, born, guardian) => @admit(entry, name, born, guardian)
    :left(why) => @find_living(entry).after_leaving(entry, why)
    :readmitted => @find_living(entry).after_readmission(entry)
    :died => Member { ..@find_living(entry), died: entry.date }
    :guardian_named(guardian) => {
      @check_guardian(entry, guardian)
      @find_living(entry).with_guardian(entry, guardian)
    }
    :corrected(admitted) => @find(entry, entry.record).after_correction(entry, admitted)
    :duplicate_of(kept) => return @merge(entry, kept, rules)
  }

  // These two steps make the proof of `follows` quick.
  prove if @members.get(entry.record) is some(before) {
    facts.is_changed_by(entry, before.membership, member.membership)
  } else {
    entry.event is :admitted(_, _, _)
  }

  prove if @follows(rules) {
    facts.is_membership(member.membership, @entries + [entry], entry.record, rules)
  }

  prove facts.person(@entries + [entry], entry.record) is some(person) and member.is_same_as(person)
  prove member.born <= member.membership.admitted.date

  // Only a merge changes which corrections stand under other admissions.
  prove every date: Date {
    has_correction_to(date, member.other_corrections)
      == (@members.get(entry.record) is some(earlier)
        and has_correction_to(date, earlier.other_corrections))
  }

  proof records_stay_true(@entries, entry)
  prove member.has_true_records(@entries + [entry])

  // Each of the member's starts is on this line, or on one that was theirs already.
  prove facts.is_their_line(@entries + [entry], entry.line, entry.record)
  prove every line: Int {
    every record: Record {
      if facts.is_their_line(@entries, line, record) {
        facts.is_their_line(@entries + [entry], line, record)
      }
    }
  }

  prove every start: Start {
    if member.membership.has_start(start) {
      facts.is_their_line(@entries + [entry], start.line, entry.record)
    }
  }

  @members[entry.record] = member
  @entries = proof_only(@entries + [entry])
}

fn Book.merge(edit self, entry: Entry, kept: Record, rules: HouseRules) {
  proved require entry.event == :duplicate_of(kept)
  claim succeeds == (old self).allows(entry)
  claim if (old self).follows(rules) { @follows(rules) }
  claim if succeeds and facts.lines_rise(old @entries) { keeps_corrections(old self, entry, self) }

  if kept == entry.record { fail refusal(entry, "can't be a duplicate of itself") }

  merged = @find(entry, kept).after_merge(entry, kept, @find(entry, entry.record), rules)
  if @is_guardian_of(kept, entry.record) or @is_guardian_of(entry.record, kept) {
    fail refusal(entry, "can't be record {kept}, since one is the other's guardian")
  }

  proof merge_keeps_records(@members[kept], @members[entry.record], entry, kept, rules, @entries)
  proof records_stay_true(@entries, entry)
  prove merged.has_true_records(@entries + [entry])
  proof facts.lines_follow_a_merge(@entries, entry, kept)
  spec (own, other) = (@members[kept].guardian, @members[entry.record].guardian)
  proof facts.namings_follow_a_merge(@entries, entry, kept, own, other)
  proof if facts.lines_rise(@entries) { share_no_line(self, kept, entry.record, rules) }
  prove if facts.lines_rise(@entries + [entry]) { facts.lines_rise(@entries) }

  @members[kept] = merged
  _ = @members.swap_remove(entry.record)
  @merged_into[entry.record] = kept
  @entries = proof_only(@entries + [entry])
}

fn Book.is_guardian_of(self, guardian: Record, child: Record) -> Bool {
  member = @members[child]
  member.guardian is some(named) and @current_record(named.record) == guardian
    or member.guardian_on_record is some(named) and @current_record(named) == guardian
}

fn refusal(entry: Entry, problem: Str) -> BadEntry {
  BadEntry { line: entry.line, reason: "record {entry.record} {problem}" }
}

fn Book.find(self, entry: Entry, record: Record) -> read Member {
  if @merged_into.has(record) {
    reason = "record {record} was merged into record {@current_record(record)}"
    fail BadEntry { line: entry.line, reason }
  }

  @members.get(record)
    else fail BadEntry { line: entry.line, reason: "record {record} hasn't been admitted" }
}

fn Book.find_living(self, entry: Entry) -> read Member {
  member = @find(entry, entry.record)
  if member.died is some(date) { fail refusal(entry, "died on {date}") }
  member
}

// Whether a guardian is active and of age changes with time, so each year's roll asks that.
fn Book.check_guardian(self, entry: Entry, guardian: Record) {
  if guardian == entry.record { fail refusal(entry, "can't be their own guardian") }
  _ = @find(entry, guardian)
}

fn Book.admit(self, entry: Entry, name: Str, born: Date, guardian: Record?) -> Member {
  if @members.has(entry.record) or @merged_into.has(entry.record) {
    fail refusal(entry, "is already in use")
  }

  if entry.date < born { fail refusal(entry, "can't be admitted before their birth") }

  admitted = Start { date: entry.date, line: entry.line }
  member = Member { name, born, membership: Membership { admitted }, admitted_under: entry.record }
  named = guardian else return member
  @check_guardian(entry, named)
  member.with_guardian(entry, named)
}

fn Member.with_guardian(self, entry: Entry, record: Record) -> Member {
  Member { ..self, guardian: Naming { record, line: entry.line }, guardian_on_record: record }
}

fn Member.after_leaving(self, entry: Entry, why: register.Leaving) -> Member {
  if @membership.departure is some(left) {
    fail refusal(entry, "already {left.why.name} on {left.date}")
  }

  departure = Departure { date: entry.date, why }
  Member { ..self, membership: Membership { ..@membership, departure } }
}

fn Member.after_readmission(self, entry: Entry) -> Member {
  left = @membership.departure else fail refusal(entry, "hasn't left, so can't be readmitted")
  absence = Absence { left, back: Start { date: entry.date, line: entry.line } }
  absences = @membership.absences + [absence]
  Member { ..self, membership: Membership { ..@membership, absences, departure: none } }
}

fn Member.after_correction(self, entry: Entry, date: Date) -> Member {
  claim succeeds == (date <= entry.date and could_have_joined(self, date))
  claim if succeeds and entry.event == :corrected(date) {
    facts.is_changed_by(entry, @membership, result.membership)
  }

  claim if succeeds {
    every person: facts.Person {
      if @is_same_as(person) { result.is_same_as(facts.corrected(person, date)) }
    }
  }

  proof starts_rise(@membership)
  if date < @born { fail refusal(entry, "can't be admitted before their birth") }
  if date > entry.date {
    fail refusal(entry, "can't be admitted later than this correction")
  }

  if @membership.first_departure() is some(left) and date > left.date {
    fail refusal(entry, "can't be admitted after they {left.why.name} on {left.date}")
  }

  if @died is some(died) and date > died {
    fail refusal(entry, "can't be admitted after they died on {died}")
  }

  // Such a date belongs to time that doesn't count, and applying it would credit the days away.
  if @membership.earlier_departures.any(left => date < left) {
    return Member { ..self, other_corrections: @other_corrections + [:of_uncounted_time(date)] }
  }

  first_recorded = @membership.corrected_from else @membership.admitted.date
  membership = Membership {
    ..@membership,
    admitted: Start { ..@membership.admitted, date },
    corrected_from: if date == first_recorded { none } else { first_recorded },
  }

  Member { ..self, membership }
}

fn Member.after_merge(
  self,
  entry: Entry,
  kept: Record,
  duplicate: Member,
  rules: HouseRules,
) -> Member {
  claim if succeeds {
    duplicates.is_merged(result.membership, @membership, duplicate.membership, rules)
  }

  claim if succeeds and @born <= @membership.admitted.date {
    result.born <= result.membership.admitted.date
  }

  claim if succeeds {
    result.guardian == facts.later_of(@guardian, duplicate.guardian)
  }

  claim if succeeds and @membership.admitted != duplicate.membership.admitted {
    every date: Date {
      result.stands_corrected_to(date)
        == (@stands_corrected_to(date) or duplicate.stands_corrected_to(date))
    }
  }

  claim succeeds
    == (lived_to_see(self, duplicate.membership)
      and lived_to_see(duplicate, @membership)
      and @born <= duplicate.membership.admitted.date)
  claim if succeeds {
    every first: facts.Person {
      every second: facts.Person {
        if @is_same_as(first) and duplicate.is_same_as(second) {
          result.is_same_as(facts.as_one(first, second))
        }
      }
    }
  }

  claim if succeeds {
    every start: Start {
      if result.membership.has_start(start) {
        @membership.has_start(start) or duplicate.membership.has_start(start)
      }
    }
  }

  if @died_before(duplicate) or duplicate.died_before(self) {
    fail refusal(entry, "can't be record {kept}, since one was admitted after the other died")
  }

  if duplicate.membership.admitted.date < @born {
    fail refusal(entry, "can't be record {kept}, who was born after its admission")
  }

  counted = duplicates.counted(@membership, duplicate.membership, rules)
  membership = duplicates.merge(@membership, duplicate.membership, rules)

  proof if @membership.is_unbroken() {
    duplicates.unbroken_member_loses_nothing(membership, @membership, duplicate.membership, rules)
  }

  proof if duplicate.membership.is_unbroken() {
    duplicates.unbroken_member_loses_nothing(membership, duplicate.membership, @membership, rules)
  }

  proof duplicates.earlier_departures_are_real(membership, @membership, duplicate.membership, rules)
  other_corrections =
    @corrections_besides(membership.admitted) + duplicate.corrections_besides(membership.admitted)
  admitted_under = if counted is :kept { @admitted_under } else { duplicate.admitted_under }
  prove membership.corrected_from == @membership.corrected_from
    or membership.corrected_from == duplicate.membership.corrected_from
  merge = Merge { date: entry.date, kept, duplicate: entry.record, admitted_under }
  Member {
    ..self,
    membership,
    admitted_under,
    guardian: named_last(@guardian, duplicate.guardian),
    guardian_on_record: @guardian_on_record else duplicate.guardian_on_record,
    died: @died else duplicate.died,
    merges: @merges + duplicate.merges + [merge],
    other_corrections,
  }
}

fn named_last(one: Naming?, other: Naming?) -> Naming? {
  (some(a), some(b)) = (one, other) else return one else other
  if a.line < b.line { b } else { a }
}

// This record's corrections, apart from any to the admission that counts after a merge.
fn Member.corrections_besides(self, counted: Start) -> List<OtherCorrection> {
  claim result.is_empty()
    or not @other_corrections.is_empty()
    or @membership.corrected_from is not none

  admitted = @membership.admitted
  if admitted != counted and @membership.corrected_from is some(recorded) {
    return @other_corrections + [:before_merge(@admitted_under, recorded, admitted.date)]
  }

  @other_corrections
}

fn Member.died_before(self, other: Member) -> Bool {
  claim result != lived_to_see(self, other.membership)

  proof starts_rise(other.membership)
  @died is some(date) and date < other.membership.latest_start().date
}
