// What the register says about one person, and what each kind of entry does to that.
part proofs/member

import time { Date }
import ./duplicates
import ./facts
import ./membership { Absence, Departure, Membership, Start, starts_rise }
import ./register { Entry, Leaving, Record }
import ./rules { HouseRules }

pub data Member {
  name: Text,
  born: Date,
  membership: Membership,

  // The record whose admission counts. After a merge, that may not be the one that was kept.
  admitted_under: Record,

  guardian: Naming? = none,

  // The kept record's guardian, or else the duplicate's. The member can't be merged with them, even
  // if another record named someone else later.
  guardian_on_record: Record? = none,

  died: Date? = none,
  merges: List<Merge> = [],
  other_corrections: List<OtherCorrection> = [],
}
  // Nobody joins or returns after their death. That rests on the entries' being in date order.
  where if died is some(date) { membership.latest_start().date <= date }

// A guardian's record, and the line of the register that named them.
pub data Naming { record: Record, line: Int }

// The finding that two records were the same person. The admission that then counted was entered
// under `admitted_under`, which may be a third record that was merged earlier.
pub data Merge { date: Date, kept: Record, duplicate: Record, admitted_under: Record }

// A correction to another admission than the one that the member counts from.
pub type OtherCorrection =
  | before_merge(record: Record, recorded: Date, corrected: Date)
  | of_uncounted_time(corrected: Date)

pub fn Member.is_active(self) -> Bool { @died is none and @membership.departure is none }

// The date of each of their admissions that stands corrected, under any of their records.
pub fn Member.corrected_dates(self) -> List<Date> {
  claim every date: Date { result.has(date) == @stands_corrected_to(date) }

  var dates = List<Date>()
  for correction in @other_corrections {
    if correction is :before_merge(_, _, date) { dates.push(date) }
  }

  if @membership.corrected_from is not none { dates.push(@membership.admitted.date) }
  dates
}

pub fn Member.admitted_by(entry: Entry, name: Str, born: Date) -> Member {
  if entry.date < born { fail entry.refusal("can't be admitted before their birth") }

  admitted = Start { date: entry.date, line: entry.line }
  Member { name, born, membership: Membership { admitted }, admitted_under: entry.record }
}

pub fn Member.with_guardian(self, entry: Entry, record: Record) -> Member {
  Member { ..self, guardian: Naming { record, line: entry.line }, guardian_on_record: record }
}

pub fn Member.after_leaving(self, entry: Entry, why: Leaving) -> Member {
  if @membership.departure is some(left) {
    fail entry.refusal("already {left.why.name} on {left.date}")
  }

  departure = Departure { date: entry.date, why }
  Member { ..self, membership: Membership { ..@membership, departure } }
}

pub fn Member.after_readmission(self, entry: Entry) -> Member {
  left = @membership.departure else fail entry.refusal("hasn't left, so can't be readmitted")
  absence = Absence { left, back: Start { date: entry.date, line: entry.line } }
  absences = @membership.absences + [absence]
  Member { ..self, membership: Membership { ..@membership, absences, departure: none } }
}

pub fn Member.after_death(self, entry: Entry) -> Member { Member { ..self, died: entry.date } }

pub fn Member.after_correction(self, entry: Entry, date: Date) -> Member {
  claim succeeds == (date <= entry.date and could_have_joined(self, date))
  claim if succeeds and entry.event == :corrected(date) {
    facts.is_changed_by(entry, @membership, result.membership)
  }

  claim if succeeds {
    every person: facts.Person {
      if @is_same_as(person) { result.is_same_as(facts.corrected(person, date)) }
    }
  }

  proof starts_rise(@membership)
  if date < @born { fail entry.refusal("can't be admitted before their birth") }
  if date > entry.date {
    fail entry.refusal("can't be admitted later than this correction")
  }

  if @membership.first_departure() is some(left) and date > left.date {
    fail entry.refusal("can't be admitted after they {left.why.name} on {left.date}")
  }

  if @died is some(died) and date > died {
    fail entry.refusal("can't be admitted after they died on {died}")
  }

  // Such a date belongs to time that doesn't count, and applying it would credit the days away.
  if @membership.earlier_departures.any(left => date < left) {
    return Member { ..self, other_corrections: @other_corrections + [:of_uncounted_time(date)] }
  }

  first_recorded = @membership.corrected_from else @membership.admitted.date
  membership = Membership {
    ..@membership,
    admitted: Start { ..@membership.admitted, date },
    corrected_from: if date == first_recorded { none } else { first_recorded },
  }

  Member { ..self, membership }
}

pub fn Member.after_merge(
  self,
  entry: Entry,
  kept: Record,
  duplicate: Member,
  rules: HouseRules,
) -> Member {
  claim if succeeds {
    duplicates.is_merged(result.membership, @membership, duplicate.membership, rules)
  }

  claim if succeeds and @born <= @membership.admitted.date {
    result.born <= result.membership.admitted.date
  }

  claim if succeeds {
    result.guardian == facts.later_of(@guardian, duplicate.guardian)
  }

  claim if succeeds {
    every date: Date {
      result.stands_corrected_to(date)
        == (@stands_corrected_to(date) or duplicate.stands_corrected_to(date))
    }
  }

  claim succeeds
    == (lived_to_see(self, duplicate.membership)
      and lived_to_see(duplicate, @membership)
      and @born <= duplicate.membership.admitted.date)
  claim if succeeds {
    every first: facts.Person {
      every second: facts.Person {
        if @is_same_as(first) and duplicate.is_same_as(second) {
          result.is_same_as(facts.as_one(first, second))
        }
      }
    }
  }

  claim if succeeds {
    every start: Start {
      if result.membership.has_start(start) {
        @membership.has_start(start) or duplicate.membership.has_start(start)
      }
    }
  }

  if @died_before(duplicate) or duplicate.died_before(self) {
    fail entry.refusal("can't be record {kept}, since one was admitted after the other died")
  }

  if duplicate.membership.admitted.date < @born {
    fail entry.refusal("can't be record {kept}, who was born after its admission")
  }

  membership = duplicates.merge(@membership, duplicate.membership, rules)
  proof merged_dates_fit(membership, self, duplicate, rules)

  // One admission counts, and a correction to the other is now one of the other corrections.
  counted = duplicates.counted(@membership, duplicate.membership, rules)
  (admitted_under, other_corrections) = match counted {
    :kept => (@admitted_under, @other_corrections + duplicate.all_corrections())
    :duplicate => (duplicate.admitted_under, @all_corrections() + duplicate.other_corrections)
  }

  merge = Merge { date: entry.date, kept, duplicate: entry.record, admitted_under }
  Member {
    ..self,
    membership,
    admitted_under,
    guardian: named_last(@guardian, duplicate.guardian),
    guardian_on_record: @guardian_on_record else duplicate.guardian_on_record,
    died: @died else duplicate.died,
    merges: @merges + duplicate.merges + [merge],
    other_corrections,
  }
}

fn named_last(one: Naming?, other: Naming?) -> Naming? {
  (some(a), some(b)) = (one, other) else return one else other
  if a.line < b.line { b } else { a }
}

// This record's corrections, as they're kept once a merge has passed over its admission.
fn Member.all_corrections(self) -> List<OtherCorrection> {
  claim result.is_empty()
    or not @other_corrections.is_empty()
    or @membership.corrected_from is not none

  recorded = @membership.corrected_from else return @other_corrections
  @other_corrections + [:before_merge(@admitted_under, recorded, @membership.admitted.date)]
}

fn Member.died_before(self, other: Member) -> Bool {
  claim result != lived_to_see(self, other.membership)

  proof starts_rise(other.membership)
  @died is some(date) and date < other.membership.latest_start().date
}

// What the claims say of a member. These share no code with the functions above.

pub spec fn Member.is_same_as(self, person: facts.Person) -> Bool {
  (@name, @born, @died) == (person.name, person.born, person.died)
    and (@guardian, @guardian_on_record) == (person.guardian, person.guardian_on_record)
    and (@membership.departure is not none) == person.is_away
    and @merges.is_empty() != person.has_merged
    and (person.has_left or @membership.is_unbroken())
    and (person.was_corrected
      or @membership.corrected_from is none and @other_corrections.is_empty())
    and person.earliest.date <= @membership.admitted.date
    and person.earliest.line <= @membership.admitted.line
    and every left in @membership.earlier_departures {
      person.has_left
        and person.has_merged
        and person.unbroken_since is none
        and person.earliest.date <= left
    }
    and if person.unbroken_since is some(start) {
      @membership.is_unbroken() and @membership.admitted == start
    }
}

// This covers the admission that counts, and any other that was corrected.
pub spec fn Member.has_true_records(self, entries: [Entry]) -> Bool {
  opaque
  facts.was_admitted(entries, @admitted_under, facts.first_recorded(@membership))
    and every other in @other_corrections {
      if other is :before_merge(record, recorded, _) {
        facts.was_admitted(entries, record, recorded)
      }
    }
}

pub spec fn Member.stands_corrected_to(self, date: Date) -> Bool {
  @membership.corrected_from is not none and @membership.admitted.date == date
    or has_correction_to(date, @other_corrections)
}

pub spec fn has_correction_to(date: Date, others: [OtherCorrection]) -> Bool {
  any other in others {
    other is :before_merge(_, _, corrected) and corrected == date
  }
}

pub spec fn could_have_joined(member: Member, date: Date) -> Bool {
  member.born <= date <= (member.died else date) and every left: Departure {
    if member.membership.has_departure(left) { date <= left.date }
  }
}

pub spec fn lived_to_see(member: Member, dates: Membership) -> Bool {
  died = member.died else return true
  every start: Start {
    if dates.has_start(start) { start.date <= died }
  }
}
