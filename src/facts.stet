// What a register says about each record, read straight from its entries. Only claims use this, and
// it shares no code with the Book that it describes.
import time { Date }
import ./duplicates
import ./member { Naming }
import ./membership { Departure, Membership, Start }
import ./register { Entry, Record }
import ./rules { HouseRules }

pub spec data Person {
  name: Text,
  born: Date,
  guardian: Naming?,
  guardian_on_record: Record?,

  // None of their records has an admission with an earlier date, or on an earlier line.
  earliest: Start,

  // Their first admission, as corrected, if they've never left under that record.
  unbroken_since: Start?,

  is_away: Bool = false,
  died: Date? = none,

  // Whether the register has such an entry, under any of their records.
  has_left: Bool = false,
  was_corrected: Bool = false,
  has_merged: Bool = false,
}

// Returns none for a record that was never admitted, or that turned out to be a duplicate.
pub spec fn person(entries: [Entry], record: Record) -> Person? {
  entry = entries.last() else return none
  earlier = entries[..entries.size - 1]
  if entry.event == :duplicate_of(record) {
    return as_one(try person(earlier, record), try person(earlier, entry.record))
  }

  if entry.record != record { return person(earlier, record) }
  if entry.event is :admitted(name, born, guardian) {
    return Person {
      name,
      born,
      guardian: naming_in(entry),
      guardian_on_record: guardian,
      earliest: start_of(entry),
      unbroken_since: start_of(entry),
    }
  }

  before = try person(earlier, record)
  match entry.event {
    :left(_) => Person { ..before, is_away: true, has_left: true, unbroken_since: none }
    :readmitted => Person { ..before, is_away: false }
    :died => Person { ..before, died: entry.date }
    :guardian_named(named) => Person {
      ..before,
      guardian: naming_in(entry),
      guardian_on_record: named,
    }
    :corrected(date) => corrected(before, date)
    :admitted(_, _, _) | :duplicate_of(_) => none
  }
}

pub spec fn corrected(before: Person, date: Date) -> Person {
  Person {
    ..before,
    was_corrected: true,

    // If they've left under one of several records, the date may be that of a later admission.
    earliest: if before.has_left and before.has_merged and before.earliest.date < date {
      before.earliest
    } else {
      Start { ..before.earliest, date }
    },
    unbroken_since: if before.unbroken_since is some(start) {
      Start { ..start, date }
    } else {
      none
    },
  }
}

pub spec fn as_one(kept: Person, duplicate: Person) -> Person {
  (a, b) = (kept.earliest, duplicate.earliest)
  Person {
    ..kept,
    guardian: later_of(kept.guardian, duplicate.guardian),
    guardian_on_record: kept.guardian_on_record else duplicate.guardian_on_record,
    earliest: Start {
      date: if b.date < a.date { b.date } else { a.date },
      line: min(a.line, b.line),
    },
    unbroken_since: unbroken_before(kept, duplicate) else unbroken_before(duplicate, kept),
    is_away: kept.is_away and duplicate.is_away,
    died: kept.died else duplicate.died,
    has_left: kept.has_left or duplicate.has_left,
    was_corrected: kept.was_corrected or duplicate.was_corrected,
    has_merged: true,
  }
}

pub spec fn later_of(kept: Naming?, duplicate: Naming?) -> Naming? {
  own = kept else return duplicate
  if duplicate is some(other) and other.line > own.line { other } else { own }
}

// One record's unbroken membership, if it began before the other record was admitted.
spec fn unbroken_before(own: Person, other: Person) -> Start? {
  start = try own.unbroken_since
  if start.rank() < (other.unbroken_since else other.earliest).rank() { start } else { none }
}

// Whether this line of the register is about this person, under any of their records.
pub spec fn is_their_line(entries: [Entry], line: Int, record: Record) -> Bool {
  any entry in entries {
    entry.line == line and kept_as(entries, entry.record) == record
  }
}

pub proof fn lines_follow_a_merge(entries: [Entry], merge: Entry, kept: Record) {
  require merge.event == :duplicate_of(kept)
  claim every line: Int {
    every record: Record {
      if is_their_line(entries, line, record) {
        is_their_line(entries + [merge], line, if record == merge.record { kept } else { record })
      }
    }
  }
}

pub spec fn was_admitted(entries: [Entry], record: Record, date: Date) -> Bool {
  any entry in entries {
    entry.event is :admitted(_, _, _) and entry.record == record and entry.date == date
  }
}

pub spec fn lines_rise(entries: [Entry]) -> Bool {
  every j, later in entries {
    every i in 0..j { entries[i].line < later.line }
  }
}

spec fn naming_in(entry: Entry) -> Naming? {
  match entry.event {
    :admitted(_, _, some(record)) | :guardian_named(record) => Naming { record, line: entry.line }
    else => none
  }
}

// Whether this is the guardian who is named on the latest line, under any of the person's records.
pub spec fn is_named_last(guardian: Naming?, entries: [Entry], record: Record) -> Bool {
  (guardian is none or is_theirs(guardian, entries, record)) and every entry in entries {
    if naming_in(entry) is not none and kept_as(entries, entry.record) == record {
      guardian is some(latest) and entry.line <= latest.line
    }
  }
}

spec fn is_theirs(guardian: Naming?, entries: [Entry], record: Record) -> Bool {
  any entry in entries {
    naming_in(entry) == guardian and kept_as(entries, entry.record) == record
  }
}

pub proof fn namings_follow_a_merge(
  entries: [Entry],
  merge: Entry,
  kept: Record,
  own: Naming?,
  other: Naming?,
) {
  require merge.event == :duplicate_of(kept), kept != merge.record
  claim if is_named_last(own, entries, kept) and is_named_last(other, entries, merge.record) {
    is_named_last(later_of(own, other), entries + [merge], kept)
  }

  claim every guardian: Naming? {
    every record: Record {
      if record != kept and record != merge.record and is_named_last(guardian, entries, record) {
        is_named_last(guardian, entries + [merge], record)
      }
    }
  }
}

pub spec fn is_active(entries: [Entry], record: Record) -> Bool {
  person(entries, record) is some(found) and not found.is_away and found.died is none
}

// The record under which this person is kept, after any number of merges.
pub spec fn kept_as(entries: [Entry], record: Record) -> Record {
  entry = entries.last() else return record
  before = kept_as(entries[..entries.size - 1], record)
  if entry.event is :duplicate_of(kept) and entry.record == before { kept } else { before }
}

// Whether the entries give this record these dates: its admission, its absences and any departure.
pub spec fn is_membership(
  now: Membership,
  entries: [Entry],
  record: Record,
  rules: HouseRules,
) -> Bool {
  entry = entries.last() else return false
  earlier = entries[..entries.size - 1]
  if entry.event == :duplicate_of(record) {
    return any kept: Membership {
      any duplicate: Membership {
        is_membership(kept, earlier, record, rules)
          and is_membership(duplicate, earlier, entry.record, rules)
          and duplicates.is_merged(now, kept, duplicate, rules)
      }
    }
  }

  if entry.record != record { return is_membership(now, earlier, record, rules) }
  if entry.event is :admitted(_, _, _) {
    return now.admitted == start_of(entry)
      and now.is_unbroken()
      and now.corrected_from is none
      and now.earlier_departures.is_empty()
  }

  any before: Membership {
    is_membership(before, earlier, record, rules) and is_changed_by(entry, before, now)
  }
}

pub spec fn start_of(entry: Entry) -> Start { Start { date: entry.date, line: entry.line } }

// What one of a record's own entries does to its dates.
pub spec fn is_changed_by(entry: Entry, before: Membership, after: Membership) -> Bool {
  has_same_admission =
    after.admitted == before.admitted and after.corrected_from == before.corrected_from
  after.earlier_departures == before.earlier_departures and match entry.event {
    :left(why) => has_same_admission
      and after.absences == before.absences
      and after.departure == Departure { date: entry.date, why }
    :readmitted => has_same_admission
      and after.absences.last() is some(absence)
      and after.absences == before.absences + [absence]
      and before.departure == absence.left
      and absence.back == start_of(entry)
      and after.departure is none
    :corrected(date) if any left in before.earlier_departures { date < left } => after == before
    :corrected(date) => after.admitted == Start { date, line: before.admitted.line }
      and first_recorded(after) == first_recorded(before)
      and after.corrected_from != date
      and after.absences == before.absences
      and after.departure == before.departure
    :died | :guardian_named(_) => after == before
    :admitted(_, _, _) | :duplicate_of(_) => false
  }
}

pub spec fn first_recorded(membership: Membership) -> Date {
  membership.corrected_from else membership.admitted.date
}
