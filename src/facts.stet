// What a register says about each record, read straight from its entries. Only claims use this, and
// it shares no code with the Book that it describes.
import time { Date }
import ./register { Entry, Record }

pub spec data Person {
  name: Text,
  born: Date,
  guardian: Record?,
  is_away: Bool = false,
  died: Date? = none,
  has_merged: Bool = false,
}

// Returns none for a record that was never admitted, or that turned out to be a duplicate.
pub spec fn person(entries: [Entry], record: Record) -> Person? {
  entry = entries.last() else return none
  earlier = entries[..entries.size - 1]
  if entry.event == :duplicate_of(record) {
    kept = try person(earlier, record)
    duplicate = try person(earlier, entry.record)
    return Person {
      ..kept,
      guardian: kept.guardian else duplicate.guardian,
      is_away: kept.is_away and duplicate.is_away,
      died: kept.died else duplicate.died,
      has_merged: true,
    }
  }

  before = person(earlier, record)
  if entry.record != record { return before }

  match entry.event {
    :admitted(name, born, guardian) => Person { name, born, guardian }
    :left(_) => Person { ..try before, is_away: true }
    :readmitted => Person { ..try before, is_away: false }
    :died => Person { ..try before, died: entry.date }
    :guardian_named(guardian) => Person { ..try before, guardian }
    :corrected(_) => before
    :duplicate_of(_) => none
  }
}

pub spec fn is_active(entries: [Entry], record: Record) -> Bool {
  person(entries, record) is some(found) and not found.is_away and found.died is none
}

// The record under which this person is kept, after any number of merges.
pub spec fn kept_as(entries: [Entry], record: Record) -> Record {
  entry = entries.last() else return record
  before = kept_as(entries[..entries.size - 1], record)
  if entry.event is :duplicate_of(kept) and entry.record == before { kept } else { before }
}
