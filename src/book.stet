// What the register says about each member, as of the last entry that was applied.
import time { Date }
import ./membership { Absence, Departure, Membership, Start }
import ./register { BadEntry, Entry, Record }

pub data Member {
  name: Text,
  born: Date,
  membership: Membership,
  guardian: Record? = none,
  died: Date? = none,
}

pub type Book { pub readonly members: Map<Record, Member> = Map() }

pub fn Book.new() -> Book { Book {} }

pub fn Member.is_active(self) -> Bool { @died is none and @membership.departure is none }

// Whether an entry breaks this record's membership or corrects its dates.
pub spec fn disturbs(entry: Entry, record: Record) -> Bool {
  match entry.event {
    :admitted(_, _, _) | :guardian_named(_) => false
    :left(_) | :readmitted | :died | :corrected(_) => entry.record == record
    :duplicate_of(kept) => entry.record == record or kept == record
  }
}

pub spec fn is_unchanged(before: Book, after: Book, record: Record) -> Bool {
  earlier = before.members.get(record) else return true
  after.members.get(record) is some(later)
    and later.membership == earlier.membership
    and later.died == earlier.died
}

// Fails at the first entry that contradicts those before it.
pub fn Book.apply_all(edit self, entries: [Entry]) {
  claim every record: Record {
    any entry in entries { disturbs(entry, record) } or is_unchanged(old self, self, record)
  }

  for at, entry in entries {
    invariant every record: Record {
      any done in entries[..at] { disturbs(done, record) } or is_unchanged(old self, self, record)
    }

    @apply(entry)
  }
}

fn Book.apply(edit self, entry: Entry) {
  claim every record: Record {
    disturbs(entry, record) or is_unchanged(old self, self, record)
  }

  member = match entry.event {
    :admitted(name, born, guardian) => @admit(entry, name, born, guardian)
    :left(why) => @find_living(entry).after_leaving(entry, why)
    :readmitted => @find_living(entry).after_readmission(entry)
    :died => Member { ..@find_living(entry), died: entry.date }
    :guardian_named(guardian) => {
      @check_guardian(entry, guardian)
      Member { ..@find_living(entry), guardian }
    }
    :corrected(admitted) => @find(entry, entry.record).after_correction(entry, admitted)
    :duplicate_of(_) => fail refusal(entry, "can't be merged yet")
  }

  @members[entry.record] = member
}

fn refusal(entry: Entry, problem: Str) -> BadEntry {
  BadEntry { line: entry.line, reason: "record {entry.record} {problem}" }
}

fn Book.find(self, entry: Entry, record: Record) -> read Member {
  @members.get(record)
    else fail BadEntry { line: entry.line, reason: "record {record} hasn't been admitted" }
}

fn Book.find_living(self, entry: Entry) -> read Member {
  member = @find(entry, entry.record)
  if member.died is some(date) { fail refusal(entry, "died on {date}") }
  member
}

// Whether a guardian is active and of age changes with time, so each year's roll asks that.
fn Book.check_guardian(self, entry: Entry, guardian: Record) {
  if guardian == entry.record { fail refusal(entry, "can't be their own guardian") }
  _ = @find(entry, guardian)
}

fn Book.admit(self, entry: Entry, name: Str, born: Date, guardian: Record?) -> Member {
  if @members.has(entry.record) { fail refusal(entry, "is already in use") }
  if entry.date < born { fail refusal(entry, "can't be admitted before their birth") }
  if guardian is some(named) { @check_guardian(entry, named) }

  admitted = Start { date: entry.date, line: entry.line }
  Member { name, born, guardian, membership: Membership { admitted } }
}

fn Member.after_leaving(self, entry: Entry, why: register.Leaving) -> Member {
  if @membership.departure is some(left) {
    fail refusal(entry, "already {left.why.name} on {left.date}")
  }

  departure = Departure { date: entry.date, why }
  Member { ..self, membership: Membership { ..@membership, departure } }
}

fn Member.after_readmission(self, entry: Entry) -> Member {
  left = @membership.departure else fail refusal(entry, "hasn't left, so can't be readmitted")
  absence = Absence { left, back: Start { date: entry.date, line: entry.line } }
  absences = @membership.absences + [absence]
  Member { ..self, membership: Membership { ..@membership, absences, departure: none } }
}

fn Member.after_correction(self, entry: Entry, date: Date) -> Member {
  if date < @born { fail refusal(entry, "can't be admitted before their birth") }
  if date > entry.date {
    fail refusal(entry, "can't be admitted later than this correction")
  }

  if @membership.first_departure() is some(left) and date > left.date {
    fail refusal(entry, "can't be admitted after they {left.why.name} on {left.date}")
  }

  first_recorded = @membership.corrected_from else @membership.admitted.date
  membership = Membership {
    ..@membership,
    admitted: Start { ..@membership.admitted, date },
    corrected_from: if date == first_recorded { none } else { first_recorded },
  }

  Member { ..self, membership }
}
