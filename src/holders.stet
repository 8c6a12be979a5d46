// Decides whom a ticket under each record stands for, on the roll that the procession goes by.
import ./facts
import ./history { Edition, History }
import ./register { Record }

// The record and the name under which a ticket's holder is listed.
pub data Holder { record: Record, name: Text, link: Link }

// How the record on a ticket leads to its holder's.
pub type Link =
  | own
  | merged    // It was merged into the holder's by the roll day.
  | stand_in  // It's off the roll, and the same person is on it under the holder's.

// This covers the whole register, since someone may take a ticket who joined after the roll day.
pub fn by_record(history: History, edition: Edition) -> Map<Record, Holder> {
  claim every entry in history.entries {
    if entry.event is :admitted(_, _, _) { result.has(entry.record) }
  }

  claim every record, holder in result { is_holder(holder, record, history, edition) }

  positions = edition.roll.positions()
  most_senior = most_senior_records(history, edition)
  var holders = Map<Record, Holder>()
  for entry in history.entries {
    invariant every record, holder in holders { is_holder(holder, record, history, edition) }

    :admitted(name, _, _) = entry.event else continue
    kept = edition.book.current_record(entry.record)
    holder = if not positions.has(kept)
        and edition.book.members.get(kept)?.died is none
        and most_senior.get(history.final_record(kept)) is some(stand_in) {
      Holder { record: stand_in, name: edition.name_of(stand_in), link: :stand_in }
    } else if kept != entry.record {
      Holder { record: kept, name: edition.name_of(kept), link: :merged }
    } else {
      Holder { record: kept, name, link: :own }
    }

    prove is_holder(holder, entry.record, history, edition)
    holders[entry.record] = holder
  }

  holders
}

// Each person's record with the lowest number on the roll. A person goes by the record that's kept
// after all of the register's merges, even those after the roll day.
fn most_senior_records(history: History, edition: Edition) -> Map<Record, Record> {
  claim every place in edition.roll.places {
    result.has(facts.kept_as(history.entries, place.record))
  }

  claim every person, record in result {
    facts.kept_as(history.entries, record) == person
      and is_most_senior(record, record, history, edition)
  }

  var most_senior = Map<Record, Record>()
  for place in edition.roll.places {
    _ = most_senior.get_or_insert(history.final_record(place.record), place.record)
  }

  most_senior
}

// The rules for holders, in README.md's terms. These share no code with the functions above.

spec fn is_holder(holder: Holder, record: Record, history: History, edition: Edition) -> Bool {
  kept = facts.kept_as(edition.book.entries, record)
  if misses_its_holder(kept, history, edition) {
    holder.link is :stand_in and is_most_senior(holder.record, kept, history, edition)
  } else {
    holder.record == kept and holder.link == if kept == record { :own } else { :merged }
  }
}

// Whether this record is off the roll and hadn't died, though another of the person's is on it.
pub spec fn misses_its_holder(record: Record, history: History, edition: Edition) -> Bool {
  every place in edition.roll.places { place.record != record }
    and facts.person(edition.book.entries, record)?.died is none
    and any place in edition.roll.places { is_same_person(place.record, record, history) }
}

// Whether this is the one with the lowest number, of the records that this person has on the roll.
spec fn is_most_senior(record: Record, person: Record, history: History, edition: Edition) -> Bool {
  places = edition.roll.places
  any i, place in places {
    place.record == record
      and is_same_person(record, person, history)
      and every j in 0..i { not is_same_person(places[j].record, person, history) }
  }
}

spec fn is_same_person(one: Record, other: Record, history: History) -> Bool {
  facts.kept_as(history.entries, one) == facts.kept_as(history.entries, other)
}
