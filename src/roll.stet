// One year's roll: the active members, numbered by seniority.
import ./book { Book }
import ./facts
import ./membership { Start }
import ./register { Record }
import ./rules { HouseRules }

pub data Place { number: Int, record: Record, since: Start }

pub type Roll { pub readonly places: List<Place> }
  // Numbers run from one, with no gaps or repeats, and nobody has two.
  claim every i, place in @places { place.number == i + 1 }
  claim every i, place in @places {
    every j in 0..i { @places[j].record != place.record }
  }

// Two members never share a line of the register, as `no_ties` shows, so the record never decides.
fn is_senior(a: Place, b: Place) -> Bool {
  (a.since.date.day_number(), a.since.line, a.record)
    < (b.since.date.day_number(), b.since.line, b.record)
}

spec fn is_due(place: Place, book: Book, rules: HouseRules) -> Bool {
  book.members.get(place.record) is some(member)
    and member.is_active()
    and place.since == member.membership.seniority(rules)
}

pub fn Roll.of(book: Book, rules: HouseRules) -> Roll {
  // Every active member is on the roll, and nobody else is.
  claim every record, member in book.members {
    not member.is_active() or any place in result.places { place.record == record }
  }

  claim every place in result.places { is_due(place, book, rules) }

  // The same, by what the register's entries say.
  claim every record: Record {
    facts.is_active(book.entries, record) == any place in result.places { place.record == record }
  }

  // Someone whose membership is unbroken counts from their admission, as corrected.
  claim every place in result.places {
    if facts.person(book.entries, place.record)?.unbroken_since is some(start) {
      place.since == start
    }
  }

  // The earlier date has the lower number, and members who share a date go by their line. The
  // record never has to decide, as `no_ties` shows.
  claim every a in result.places {
    every b in result.places {
      (a.number < b.number) == ((a.since.rank(), a.record) < (b.since.rank(), b.record))
    }
  }

  var unnumbered = List<Place>()
  for record, member in book.members {
    invariant every place in unnumbered { not _rest.has(place.record) }
    invariant every place in unnumbered { is_due(place, book, rules) }
    invariant unnumbered.all_distinct(place => place.record)

    if member.is_active() {
      unnumbered.push(Place { number: 0, record, since: member.membership.seniority(rules) })
    }
  }

  unnumbered.sort_with(is_senior)

  // This step makes the proof of the order quick.
  prove every j, b in unnumbered {
    every i in 0..j {
      (unnumbered[i].since.rank(), unnumbered[i].record) < (b.since.rank(), b.record)
    }
  }

  Roll { places: List.filled_by(unnumbered.size, i => Place { ..unnumbered[i], number: i + 1 }) }
}

// Whether the order depends on the members' dates and lines alone, and never on their records.
pub spec fn Roll.goes_by_start(self) -> Bool {
  every a in @places {
    every b in @places { (a.number < b.number) == (a.since.rank() < b.since.rank()) }
  }
}

// No two members count from the same line of the register, so there are no ties.
pub proof fn no_ties(roll: Roll, book: Book, rules: HouseRules) {
  require roll == Roll.of(book, rules)
  require facts.lines_rise(book.entries)

  claim roll.goes_by_start()

  prove every place in roll.places {
    facts.is_their_line(book.entries, place.since.line, place.record)
  } by {
    dates = book.members[place.record].membership
    prove dates.has_start(dates.admitted)
    prove every absence in dates.absences { dates.has_start(absence.back) }
  }

  // Each line is about one person.
  prove every a in roll.places {
    every b in roll.places { a.since.line != b.since.line or a.record == b.record }
  }
}

// Each record's index in `places`.
pub fn Roll.positions(self) -> Map<Record, Size> {
  claim every i, place in @places { result.get(place.record) == i }
  claim every record, i in result { i < @places.size and @places[i].record == record }

  var positions = Map<Record, Size>()
  for at, place in @places { positions[place.record] = at }

  positions
}
