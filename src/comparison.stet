// Sets a year's new roll beside the old one. Nothing is proved about the Python, so this checks
// everything about its answer that an explanation will tell a member.
import time { Date, Year }
import ./book { Book }
import ./crossings { OldNumbers }
import ./facts
import ./history { Edition, History }
import ./member { Member }
import ./membership { Start, due_outcome }
import ./old_roll { Listing, OldRoll }
import ./reasons { Cause, Causes, Reason }
import ./register { Entry, Record }
import ./roll { Roll }
import ./rules { HouseRules }
import ./sections { Standing }

// One member on both rolls. There's no cause if both count them from the same start.
pub data Pair { standing: Standing, listing: Listing, causes: Causes? }

pub type Comparison {
  pub readonly edition: Edition,
  pub readonly pairs: List<Pair>,  // These are in the new roll's order.
  pub readonly old_numbers: OldNumbers,
}
  // Each member is matched with their own listing, and has a cause just when the two starts differ.
  claim @pairs.size == @edition.standings.size and @old_numbers.numbers.size == @pairs.size
  claim every i, pair in @pairs {
    pair.standing == @edition.standings[i] and pair.listing.number == @old_numbers.numbers[i]
  }
  claim every pair in @pairs { pair.is_matched() }

  // Two members only change sides if one of them has a cause. So "their date hasn't changed, but
  // yours has" is true of the reader too.
  claim every a in @pairs {
    every b in @pairs {
      if a.causes is none and b.causes is none {
        (a.listing.number < b.listing.number) == (a.standing.place.number < b.standing.place.number)
      }
    }
  }

  // Nobody is given a cause that the register has no entry for.
  claim every pair in @pairs {
    every cause: Cause {
      if pair.causes is some(causes) and causes.has(cause) {
        is_in_register(cause, @edition.book.entries, pair.listing.record)
      }
    }
  }

spec fn Pair.is_matched(self) -> Bool {
  (place, listing) = (@standing.place, @listing)
  listing.record == place.record
    and (@causes is none)
      == (listing.since == place.since.date and listing.line == place.since.line)
}

// The old roll did something that the register doesn't account for.
pub data Unexplained { year: Year, problem: Text }

Unexplained is Shown {
  fn text(self) -> Text { "the old roll of {@year} {@problem}" }
}

// Runs the register through both rolls, and visits each year from the first entry's to `last_year`.
pub fn replay(history: History, last_year: Year, visit: fn(Comparison)) -> Comparison {
  claim if succeeds { history.has_edition(result.edition, last_year) }
  claim if succeeds {
    result.edition.roll == Roll.of(result.edition.book, history.rules)
  }

  rules = history.rules
  var old_roll = OldRoll.open(rules.section_size), book = Book.new(), done = 0
  var year = min(history.first_year() else last_year, last_year)
  loop {
    invariant 0 <= done <= history.entries.size and book.entries == history.entries[..done]
    invariant book.follows(rules) and book.is_replayed(rules)

    entries = history.entries_for(year)[done..]
    done += entries.size
    book.apply_all(entries, rules) catch _ { panic("the register was checked") }
    old_roll.record(entries)

    comparison = Comparison.of(Edition.of(book, history, year), old_roll.renumber(), rules)
    visit(comparison)
    if year == last_year { return comparison }
    year += 1
  }
}

pub fn Comparison.of(take edition: Edition, listings: [Listing], rules: HouseRules) -> Comparison {
  claim if succeeds { identical(result.edition, old edition) }
  claim if succeeds {
    every pair in result.pairs {
      listings.has(pair.listing)
        and if pair.causes is some(causes) {
          result.edition.book.members.get(pair.listing.record) is some(member)
            and are_all_causes(causes, member, rules)
        }
    }
  }

  year = edition.day.year
  check_layout(listings, rules.section_size, year)

  by_record = Map.of(listings, listing => (listing.record, listing))
  var pairs = List<Pair>()
  for at, standing in edition.standings {
    invariant pairs.size == at

    record = standing.place.record
    listing = by_record.get(record)
      else fail Unexplained { year, problem: "leaves out record {record}" }

    var causes: Causes? = none
    if start_of(listing) != standing.place.since {
      causes = causes_for(edition.book.members[record], rules)
        else fail Unexplained { year, problem: "has the wrong date for record {record}" }
    }

    pairs.push(Pair { standing, listing, causes })
  }

  if listings.size != pairs.size {
    fail Unexplained { year, problem: "has {listings.size} members, not {pairs.size}" }
  }

  old_numbers = OldNumbers.of(pairs.map(pair => pair.listing.number))
    else panic("each member has a listing of their own, and there are no others")
  Comparison { edition, pairs, old_numbers }
}

fn start_of(listing: Listing) -> Start { Start { date: listing.since, line: listing.line } }

// Both rolls are then in order of their starts, so two members can only change sides if one of them
// has a cause.
fn check_layout(listings: [Listing], section_size: rules.SectionSize, year: Year) {
  claim if succeeds {
    every a in listings {
      every b in listings {
        (a.number < b.number) == (start_of(a).rank() < start_of(b).rank())
      }
    }
  }

  for i, listing in listings {
    invariant every j in 0..i { listings[j].number == j + 1 }
    invariant every k in 0..i {
      every j in 0..k { start_of(listings[j]).rank() < start_of(listings[k]).rank() }
    }

    if listing.number != i + 1 or listing.section != i / section_size + 1 {
      fail Unexplained {
        year,
        problem: "gives record {listing.record} the wrong number or section",
      }
    }

    if i > 0 and not start_of(listings[i - 1]).is_before(start_of(listing)) {
      fail Unexplained { year, problem: "has record {listing.record} out of order" }
    }
  }
}

// The old roll counts from the last time that it wrote a member in. These are the things in their
// history that could make the house rules count differently.
fn causes_for(member: Member, rules: HouseRules) -> Causes? {
  claim if result is some(causes) {
    are_all_causes(causes, member, rules)
  } else {
    every cause: Cause { not bears_on(cause, member, rules) }
  }

  // A cause is always found if the member doesn't count from the day that they were last written
  // in.
  claim result is not none or member.membership.seniority(rules) == last_written_in(member)

  absences = member.membership.absences
  returned = absences.last() is some(last) and last.outcome(rules) != :restarted
  corrected = member.corrected_dates().any(date => {
    not absences.any(absence => date < absence.back.date and absence.outcome(rules) == :restarted)
  })

  merged = not member.merges.is_empty()
  reasons.causes_of(returned, corrected, merged)
}

// Whether something in the member's history still bears on their date. Starting again wipes out
// earlier returns, and corrections to earlier dates.
spec fn bears_on(cause: Cause, member: Member, rules: HouseRules) -> Bool {
  absences = member.membership.absences
  match cause {
    :returned => absences.last() is some(last) and due_outcome(last, rules) is not :restarted
    :corrected => any date: Date {
      member.stands_corrected_to(date) and every absence in absences {
        if due_outcome(absence, rules) is :restarted { absence.back.date <= date }
      }
    }
    :merged => not member.merges.is_empty()
  }
}

// None of the member's causes is left out, and none is added.
spec fn are_all_causes(causes: Causes, member: Member, rules: HouseRules) -> Bool {
  every cause: Cause { causes.has(cause) == bears_on(cause, member, rules) }
}

// The member's last return, or else their admission as it was first recorded.
spec fn last_written_in(member: Member) -> Start {
  dates = member.membership
  dates.absences.last()?.back else Start { ..dates.admitted, date: facts.first_recorded(dates) }
}

spec fn is_in_register(cause: Cause, entries: [Entry], record: Record) -> Bool {
  facts.person(entries, record) is some(person) and match cause {
    :returned => person.has_left
    :corrected => person.was_corrected
    :merged => person.has_merged
  }
}

// `other` has to have changed sides of the reader.
pub fn reason_for(other: Pair, reader: Pair) -> Reason {
  // A member's own cause is given just when their date has moved past the reader's new one.
  claim result.has_causes() == (other.causes is not none and has_moved_past(other, reader))
  claim if result.has_causes() { other.causes == result }
  claim (result is :only_yours) == (other.causes is none)

  causes = other.causes else return :only_yours
  yours = reader.standing.place.since
  is_ahead = other.standing.place.since.is_before(yours)
  is_ahead_by_old_date = start_of(other.listing).is_before(yours)
  if is_ahead_by_old_date == is_ahead { :yours_is_enough } else { causes }
}

// Whether just one of the other's two starts is ahead of the reader's new one.
spec fn has_moved_past(other: Pair, reader: Pair) -> Bool {
  yours = (reader.standing.place.since.date, reader.standing.place.since.line)
  before = (other.listing.since, other.listing.line)
  after = (other.standing.place.since.date, other.standing.place.since.line)
  before < yours <= after or after < yours <= before
}

pub fn Pair.has_new_number(self) -> Bool { @standing.place.number != @listing.number }
pub fn Pair.has_new_section(self) -> Bool { @standing.spot?.section != @listing.section }
pub fn Pair.has_changed(self) -> Bool { @has_new_number() or @has_new_section() }

pub fn Comparison.pair_for(self, record: Record) -> read Pair? {
  @pairs.first_where(pair => pair.listing.record == record)
}

// How many children the old roll put in another section than their guardian's.
pub fn Comparison.parted_children(self) -> Int {
  @pairs.count(pair => {
    pair.standing.role is :child(guardian)
      and @pairs[guardian].listing.section != pair.listing.section
  })
}
