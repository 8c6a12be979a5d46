// Makes one membership from the two records of a person who was entered twice.
part proofs/duplicates

import time { Date }
import ./membership { Absence, Departure, Membership, Start, is_covered, starts_rise }
import ./rules { HouseRules }

// Which of the two records' admission counts after they're merged.
pub type Counted = kept | duplicate

pub fn counted(kept: Membership, duplicate: Membership, rules: HouseRules) -> Counted {
  claim (result is :duplicate) == match rules.duplicates {
    :join => duplicate.admitted.rank() < kept.admitted.rank()
    :one_record => outranks(duplicate, kept, rules)
  }

  match rules.duplicates {
    :join => if duplicate.admitted.is_before(kept.admitted) { :duplicate } else { :kept }
    :one_record => if is_preferred(duplicate, kept, rules) { :duplicate } else { :kept }
  }
}

// The two records are put in an order of their own, so that it can't matter which one is kept.
pub fn merge(kept: Membership, duplicate: Membership, rules: HouseRules) -> Membership {
  claim is_merged(result, kept, duplicate, rules)

  match (rules.duplicates, counted(kept, duplicate, rules)) {
    (:join, :kept) => join(kept, duplicate)
    (:join, :duplicate) => join(duplicate, kept)
    (:one_record, :kept) => only(kept, duplicate)
    (:one_record, :duplicate) => only(duplicate, kept)
  }
}

// The record that was on the roll last is preferred, or the more senior if neither was left first.
fn is_preferred(one: Membership, other: Membership, rules: HouseRules) -> Bool {
  match (one.departure, other.departure) {
    (some(left), some(other_left)) if left.date != other_left.date => left.date > other_left.date
    (some(_), none) => false
    (none, some(_)) => true
    else => one.seniority(rules).is_before(other.seniority(rules))
  }
}

spec fn outranks(one: Membership, other: Membership, rules: HouseRules) -> Bool {
  if one.departure?.date == other.departure?.date {
    return one.due_rank(rules) < other.due_rank(rules)
  }

  left = one.departure else return true
  other.departure is some(it_left) and it_left.date < left.date
}

// Whether this is the membership that the house rules make of the two records.
pub spec fn is_merged(
  merged: Membership,
  kept: Membership,
  duplicate: Membership,
  rules: HouseRules,
) -> Bool {
  if rules.duplicates is :join { return is_joined(merged, kept, duplicate) }

  if outranks(duplicate, kept, rules) {
    is_only(merged, duplicate, kept)
  } else {
    is_only(merged, kept, duplicate)
  }
}

// One record's dates stand. Of the other's, only the departures before its admission are kept.
pub spec fn is_only(merged: Membership, counted: Membership, other: Membership) -> Bool {
  (merged.admitted, merged.corrected_from) == (counted.admitted, counted.corrected_from)
    and (merged.absences, merged.departure?.date) == (counted.absences, counted.departure?.date)
    and if merged.departure is some(left) {
      (left.why is :lapsed)
        == (counted.departure == lapse_on(left) or other.departure == lapse_on(left))
    }
    and every date: Date {
      merged.earlier_departures.has(date)
        == (counted.earlier_departures.has(date)
          or date < counted.admitted.date and has_left_on(other, date))
    }
}

spec fn lapse_on(left: Departure) -> Departure { Departure { date: left.date, why: :lapsed } }

spec fn has_left_on(membership: Membership, date: Date) -> Bool {
  membership.earlier_departures.has(date)
    or membership.departure?.date == date
    or any absence in membership.absences { absence.left.date == date }
}

// Only one record's time counts. If both were left on one day, a lapse under either is a lapse.
fn only(counted: Membership, other: Membership) -> Membership {
  claim is_only(result, counted, other)

  var departures = other.earlier_departures + other.absences.map(absence => absence.left.date)
  var departure = counted.departure
  if other.departure is some(left) {
    departures.push(left.date)
    if left.why is :lapsed and departure?.date == left.date { departure = left }
  }

  earlier = departures.filter(date => date < counted.admitted.date)
  Membership { ..counted, departure, earlier_departures: counted.earlier_departures + earlier }
}

// Being entered twice costs an unbroken member nothing, whichever record is kept. If their other
// record was admitted later, the merge changes nothing for them, whatever became of that one.
pub proof fn unbroken_member_loses_nothing(
  merged: Membership,
  own: Membership,
  other: Membership,
  rules: HouseRules,
) {
  require own.is_unbroken()
  require is_merged(merged, own, other, rules) or is_merged(merged, other, own, rules)

  claim merged.departure is none and merged.seniority(rules).rank() <= own.admitted.rank()
  claim if own.admitted.rank() < other.admitted.rank() {
    merged.is_unbroken() and merged.admitted == own.admitted
  }

  starts_rise(merged)
  if rules.duplicates is :join {
    prove every absence in merged.absences { absence.left.date < own.admitted.date } by {
      prove not merged.covers(time.epoch_day(absence.left.date))
      prove not own.covers(time.epoch_day(absence.left.date))
    }
  }
}

// A departure is lasting unless that record was readmitted on the same day.
type Move = arrival(Start) | departure(Departure, is_lasting: Bool)

// On one day, arrivals come first, so that moving from one record to the other isn't an absence.
// A lasting lapse comes last, so that it gives the reason for a gap that begins on that day.
fn Move.order(self) -> (Date, Int, Int) {
  match self {
    :arrival(start) => (start.date, 0, start.line)
    :departure(left, is_lasting) => (left.date, 1, Int(is_lasting and left.why is :lapsed))
  }
}

fn moves_of(membership: Membership) -> List<Move> {
  claim every day: Int { open_on(result, day) == Int(membership.covers(day)) }
  claim result.sum(move => move.change()) == Int(membership.departure is none)
  claim every move in result { move.is_in(membership) }
  claim every start: Start {
    if membership.has_start(start) { result.has(:arrival(start)) }
  }

  claim every left: Departure {
    if is_lasting(left, membership) { result.has(:departure(left, true)) }
  }

  var moves: List<Move> = [:arrival(membership.admitted)]
  for at, absence in membership.absences {
    invariant every day: Int {
      open_on(moves, day)
        == Int(is_covered(day, membership.admitted, membership.absences[..at], none))
    }

    invariant every i in 0..at { moves.has(:arrival(membership.absences[i].back)) }
    invariant every each in membership.absences[..at] {
      moves.has(:departure(each.left, each.left.date < each.back.date))
    }

    proof starts_rise(membership)
    moves.push(:departure(absence.left, is_lasting: absence.left.date < absence.back.date))
    moves.push(:arrival(absence.back))
  }

  proof starts_rise(membership)
  if membership.departure is some(left) { moves.push(:departure(left, is_lasting: true)) }
  moves
}

fn moves_in_order(a: Membership, b: Membership) -> List<Move> {
  claim is_in_order(result)
  claim every day: Int {
    open_on(result, day) == Int(a.covers(day)) + Int(b.covers(day))
  }

  claim result.sum(move => move.change()) == Int(a.departure is none) + Int(b.departure is none)
  claim are_moves_of(result, a, b)

  (moves_of(a) + moves_of(b)).sorted_by(move => move.order())
}

// Each day counts if it did under either record, and each break is an absence.
pub spec fn is_joined(joined: Membership, a: Membership, b: Membership) -> Bool {
  first = if a.admitted.rank() <= b.admitted.rank() { a } else { b }
  joined.admitted == first.admitted
    and joined.corrected_from == first.corrected_from
    and joined.earlier_departures == first.earlier_departures
    and every day: Int { joined.covers(day) == (a.covers(day) or b.covers(day)) }
    and every absence in joined.absences { is_gap(absence, a, b) }
    and (joined.departure is none) == (a.departure is none or b.departure is none)
    and if joined.departure is some(left) { is_last_departure(left, a, b) }
}

// A gap lasts at least a day, from a departure under one record to the next start under either.
pub spec fn is_gap(absence: Absence, a: Membership, b: Membership) -> Bool {
  absence.left.date < absence.back.date
    and is_due_departure(absence.left, a, b)
    and (a.has_start(absence.back) or b.has_start(absence.back))
    and every start: Start {
      if a.has_start(start) or b.has_start(start) {
        start.date <= absence.left.date or absence.back.rank() <= start.rank()
      }
    }
}

pub spec fn is_last_departure(left: Departure, a: Membership, b: Membership) -> Bool {
  is_due_departure(left, a, b) and every start: Start {
    if a.has_start(start) or b.has_start(start) { start.date <= left.date }
  }
}

// It's a departure under one of the records, and it's a lapse if either of them lapsed on that day.
spec fn is_due_departure(left: Departure, a: Membership, b: Membership) -> Bool {
  (a.has_departure(left) or b.has_departure(left)) and is_due_reason(left, a, b)
}

spec fn is_due_reason(left: Departure, a: Membership, b: Membership) -> Bool {
  opaque
  if is_lasting(lapse_on(left), a) or is_lasting(lapse_on(left), b) { left.why is :lapsed }
}

spec fn is_lasting(left: Departure, membership: Membership) -> Bool {
  membership.departure == left
    or any absence in membership.absences { absence.left == left and left.date < absence.back.date }
}

// The person was a member whenever either record was on the roll. The first to be admitted is `a`.
fn join(a: Membership, b: Membership) -> Membership {
  proved require a.admitted.rank() <= b.admitted.rank()
  claim is_joined(result, a, b)

  moves = moves_in_order(a, b)
  proof starts_with_admission(moves, a, b)

  var absences = List<Absence>(), departure: Departure? = none, open_records = 0
  for at, move in moves {
    invariant open_records == open_after(moves, at) and open_records >= 0
    invariant (departure is not none) == (at > 0 and open_records == 0)
    invariant if departure is some(left) { moves[at - 1].is_by(left) }
    invariant every absence in absences {
      at > 0 and time.epoch_day(absence.back.date) <= moves[at - 1].day()
    }

    invariant every absence in absences { is_gap(absence, a, b) }
    invariant every day: Int {
      at == 0 or is_covered(day, a.admitted, absences, departure) == (open_on(moves[..at], day) > 0)
    }

    proof next_move(moves, at)
    proof if departure is not none { gap_before(moves, at, a, b) }
    match move {
      :arrival(back) => {
        open_records += 1
        if departure.take() is some(left) { absences.push(Absence { left, back }) }
      }
      :departure(left, _) => {
        open_records -= 1
        if open_records == 0 { departure = left }
      }
    }
  }

  proof if departure is some(left) { ends_with_departure(moves, left, a, b) }
  Membership { ..a, absences, departure }
}
