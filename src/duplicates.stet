// Makes one membership from the two records of a person who was entered twice.
import time { Date }
import ./membership { Absence, Departure, Membership, Start }
import ./rules { HouseRules }

// Which of the two records' time counts.
pub type Counted = both | kept | duplicate

pub fn counted(kept: Membership, duplicate: Membership, rules: HouseRules) -> Counted {
  match rules.duplicates {
    :join => :both
    :one_record => if is_preferred(duplicate, kept, rules) { :duplicate } else { :kept }
  }
}

// The record that was on the roll last is preferred, or the more senior if both still are.
fn is_preferred(one: Membership, other: Membership, rules: HouseRules) -> Bool {
  match (one.departure, other.departure) {
    (some(left), some(other_left)) => left.date > other_left.date
    (some(_), none) => false
    (none, some(_)) => true
    (none, none) => one.seniority(rules).is_before(other.seniority(rules))
  }
}

type Move = arrival(Start) | departure(Departure)

// On one day, arrivals come first, so that moving from one record to the other isn't an absence.
fn Move.order(self) -> (Date, Int, Int) {
  match self {
    :arrival(start) => (start.date, 0, start.line)
    :departure(left) => (left.date, 1, 0)
  }
}

fn moves_of(membership: Membership) -> List<Move> {
  var moves: List<Move> = [:arrival(membership.admitted)]
  for absence in membership.absences {
    moves.push(:departure(absence.left))
    moves.push(:arrival(absence.back))
  }

  if membership.departure is some(left) { moves.push(:departure(left)) }
  moves
}

// The person was a member whenever either record was on the roll.
pub fn join(a: Membership, b: Membership) -> Membership {
  first = if b.admitted.is_before(a.admitted) { b } else { a }
  var absences = List<Absence>(), departure: Departure? = none, open_records = 0
  for move in (moves_of(a) + moves_of(b)).sorted_by(move => move.order()) {
    match move {
      :arrival(back) => {
        open_records += 1
        if departure.take() is some(left) { absences.push(Absence { left, back }) }
      }
      :departure(left) => {
        open_records -= 1
        if open_records == 0 { departure = left }
      }
    }
  }

  Membership { ..first, absences, departure }
}
