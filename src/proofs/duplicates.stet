// Why counting the open records, move by move, finds the days on which either was on the roll.
part of duplicates

spec fn Move.day(self) -> Int {
  claim -719_528 <= result <= 2_932_896

  match self {
    :arrival(start) => time.epoch_day(start.date)
    :departure(left, _) => time.epoch_day(left.date)
  }
}

spec fn Move.change(self) -> Int {
  if self is :arrival(_) { 1 } else { -1 }
}

spec fn Move.rank(self) -> (Int, Int, Int) {
  match self {
    :arrival(start) => (@day(), 0, start.line)
    :departure(left, is_lasting) => (@day(), 1, Int(is_lasting and left.why is :lapsed))
  }
}

spec fn Move.is_by(self, left: Departure) -> Bool { self is :departure(own, _) and own == left }

spec fn Move.is_in(self, membership: Membership) -> Bool {
  match self {
    :arrival(start) => membership.has_start(start)
    :departure(left, _) => membership.has_departure(left)
  }
}

spec fn is_in_order(moves: [Move]) -> Bool {
  every j in 0..moves.size {
    every i in 0..j { moves[i].rank() <= moves[j].rank() }
  }
}

// How many records are on the roll at the end of this day.
spec fn open_on(moves: [Move], day: Int) -> Int {
  moves.sum(move => if move.day() <= day { move.change() } else { 0 })
}

spec fn open_after(moves: [Move], count: Int) -> Int {
  moves[..max(0, min(count, moves.size))].sum(move => move.change())
}

spec fn is_possible(moves: [Move]) -> Bool {
  is_in_order(moves) and every day: Int { open_on(moves, day) >= 0 }
}

spec fn are_moves_of(moves: [Move], a: Membership, b: Membership) -> Bool {
  every move in moves { move.is_in(a) or move.is_in(b) }
    and every start: Start {
      if a.has_start(start) or b.has_start(start) { moves.has(:arrival(start)) }
    }
    and every left: Departure {
      if is_lasting(left, a) or is_lasting(left, b) { moves.has(:departure(left, true)) }
    }
}

// All of a day's arrivals come before its departures, so the count is lowest at the end of a day.
proof fn departure_has_a_record(moves: [Move], at: Int) {
  require is_possible(moves), 0 <= at < moves.size, moves[at] is :departure(_, _)
  claim open_after(moves, at + 1) >= 0

  day = moves[at].day()
  prove open_on(moves, day) >= 0
  prove open_on(moves[..at + 1], day) == open_after(moves, at + 1)
  prove open_on(moves[at + 1..], day) <= 0
}

proof fn next_move(moves: [Move], at: Int) {
  require is_possible(moves), 0 <= at < moves.size

  claim open_after(moves, at + 1) == open_after(moves, at) + moves[at].change()
  claim moves[at] is :arrival(_) or open_after(moves, at + 1) >= 0
  claim at == 0 or moves[at - 1].day() <= moves[at].day()
  claim moves[0].day() <= moves[at].day()
  claim every day: Int {
    if day < moves[at].day() {
      open_on(moves[..at + 1], day) == open_on(moves[..at], day)
    } else {
      open_on(moves[..at + 1], day) == open_after(moves, at + 1)
        and open_on(moves[..at], day) == open_after(moves, at)
    }
  }

  if moves[at] is :departure(_, _) { departure_has_a_record(moves, at) }
}

proof fn starts_with_admission(moves: [Move], a: Membership, b: Membership) {
  require is_in_order(moves), are_moves_of(moves, a, b)
  claim moves.size > 0
  claim moves[0].day() == min(time.epoch_day(a.admitted.date), time.epoch_day(b.admitted.date))

  starts_rise(a)
  starts_rise(b)
}

// A lasting lapse would have come after any other departure on its day.
proof fn last_of_day_gives_reason(
  moves: [Move],
  at: Int,
  left: Departure,
  a: Membership,
  b: Membership,
) {
  require is_in_order(moves), are_moves_of(moves, a, b), 0 <= at < moves.size, moves[at].is_by(left)
  require at + 1 == moves.size or moves[at].day() < moves[at + 1].day()
  claim is_due_reason(left, a, b)

  prove if moves.has(:departure(lapse_on(left), true)) { left.why is :lapsed }
}

proof fn gap_before(moves: [Move], at: Int, a: Membership, b: Membership) {
  require is_in_order(moves), are_moves_of(moves, a, b), 0 < at < moves.size
  claim every absence: Absence {
    if moves[at - 1].is_by(absence.left) and moves[at] == :arrival(absence.back) {
      is_gap(absence, a, b)
    }
  }

  if moves[at - 1] is :departure(left, _) and moves[at] is :arrival(_) {
    last_of_day_gives_reason(moves, at - 1, left, a, b)
  }
}

proof fn ends_with_departure(moves: [Move], left: Departure, a: Membership, b: Membership) {
  require is_in_order(moves),
    are_moves_of(moves, a, b),
    moves.last() is some(last) and last.is_by(left)
  claim is_last_departure(left, a, b)

  last_of_day_gives_reason(moves, moves.size - 1, left, a, b)
}

// Each earlier departure was one before the merge, or ended time under one of the two records.
pub proof fn earlier_departures_are_real(
  merged: Membership,
  kept: Membership,
  duplicate: Membership,
  rules: HouseRules,
) {
  require is_merged(merged, kept, duplicate, rules)
  claim every left in merged.earlier_departures {
    kept.earlier_departures.has(left)
      or duplicate.earlier_departures.has(left)
      or not kept.is_unbroken() and kept.admitted.date <= left < merged.admitted.date
      or not duplicate.is_unbroken() and duplicate.admitted.date <= left < merged.admitted.date
  }

  starts_rise(kept)
  starts_rise(duplicate)
}

pub proof fn merge_ignores_order(a: Membership, b: Membership, rules: HouseRules) {
  require a.admitted.line != b.admitted.line, a.due_rank(rules) != b.due_rank(rules)
  claim if merge(a, b, rules) returns one {
    if merge(b, a, rules) returns other { one == other }
  }
}
