// Chooses who is let in, in a year when the procession is limited.
import ./rules { Places }
import ./sections { Role }

// Whether each number on the roll is let in. Only those who would walk anyway take a place.
pub fn let_in(roles: [Role], would_walk: [Bool], limit: Places) -> List<Bool> {
  proved require sections.are_guardians_adults(roles)
  proved require sections.are_guardians_present(roles, would_walk)
  claim are_let_in(result, roles, would_walk, limit)

  // No child is let in without their guardian.
  claim sections.are_guardians_present(roles, result)

  // If there's room for everyone, the limit changes nothing.
  claim if how_many(would_walk) <= limit { result == would_walk }

  // The lowest numbers are let in, unless that would leave a child without their guardian.
  spec lowest = first_by_number(would_walk, limit)
  claim if sections.are_guardians_present(roles, lowest) { result == lowest } by {
    lowest_are_let_in(result, roles, would_walk, limit)
  }

  var queue = List<Size>()
  for at, is_waiting in would_walk {
    invariant queue.size == how_many(would_walk[..at])
    invariant every j, position in queue {
      position < at and would_walk[position] and every i in 0..j { queue[i] < position }
    }

    invariant every i in 0..at { not would_walk[i] or queue.has(i) }

    if is_waiting { queue.push(at) }
  }

  queue.sort_with((a, b) => turn_of(roles[a], a) < turn_of(roles[b], b))

  var is_in = List.filled(would_walk.size, false)
  chosen = queue.first_items(limit)
  for done, at in chosen {
    invariant is_in.size == would_walk.size and how_many(is_in) == done
    invariant every i, flag in is_in { flag == chosen[..done].has(i) }

    is_in[at] = true
  }

  is_in
}

// Turns go by number, except that a child who is senior to their guardian comes just after them.
// Otherwise the places could run out between the two, and the child would walk alone.
fn turn_of(role: Role, position: Size) -> (Int, Int) {
  if role is :child(guardian) and position < guardian {
    (guardian, position + 1)
  } else {
    (position, 0)
  }
}

// The rules for the limit, in README.md's terms. These share no code with the functions above.

// Every place is taken, if enough would walk, and nobody is let in out of turn.
pub spec fn are_let_in(is_in: [Bool], roles: [Role], would_walk: [Bool], limit: Int) -> Bool {
  is_in.size == roles.size
    and would_walk.size == roles.size
    and how_many(is_in) == min(limit, how_many(would_walk))
    and every i, is_inside in is_in {
      if is_inside {
        would_walk[i] and every other in 0..roles.size {
          if would_walk[other] and comes_before(other, i, roles) { is_in[other] }
        }
      }
    }
}

spec fn comes_before(a: Int, b: Int, roles: [Role]) -> Bool {
  match (junior_guardian(a, roles), junior_guardian(b, roles)) {
    (none, none) => a < b
    (none, some(guardian)) => a <= guardian
    (some(guardian), none) => guardian < b
    (some(guardian), some(other)) => guardian < other or guardian == other and a < b
  }
}

// A child's guardian, if the child is the senior of the two.
spec fn junior_guardian(position: Int, roles: [Role]) -> Int? {
  if roles.get(position) is some(:child(guardian)) and position < guardian {
    guardian
  } else {
    none
  }
}

spec fn how_many(flags: [Bool]) -> Int { flags.count(flag => flag) }

spec fn first_by_number(would_walk: [Bool], limit: Int) -> [Bool] {
  range_list(0, would_walk.size).map(i => would_walk[i] and how_many(would_walk[..i]) < limit)
}

proof fn lowest_are_let_in(is_in: [Bool], roles: [Role], would_walk: [Bool], limit: Int) {
  require limit >= 1,
    sections.are_guardians_adults(roles),
    are_let_in(is_in, roles, would_walk, limit)

  spec lowest = first_by_number(would_walk, limit)
  claim if sections.are_guardians_present(roles, lowest) { is_in == lowest }

  if sections.are_guardians_present(roles, lowest) {
    lowest_fill_the_places(would_walk, limit, would_walk.size)
    prove every j in 0..lowest.size {
      every i in 0..j { how_many(would_walk[..i]) <= how_many(would_walk[..j]) }
    }

    prove are_let_in(lowest, roles, would_walk, limit)

    // Both were let in by turn, so one holds the other, and they have the same size.
    if every i, is_inside in is_in { not is_inside or lowest[i] } {
      part_is_smaller(is_in, lowest)  // So neither can be just a part of the other.
    } else {
      part_is_smaller(lowest, is_in)
    }
  }
}

proof fn lowest_fill_the_places(would_walk: [Bool], limit: Int, count: Int) {
  require limit >= 1, 0 <= count <= would_walk.size
  claim how_many(first_by_number(would_walk, limit)[..count])
    == min(limit, how_many(would_walk[..count]))

  if count > 0 { lowest_fill_the_places(would_walk, limit, count - 1) }
}

proof fn part_is_smaller(some_of: [Bool], whole: [Bool]) {
  require some_of.size == whole.size, every i, flag in some_of { not flag or whole[i] }
  claim some_of == whole or how_many(some_of) < how_many(whole)

  if whole.size > 0 {
    part_is_smaller(some_of[..whole.size - 1], whole[..whole.size - 1])
  }
}
