// Chooses who is let in, in a year when the procession is limited.
import ./procession { Role }
import ./rules { Places }

// Whether each number on the roll is let in. Only those who would walk anyway take a place.
pub fn let_in(roles: [Role], would_walk: [Bool], limit: Places) -> List<Bool> {
  proved require procession.are_guardians_adults(roles)
  proved require procession.are_guardians_present(roles, would_walk)
  claim is_intake(result, roles, would_walk, limit)

  // No child is let in without their guardian.
  claim procession.are_guardians_present(roles, result)

  // If there's room for everyone, the limit changes nothing.
  claim if how_many(would_walk) <= limit { result == would_walk }

  var queue = List<Size>()
  for at, is_waiting in would_walk {
    invariant queue.size == how_many(would_walk[..at])
    invariant every j, position in queue {
      position < at and would_walk[position] and every i in 0..j { queue[i] < position }
    }

    invariant every i in 0..at { not would_walk[i] or queue.has(i) }

    if is_waiting { queue.push(at) }
  }

  queue.sort_with((a, b) => turn_of(roles[a], a) < turn_of(roles[b], b))

  var is_in = List.filled(would_walk.size, false)
  chosen = queue.first_items(limit)
  for done, at in chosen {
    invariant is_in.size == would_walk.size and how_many(is_in) == done
    invariant every i, flag in is_in { flag == chosen[..done].has(i) }

    is_in[at] = true
  }

  is_in
}

// Turns go by number, except that a child who is senior to their guardian comes just after them.
// Otherwise the places could run out between the two, and the child would walk alone.
fn turn_of(role: Role, position: Size) -> (Int, Int) {
  if role is :child(guardian) and position < guardian {
    (guardian, position + 1)
  } else {
    (position, 0)
  }
}

// The rules for the limit, in README.md's terms. These share no code with the functions above.

// Every place is taken, if enough would walk, and nobody is let in out of turn.
pub spec fn is_intake(is_in: [Bool], roles: [Role], would_walk: [Bool], limit: Int) -> Bool {
  is_in.size == roles.size
    and would_walk.size == roles.size
    and how_many(is_in) == min(limit, how_many(would_walk))
    and every i, is_inside in is_in {
      if is_inside {
        would_walk[i] and every other in 0..roles.size {
          if would_walk[other] and comes_before(other, i, roles) { is_in[other] }
        }
      }
    }
}

spec fn comes_before(a: Int, b: Int, roles: [Role]) -> Bool {
  match (junior_guardian(a, roles), junior_guardian(b, roles)) {
    (none, none) => a < b
    (none, some(guardian)) => a <= guardian
    (some(guardian), none) => guardian < b
    (some(guardian), some(other)) => guardian < other or guardian == other and a < b
  }
}

// A child's guardian, if the child is the senior of the two.
pub spec fn junior_guardian(position: Int, roles: [Role]) -> Int? {
  if roles.get(position) is some(:child(guardian)) and position < guardian {
    guardian
  } else {
    none
  }
}

pub spec fn how_many(flags: [Bool]) -> Int { flags.count(flag => flag) }
