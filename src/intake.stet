// Chooses who is let in, in a year when the procession is limited.
import ./procession { Role }
import ./rules { Places }

// Whether each number on the roll is let in. Only those who would walk anyway take a place.
pub fn let_in(roles: [Role], would_walk: [Bool], limit: Places) -> List<Bool> {
  var queue = List<Size>()
  for at, is_waiting in would_walk {
    if is_waiting { queue.push(at) }
  }

  queue.sort_with((a, b) => turn_of(roles[a], a) < turn_of(roles[b], b))

  var is_in = List.filled(would_walk.size, false)
  for at in queue.first_items(limit) { is_in[at] = true }

  is_in
}

// Turns go by number, except that a child who is senior to their guardian comes just after them.
// Otherwise the places could run out between the two, and the child would walk alone.
fn turn_of(role: Role, position: Size) -> (Int, Int) {
  if role is :child(guardian) and position < guardian {
    (guardian, position + 1)
  } else {
    (position, 0)
  }
}
