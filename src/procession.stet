// Who walks in a year's procession and where, given that year's roll, the tickets and any limit.
import ./history { Edition }
import ./limit { are_let_in, let_in }
import ./posts { Applicant, Choice }
import ./register { Record }
import ./roll { Place }
import ./rules { HouseRules, Places, whole_years }
import ./sections { Lack, Role, Spot, Standing }
import ./tickets { Tickets }

pub data Procession {
  walkers: List<Walker?>,   // One for each number on the roll, which is none if they don't walk.
  left_out: List<LeftOut>,  // The ticket holders who don't walk, by record.
}

// A member who walks this year. They have either a post or a spot in a section.
pub data Walker { place: Place, name: Text, role: Role, choice: Choice, spot: Spot? }

pub data LeftOut { record: Record, name: Text, why: Obstacle }

// Why a ticket holder doesn't walk.
pub type Obstacle =
  | off_roll
  | unplaced(Lack)
  | guardian_has_no_ticket
  | full(last_number: Int)
  | no_place_after_guardian  // Someone junior walks, so they can't be told that it's full.

pub fn Procession.of(
  edition: Edition,
  tickets: Tickets,
  rules: HouseRules,
  limit: Places?,
) -> Procession {
  spec walking = who_walks(edition, tickets, limit)
  claim result.walkers.size == edition.standings.size
  claim every i, standing in edition.standings {
    match result.walkers[i] {
      some(walker) => walking[i]
        and would_walk(standing, edition, tickets)
        and (walker.place, walker.role) == (standing.place, standing.role)
      none => not walking[i] and (limit is not none or not would_walk(standing, edition, tickets))
    }
  }

  claim are_walking(walking, edition, tickets, limit)
  claim are_left_out(result.left_out, edition, tickets, walking)

  // No more walk than the limit, and no place is left empty while someone is kept out for it.
  claim if limit is some(places) {
    result.walkers.count(each => each is not none)
      == min(places, edition.standings.count(standing => would_walk(standing, edition, tickets)))
  }

  // If I'm told that the procession is full, nobody junior to me walks.
  claim every holder in result.left_out {
    every me in edition.standings {
      if holder.why is :full(_) and me.place.record == holder.record {
        every each in result.walkers {
          if each is some(walker) { walker.place.number < me.place.number }
        }
      }
    }
  }

  // The limit only passes me over for someone junior if I'm a child, and senior to my guardian.
  claim every i, me in edition.standings {
    every j, junior in result.walkers {
      if i < j
          and junior is not none
          and would_walk(me, edition, tickets)
          and result.walkers[i] is none {
        me.role is :child(guardian) and i < guardian
      }
    }
  }

  // Every ticket holder is listed, and nobody else is. Each list has a record once at most, so
  // they're listed exactly once.
  claim every record: Record {
    tickets.has(record) == (result.is_walking(record) or result.is_left_out(record))
      and not (result.is_walking(record) and result.is_left_out(record))
  }

  // A walker has a post or a section, and never both.
  claim every each in result.walkers {
    if each is some(walker) { (walker.choice.post is none) != (walker.spot is none) }
  }

  // A child walks only in their guardian's section.
  claim every each in result.walkers {
    if each is some(child) and child.role is not :adult {
      child.role is :child(at)
        and result.walkers[at] is some(guardian)
        and guardian.spot is not none
        and child.spot == guardian.spot
    }
  }

  // Each walker has the choice that `allot` gives them, and the others take no post.
  spec allotted = posts.allot(applicants_for(edition, tickets, walking), rules.posts)
  claim every i, choice in allotted {
    if result.walkers[i] is some(walker) { walker.choice == choice } else { choice.post is none }
  }

  // Nothing else about the tickets affects the walkers.
  claim result.walkers == walkers_for(edition, walking, allotted, rules)

  // The sections follow the roll's rules.
  claim sections.are_filled_in_order(result.spots(), rules.section_size)
  claim sections.are_family_numbers(
    result.spots(),
    edition.standings.map(standing => standing.role),
    rules,
  )

  is_walking = who_walks(edition, tickets, limit)
  choices = posts.allot(applicants_for(edition, tickets, is_walking), rules.posts)
  walkers = walkers_for(edition, is_walking, choices, rules)
  Procession { walkers, left_out: left_out_of(edition, tickets, is_walking) }
}

// Those who got no post fill the sections.
fn walkers_for(
  edition: Edition,
  is_walking: [Bool],
  choices: [Choice],
  rules: HouseRules,
) -> List<Walker?> {
  proved require is_walking.size == edition.standings.size, choices.size == edition.standings.size
  proved require every i, standing in edition.standings {
    if is_walking[i] and standing.role is :child(guardian) {
      is_walking[guardian] and choices[guardian].post is none
    }
  }

  standings = edition.standings
  is_in_section = List.filled_by(standings.size, i => is_walking[i] and choices[i].post is none)
  spots = sections.spots_for(standings.map(standing => standing.role), is_in_section, rules)
  walkers = List.filled_by(standings.size, i => if is_walking[i] {
    (place, role) = (standings[i].place, standings[i].role)
    name = edition.name_of(place.record)
    some(Walker { place, name, role, choice: choices[i], spot: spots[i] })
  } else {
    none
  })

  prove walkers.map(each => each?.spot) == spots
  walkers
}

fn who_walks(edition: Edition, tickets: Tickets, limit: Places?) -> List<Bool> {
  claim may_walk(result, edition, tickets)
  claim are_walking(result, edition, tickets, limit)

  is_eligible = edition.standings.map(standing => {
    tickets.has(standing.place.record) and obstacle_for(standing, edition, tickets) is none
  })

  places = limit else return is_eligible
  let_in(edition.standings.map(standing => standing.role), is_eligible, places)
}

// Someone who doesn't walk asks for nothing.
fn applicants_for(edition: Edition, tickets: Tickets, is_walking: [Bool]) -> List<Applicant> {
  proved require may_walk(is_walking, edition, tickets)
  claim result.size == edition.standings.size
  claim every i, applicant in result {
    standing = edition.standings[i]
    applicant.asks == (if is_walking[i] { tickets[standing.place.record].asks } else { [] })
      and applicant.is_child == (standing.role is not :adult)
      and applicant.walks_with_child == has_child_walking(i, edition, is_walking)
      and applicant.years == whole_years(standing.place.since.date, edition.day)
  }

  standings = edition.standings
  var walks_with_child = List.filled(standings.size, false)
  for at, standing in standings {
    invariant every guardian, has_child in walks_with_child {
      has_child == any i in 0..at { is_walking[i] and standings[i].role == :child(guardian) }
    }

    if is_walking[at] and standing.role is :child(guardian) { walks_with_child[guardian] = true }
  }

  List.filled_by(standings.size, i => Applicant {
    asks: if is_walking[i] { tickets[standings[i].place.record].asks } else { [] },
    is_child: standings[i].role is not :adult,
    walks_with_child: walks_with_child[i],
    years: whole_years(standings[i].place.since.date, edition.day),
  })
}

// What would keep a ticket holder from walking, even with no limit.
fn obstacle_for(standing: Standing, edition: Edition, tickets: Tickets) -> Obstacle? {
  match standing.role {
    :adult => none
    :child(guardian) if tickets.has(edition.standings[guardian].place.record) => none
    :child(_) => :guardian_has_no_ticket
    :unaccompanied(lack) => :unplaced(lack)
  }
}

fn left_out_of(edition: Edition, tickets: Tickets, is_walking: [Bool]) -> List<LeftOut> {
  proved require may_walk(is_walking, edition, tickets)
  claim are_left_out(result, edition, tickets, is_walking)

  last_walker = is_walking.find_last_where(walks => walks)
  positions = edition.roll.positions()
  var left_out = List<LeftOut>()
  records = tickets.keys().sorted()
  prove records.all_distinct(record => record)
  for done, record in records {
    invariant every j, holder in left_out {
      is_obstacle(holder, edition, tickets, is_walking)
        and records[..done].has(holder.record)
        and every i in 0..j { left_out[i].record < holder.record }
    }

    invariant every earlier in records[..done] {
      any holder in left_out { holder.record == earlier }
        or has_walker(earlier, edition, is_walking)
    }

    why: Obstacle = if positions.get(record) is some(at) {
      if is_walking[at] { continue }
      obstacle_for(edition.standings[at], edition, tickets) else why_not_let_in(at, last_walker)
    } else {
      :off_roll
    }

    left_out.push(LeftOut { record, name: tickets[record].name, why })
  }

  left_out
}

fn why_not_let_in(position: Size, last_walker: Size?) -> Obstacle {
  if last_walker is some(last) and last < position { return :full(last + 1) }
  :no_place_after_guardian
}

// The rules for who walks, in README.md's terms. These share no code with the functions above.

// Whether they'd walk if there were no limit.
spec fn would_walk(standing: Standing, edition: Edition, tickets: Tickets) -> Bool {
  tickets.has(standing.place.record) and match standing.role {
    :adult => true
    :child(at) => edition.standings.get(at) is some(guardian) and tickets.has(guardian.place.record)
    :unaccompanied(_) => false
  }
}

spec fn are_walking(
  is_walking: [Bool],
  edition: Edition,
  tickets: Tickets,
  limit: Places?,
) -> Bool {
  unlimited = edition.standings.map(standing => would_walk(standing, edition, tickets))
  places = limit else return is_walking == unlimited
  are_let_in(is_walking, edition.standings.map(standing => standing.role), unlimited, places)
}

// Whether all of these would walk with no limit, and each child's guardian is among them.
spec fn may_walk(is_walking: [Bool], edition: Edition, tickets: Tickets) -> Bool {
  is_walking.size == edition.standings.size and every i, standing in edition.standings {
    if is_walking[i] {
      would_walk(standing, edition, tickets)
        and if standing.role is :child(guardian) { is_walking.get(guardian) == true }
    }
  }
}

spec fn has_child_walking(position: Int, edition: Edition, is_walking: [Bool]) -> Bool {
  any i, standing in edition.standings {
    standing.role is :child(guardian) and guardian == position and is_walking.get(i) == true
  }
}

// Whether these are just the ticket holders who don't walk, by record, each with the right reason.
spec fn are_left_out(
  left_out: [LeftOut],
  edition: Edition,
  tickets: Tickets,
  is_walking: [Bool],
) -> Bool {
  every j, holder in left_out {
    is_obstacle(holder, edition, tickets, is_walking)
      and every i in 0..j { left_out[i].record < holder.record }
  }
    and every record, _ in tickets {
      any holder in left_out { holder.record == record } or has_walker(record, edition, is_walking)
    }
}

spec fn has_walker(record: Record, edition: Edition, is_walking: [Bool]) -> Bool {
  any i, standing in edition.standings {
    standing.place.record == record and is_walking.get(i) == true
  }
}

spec fn is_obstacle(
  holder: LeftOut,
  edition: Edition,
  tickets: Tickets,
  is_walking: [Bool],
) -> Bool {
  if tickets.get(holder.record)?.name != holder.name { return false }
  if holder.why is :off_roll {
    return every standing in edition.standings { standing.place.record != holder.record }
  }

  any i, standing in edition.standings {
    standing.place.record == holder.record and is_walking.get(i) == false and match holder.why {
      :off_roll => false
      :unplaced(lack) => standing.role == :unaccompanied(lack)
      :guardian_has_no_ticket =>
        standing.role is :child(_) and not would_walk(standing, edition, tickets)
      :full(last_number) => would_walk(standing, edition, tickets)
        and is_last_walker(last_number, is_walking)
        and last_number < standing.place.number
      :no_place_after_guardian => would_walk(standing, edition, tickets)
        and not any number in 1..standing.place.number { is_last_walker(number, is_walking) }
    }
  }
}

spec fn is_last_walker(number: Int, is_walking: [Bool]) -> Bool {
  is_walking.get(number - 1) == true and every i, walks in is_walking { i < number or not walks }
}

spec fn Procession.is_walking(self, record: Record) -> Bool {
  any each in @walkers { each is some(walker) and walker.place.record == record }
}

spec fn Procession.is_left_out(self, record: Record) -> Bool {
  any holder in @left_out { holder.record == record }
}

spec fn Procession.spots(self) -> [Spot?] { @walkers.map(each => each?.spot) }

// Maps are equal whatever their order.
pub proof fn order_of_tickets_changes_nothing(
  edition: Edition,
  tickets: Tickets,
  reordered: Tickets,
  rules: HouseRules,
  limit: Places?,
) {
  require tickets == reordered
  claim if Procession.of(edition, tickets, rules, limit) returns one
      and Procession.of(edition, reordered, rules, limit) returns other {
    one == other
  }

  is_walking = who_walks(edition, tickets, limit)
  prove applicants_for(edition, tickets, is_walking)
    == applicants_for(edition, reordered, is_walking)
  if Procession.of(edition, tickets, rules, limit) returns one
      and Procession.of(edition, reordered, rules, limit) returns other {
    prove one.walkers == other.walkers
    prove are_left_out(other.left_out, edition, tickets, is_walking)
    left_out_is_settled(one.left_out, other.left_out, edition, tickets, is_walking)
  }
}

proof fn left_out_is_settled(
  one: [LeftOut],
  other: [LeftOut],
  edition: Edition,
  tickets: Tickets,
  is_walking: [Bool],
) {
  require are_left_out(one, edition, tickets, is_walking)
  require are_left_out(other, edition, tickets, is_walking)
  claim one == other

  same_members_sorted(one, other, (a, b) => a.record < b.record)
}
