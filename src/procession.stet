// Divides a roll into sections. Section 1 has the most senior members, and walks beside the float.
import time { Date }
import ./book { Book }
import ./facts
import ./register { Record }
import ./roll { Place, Roll }
import ./rules { HouseRules, is_before_birthday }

// A child's guardian is given by their position on the roll, which is one less than their number.
pub type Role = adult | child(guardian: Size) | unaccompanied(Lack)

pub table Lack      | text: Str {
  no_guardian       | "no guardian is named"
  guardian_off_roll | "the guardian isn't on the roll"
  guardian_is_child | "the guardian is a child too"
}

// A family walks together at one of its members' numbers.
pub data Spot { walks_at: Int, section: Int }

pub data Walker { place: Place, role: Role, spot: Spot? }

spec fn is_child(place: Place, book: Book, rules: HouseRules, day: Date) -> Bool {
  facts.person(book.entries, place.record) is some(person)
    and is_before_birthday(day, person.born, rules.children.under_age)
}

spec fn is_guardian(adult: Place, child: Place, book: Book) -> Bool {
  facts.person(book.entries, child.record) is some(person)
    and person.guardian is some(named)
    and facts.kept_as(book.entries, named) == adult.record
}

// Everyone on the roll, in order of number, with where they walk.
pub fn arrange(roll: Roll, book: Book, rules: HouseRules, day: Date) -> List<Walker> {
  claim result.size == roll.places.size
  claim every i, walker in result { walker.place == roll.places[i] }

  // Every adult has a section.
  claim every walker in result {
    is_child(walker.place, book, rules, day) or walker.spot is some(spot) and spot.section >= 1
  }

  // A child whose guardian is an adult on the roll walks with them.
  claim every child in result {
    every adult in result {
      if is_child(child.place, book, rules, day)
          and not is_child(adult.place, book, rules, day)
          and is_guardian(adult.place, child.place, book) {
        child.spot == adult.spot
      }
    }
  }

  // No child walks without their guardian.
  claim every child in result {
    if is_child(child.place, book, rules, day) and child.spot is not none {
      any adult in result {
        is_guardian(adult.place, child.place, book)
          and not is_child(adult.place, book, rules, day)
          and adult.spot == child.spot
      }
    }
  }

  roles = roles_on(roll, book, rules, day)
  spots = family_spots(roles, rules)
  List.filled_by(roles.size, i => Walker {
    place: roll.places[i],
    role: roles[i],
    spot: head_of_family(roles[i], i).map(head => spots[head]),
  })
}

fn head_of_family(role: Role, position: Size) -> Size? {
  match role {
    :adult => position
    :child(guardian) => guardian
    :unaccompanied(_) => none
  }
}

spec fn is_role(
  role: Role,
  place: Place,
  roll: Roll,
  book: Book,
  rules: HouseRules,
  day: Date,
) -> Bool {
  match role {
    :adult => not is_child(place, book, rules, day)
    :child(guardian) => is_child(place, book, rules, day)
      and guardian < roll.places.size
      and is_guardian(roll.places[guardian], place, book)
      and not is_child(roll.places[guardian], book, rules, day)
    :unaccompanied(_) => is_child(place, book, rules, day) and every other in roll.places {
      not is_guardian(other, place, book) or is_child(other, book, rules, day)
    }
  }
}

fn roles_on(roll: Roll, book: Book, rules: HouseRules, day: Date) -> List<Role> {
  claim result.size == roll.places.size
  claim every i, role in result { is_role(role, roll.places[i], roll, book, rules, day) }

  positions = roll.positions()
  var roles = List<Role>()
  for at, place in roll.places {
    invariant roles.size == at

    role = role_of(place.record, positions, book, rules, day)
    roles.push(role)
  }

  roles
}

fn role_of(
  record: Record,
  positions: Map<Record, Size>,
  book: Book,
  rules: HouseRules,
  day: Date,
) -> Role {
  member = book.members[record]
  if not rules.children.is_child(member.born, day) { return :adult }

  guardian = book.current_record(member.guardian else return :unaccompanied(:no_guardian))
  position = positions.get(guardian) else return :unaccompanied(:guardian_off_roll)
  if rules.children.is_child(book.members[guardian].born, day) {
    return :unaccompanied(:guardian_is_child)
  }

  :child(position)
}

// For each adult's position on the roll, where they and any children of theirs walk.
fn family_spots(roles: [Role], rules: HouseRules) -> List<Spot> {
  claim result.size == roles.size
  claim every spot in result { spot.section >= 1 }

  var walks_at = List.filled_by(roles.size, position => position)
  if rules.children.family_walks_at is :most_junior {
    for position, role in roles {
      if role is :child(guardian) { walks_at[guardian] = max(walks_at[guardian], position) }
    }
  }

  var family_sizes = List.filled(roles.size, 0)
  for position, role in roles {
    if head_of_family(role, position) is some(head) { family_sizes[walks_at[head]] += 1 }
  }

  sections = fill_sections(family_sizes, rules.section_size)
  walks_at.map(position => Spot { walks_at: position + 1, section: sections[position] })
}

// Gives each family a section, in order. A family that doesn't fit starts the next one.
fn fill_sections(family_sizes: [Int], section_size: Int) -> List<Int> {
  claim result.size == family_sizes.size
  claim every section in result { section >= 1 }

  var sections = List<Int>(), section = 1, taken = 0
  for size in family_sizes {
    if size > 0 and taken > 0 and size > section_size - taken {
      section += 1
      taken = 0
    }

    taken += size
    sections.push(section)
  }

  sections
}
