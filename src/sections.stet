// Divides a roll into sections. Section 1 has the most senior members, and walks beside the float.
part proofs/sections

import time { Date }
import ./book { Book }
import ./facts
import ./register { Record }
import ./roll { Place, Roll }
import ./rules { HouseRules, is_before_birthday }

// A child's guardian is given by their position on the roll, which is one less than their number.
pub type Role = adult | child(guardian: Size) | unaccompanied(Lack)

pub table Lack      | text: Str {
  no_guardian       | "no guardian is named"
  guardian_off_roll | "the guardian isn't on the roll"
  guardian_is_child | "the guardian is a child too"
}

// A family walks together at one of its members' numbers.
pub data Spot { walks_at: Int, section: Int }

// A member's number and section on the roll. A child whom the roll doesn't place has no spot.
pub data Standing { place: Place, role: Role, spot: Spot? }

spec fn is_child(place: Place, book: Book, rules: HouseRules, day: Date) -> Bool {
  facts.person(book.entries, place.record) is some(person)
    and is_before_birthday(day, person.born, rules.children.under_age)
}

spec fn is_guardian(adult: Place, child: Place, book: Book) -> Bool {
  facts.person(book.entries, child.record) is some(person)
    and person.guardian is some(named)
    and facts.kept_as(book.entries, named.record) == adult.record
}

// Everyone on the roll, in order of number, with their section if they have one.
pub fn arrange(roll: Roll, book: Book, rules: HouseRules, day: Date) -> List<Standing> {
  claim result.size == roll.places.size
  claim every i, standing in result { standing.place == roll.places[i] }

  // Every adult has a section.
  claim every standing in result {
    is_child(standing.place, book, rules, day) or standing.spot is some(spot) and spot.section >= 1
  }

  // A child whose guardian is an adult on the roll walks with them.
  claim every child in result {
    every adult in result {
      if is_child(child.place, book, rules, day)
          and not is_child(adult.place, book, rules, day)
          and is_guardian(adult.place, child.place, book) {
        child.spot == adult.spot
      }
    }
  }

  // No child walks without their guardian.
  claim every child in result {
    if is_child(child.place, book, rules, day) and child.spot is not none {
      any adult in result {
        is_guardian(adult.place, child.place, book)
          and not is_child(adult.place, book, rules, day)
          and adult.spot == child.spot
      }
    }
  }

  claim every standing in result {
    is_role(standing.role, standing.place, roll, book, rules, day)
  }

  claim are_family_numbers(
    result.map(standing => standing.spot),
    result.map(standing => standing.role),
    rules,
  )
  claim are_filled_in_order(result.map(standing => standing.spot), rules.section_size)

  roles = roles_on(roll, book, rules, day)
  spots = spots_for(roles, List.filled(roles.size, true), rules)
  List.filled_by(roles.size, i => Standing {
    place: roll.places[i],
    role: roles[i],
    spot: spots[i],
  })
}

// Each family walks at the number of one of its own who walks, whom the house rules choose.
pub spec fn are_family_numbers(spots: [Spot?], roles: [Role], rules: HouseRules) -> Bool {
  spots.size == roles.size and every i, each in spots {
    if each is some(spot) {
      1 <= spot.walks_at <= roles.size
        and are_one_family(roles, i, spot.walks_at - 1)
        and spots[spot.walks_at - 1] is not none
        and match rules.children.family_walks_at {
          :guardian => roles[spot.walks_at - 1] is :adult
          :most_junior => i + 1 <= spot.walks_at
        }
    }
  }
}

spec fn are_one_family(roles: [Role], a: Int, b: Int) -> Bool {
  match (roles.get(a), roles.get(b)) {
    (some(:adult), some(:adult)) => a == b
    (some(:adult), some(:child(guardian))) => guardian == a
    (some(:child(guardian)), some(:adult)) => guardian == b
    (some(:child(guardian)), some(:child(other))) => guardian == other
    else => false
  }
}

// Sections fill in order of the numbers at which families walk, with none left empty.
pub spec fn are_filled_in_order(spots: [Spot?], section_size: Int) -> Bool {
  every each in spots {
    if each is some(spot) {
      is_in_first_section_with_room(spot, spots, section_size)
        and is_not_crowded(spot, spots, section_size)
        and every other in spots {
          if other is some(behind) and spot.walks_at <= behind.walks_at {
            spot.section <= behind.section
          }
        }
    }
  }
}

// A family joins those just ahead if it fits. If not, it starts the next section.
spec fn is_in_first_section_with_room(spot: Spot, spots: [Spot?], section_size: Int) -> Bool {
  family = walking_at(spots, spot.walks_at)
  ahead = walking_before(spots, spot.walks_at, spot.section)
  if ahead > 0 { return ahead + family <= section_size }

  previous = walking_before(spots, spot.walks_at, spot.section - 1)
  spot.section == 1 or previous > 0 and previous + family > section_size
}

// A section is only ever over its size if one family has it to itself.
spec fn is_not_crowded(spot: Spot, spots: [Spot?], section_size: Int) -> Bool {
  everyone = walking_before(spots, spots.size + 1, spot.section)
  everyone <= section_size or everyone == walking_at(spots, spot.walks_at)
}

spec fn walking_at(spots: [Spot?], number: Int) -> Int {
  spots.count(each => each is some(spot) and spot.walks_at == number)
}

// How many walk in this section at a lower number than this one.
spec fn walking_before(spots: [Spot?], number: Int, section: Int) -> Int {
  spots.count(each => each is some(spot) and spot.section == section and spot.walks_at < number)
}

fn head_of_family(role: Role, position: Size) -> Size? {
  match role {
    :adult => position
    :child(guardian) => guardian
    :unaccompanied(_) => none
  }
}

spec fn is_role(
  role: Role,
  place: Place,
  roll: Roll,
  book: Book,
  rules: HouseRules,
  day: Date,
) -> Bool {
  match role {
    :adult => not is_child(place, book, rules, day)
    :child(guardian) => is_child(place, book, rules, day)
      and guardian < roll.places.size
      and is_guardian(roll.places[guardian], place, book)
      and not is_child(roll.places[guardian], book, rules, day)
    :unaccompanied(_) => is_child(place, book, rules, day) and every other in roll.places {
      not is_guardian(other, place, book) or is_child(other, book, rules, day)
    }
  }
}

fn roles_on(roll: Roll, book: Book, rules: HouseRules, day: Date) -> List<Role> {
  claim result.size == roll.places.size
  claim every i, role in result { is_role(role, roll.places[i], roll, book, rules, day) }

  positions = roll.positions()
  var roles = List<Role>()
  for at, place in roll.places {
    invariant roles.size == at

    role = role_of(place.record, positions, book, rules, day)
    roles.push(role)
  }

  roles
}

fn role_of(
  record: Record,
  positions: Map<Record, Size>,
  book: Book,
  rules: HouseRules,
  day: Date,
) -> Role {
  member = book.members[record]
  if not rules.children.is_child(member.born, day) { return :adult }

  named = member.guardian else return :unaccompanied(:no_guardian)
  guardian = book.current_record(named.record)
  position = positions.get(guardian) else return :unaccompanied(:guardian_off_roll)
  if rules.children.is_child(book.members[guardian].born, day) {
    return :unaccompanied(:guardian_is_child)
  }

  :child(position)
}

// Where each member walks, in order of number. Only those who are present take a place.
pub fn spots_for(roles: [Role], is_present: [Bool], rules: HouseRules) -> List<Spot?> {
  proved require are_guardians_adults(roles), are_guardians_present(roles, is_present)
  claim result.size == roles.size
  claim every i, role in roles {
    match role {
      _ if not is_present[i] => result[i] is none
      :adult => result[i] is some(spot) and spot.section >= 1
      :child(guardian) => result[i] == result[guardian]
      :unaccompanied(_) => result[i] is none
    }
  }

  claim are_family_numbers(result, roles, rules)
  claim are_filled_in_order(result, rules.section_size)

  walks_at = family_positions(roles, is_present, rules)
  var family_sizes = List.filled(roles.size, 0)
  for done, each in walks_at {
    invariant every i, size in family_sizes { size == walks_at[..done].count(other => other == i) }

    if each is some(position) { family_sizes[position] += 1 }
  }

  sections = fill_sections(family_sizes, rules.section_size)
  spots = walks_at.map(each => each.map(position => Spot {
    walks_at: position + 1,
    section: sections[position],
  }))

  proof sections_hold_their_families(spots, family_sizes, sections, rules.section_size)
  spots
}

// For each member, the position on the roll at which their family walks.
fn family_positions(roles: [Role], is_present: [Bool], rules: HouseRules) -> List<Size?> {
  proved require are_guardians_adults(roles), are_guardians_present(roles, is_present)
  claim result.size == roles.size
  claim every i, role in roles {
    if is_present[i] and head_of_family(role, i) is some(head) {
      result[i] is some(at)
        and at < roles.size
        and is_present[at]
        and result[i] == result[head]
        and head_of_family(roles[at], at) == head
        and if rules.children.family_walks_at is :guardian { at == head } else { i <= at }
    } else {
      result[i] is none
    }
  }

  var by_head = List.filled_by(roles.size, position => Size(position))
  if rules.children.family_walks_at is :most_junior {
    for position, role in roles {
      invariant every head, at in by_head {
        head <= at < roles.size and (at == head or is_present[at] and roles[at] == :child(head))
      }

      invariant every i in 0..position {
        if is_present[i] and roles[i] is :child(guardian) { i <= by_head[guardian] }
      }

      if is_present[position] and role is :child(guardian) {
        by_head[guardian] = max(by_head[guardian], position)
      }
    }
  }

  List.filled_by(roles.size, i => {
    if is_present[i] { head_of_family(roles[i], i).map(head => by_head[head]) } else { none }
  })
}

// Gives each family a section, in order. A family that doesn't fit starts the next one.
fn fill_sections(family_sizes: [Int], section_size: Int) -> List<Int> {
  proved require every size in family_sizes { size >= 0 }
  claim result.size == family_sizes.size
  claim is_filling(family_sizes, result, section_size)

  var sections = List<Int>(), section = 1, taken = 0
  for at, size in family_sizes {
    invariant sections.size == at and is_filling(family_sizes, sections, section_size)
    invariant section == (sections.last() else 1)
    invariant taken == load(family_sizes, sections, section)
    invariant section == 1 or taken > 0

    spec before = sections
    if size > 0 and taken > 0 and size > section_size - taken {
      section += 1
      taken = 0
    }

    taken += size
    sections.push(section)
    proof one_more_family(family_sizes, before, section, section_size)
  }

  sections
}
