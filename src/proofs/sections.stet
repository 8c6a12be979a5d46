// Takes what fill_sections knows of the families' sizes, and says it of the people in each section.
part of sections

pub spec fn are_guardians_adults(roles: [Role]) -> Bool {
  every role in roles {
    if role is :child(guardian) { guardian < roles.size and roles[guardian] is :adult }
  }
}

pub spec fn are_guardians_present(roles: [Role], is_present: [Bool]) -> Bool {
  is_present.size == roles.size and every i, role in roles {
    if is_present[i] and role is :child(guardian) { is_present.get(guardian) == true }
  }
}

// How many places in this section are taken by the families that have been given one so far.
spec fn load(sizes: [Int], sections: [Int], section: Int) -> Int {
  last = sections.last() else return 0
  size = if last == section { sizes.get(sections.size - 1) else 0 } else { 0 }
  load(sizes, sections[..sections.size - 1], section) + size
}

spec fn is_filling(sizes: [Int], sections: [Int], section_size: Int) -> Bool {
  sections.size <= sizes.size and every i, section in sections {
    section >= 1
      and every j in 0..i { sections[j] <= section }
      and if sizes[i] > 0 {
        has_room(sizes, sections[..i], section, section_size)
          and (load(sizes, sections, section) <= section_size
            or load(sizes, sections, section) == sizes[i])
      }
  }
}

// Whether the next family belongs in this section.
spec fn has_room(sizes: [Int], sections: [Int], section: Int, section_size: Int) -> Bool {
  family = sizes.get(sections.size) else 0
  ahead = load(sizes, sections, section)
  if ahead > 0 { return ahead + family <= section_size }

  previous = load(sizes, sections, section - 1)
  section == 1 or previous > 0 and previous + family > section_size
}

proof fn one_more_family(sizes: [Int], sections: [Int], next: Int, section_size: Int) {
  require sections.size < sizes.size, every size in sizes { size >= 0 }
  require is_filling(sizes, sections, section_size), next >= (sections.last() else 1)

  claim load(sizes, sections + [next], next) == load(sizes, sections, next) + sizes[sections.size]
  claim load(sizes, sections, next) >= 0
  claim next == (sections.last() else 1) or load(sizes, sections, next) == 0
  claim if sizes[sections.size] == 0 or has_room(sizes, sections, next, section_size) {
    is_filling(sizes, sections + [next], section_size)
  }
}

spec fn are_spots_in(spots: [Spot?], sections: [Int]) -> Bool {
  every each in spots {
    if each is some(spot) {
      1 <= spot.walks_at <= sections.size and spot.section == sections[spot.walks_at - 1]
    }
  }
}

proof fn load_counts_people(
  spots: [Spot?],
  sizes: [Int],
  sections: [Int],
  count: Int,
  section: Int,
) {
  require are_spots_in(spots, sections), 0 <= count <= sections.size, sizes.size == sections.size
  require every i, size in sizes { size == walking_at(spots, i + 1) }
  claim walking_before(spots, count + 1, section) == load(sizes, sections[..count], section)

  if count > 0 {
    load_counts_people(spots, sizes, sections, count - 1, section)
  }
}

proof fn sections_hold_their_families(
  spots: [Spot?],
  sizes: [Int],
  sections: [Int],
  section_size: Int,
) {
  require are_spots_in(spots, sections), sizes.size == sections.size, spots.size == sections.size
  require every i, size in sizes { size == walking_at(spots, i + 1) }
  require is_filling(sizes, sections, section_size)
  claim are_filled_in_order(spots, section_size)

  prove every each in spots {
    if each is some(spot) {
      is_in_first_section_with_room(spot, spots, section_size)
        and is_not_crowded(spot, spots, section_size)
    }
  } by {
    if each is some(spot) {
      load_counts_people(spots, sizes, sections, sections.size, spot.section)
    }
  }
}
