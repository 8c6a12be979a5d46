// Tells a member why they walk in their section, in figures that can be counted on the roll.
import ./history { Edition }
import ./rules { HouseRules }
import ./sections as procession { Spot, Standing }

// What one section holds. `first` and `last` are the numbers at which its families walk.
pub data Tally {
  first: Int,
  last: Int,
  first_family_size: Int = 0,
  adults: Int = 0,
  children: Int = 0,
}

// Section 1 is at index 0.
pub fn tallies(standings: [Standing]) -> List<Tally> {
  placed = standings.filter_map(standing => standing.spot.map(spot => (spot, standing.role)))
  var sections = List<Tally>()
  for (spot, role) in placed.sorted_by(each => each.0.walks_at) {
    if spot.section > sections.size {
      sections.push(Tally { first: spot.walks_at, last: spot.walks_at })
    }

    edit tally = sections[spot.section - 1]
    tally.last = spot.walks_at
    if spot.walks_at == tally.first { tally.first_family_size += 1 }
    if role is :adult { tally.adults += 1 } else { tally.children += 1 }
  }

  sections
}

pub fn sentences(
  standing: Standing,
  edition: Edition,
  sections: [Tally],
  rules: HouseRules,
) -> List<Text> {
  var lines = List<Text>()
  child = "You are under {rules.children.under_age} on {edition.day}"
  match standing.role {
    :adult => {}
    :child(position) => {
      guardian = edition.standings[position].place
      name = edition.name_of(guardian.record)
      lines.push("{child}, so you walk with your guardian, no. {guardian.number}, {name}.")
    }
    :unaccompanied(lack) => return ["{child}, and {lack.text}, so you have no section."]
  }

  spot = standing.spot else panic("only an unaccompanied child has no section")
  if rules.children.family_walks_at is :most_junior
      and (standing.role is :child(_) or spot.walks_at != standing.place.number) {
    lines.push("Your family walks at its most junior member's number, {spot.walks_at}.")
  }

  if spot.section > 1 {
    lines.append(those_ahead(sections, spot.section, rules.section_size))
  }

  own = sections[spot.section - 1]
  numbers = if own.first == own.last { "no. {own.first}" } else { "nos. {own.first} to {own.last}" }
  lines.push(
    "Section {spot.section} takes the {people(own.adults, own.children)} walking at {numbers}."
  )
  lines
}

fn those_ahead(sections: [Tally], section: Int, section_size: Int) -> List<Text> {
  ahead = sections[..section - 1]
  previous = sections[section - 2]
  own = sections[section - 1]
  everyone = people(ahead.sum(tally => tally.adults), ahead.sum(tally => tally.children))
  which = if section == 2 { "Section 1 takes" } else { "Sections 1 to {section - 1} take" }
  free = section_size - previous.adults - previous.children
  why = if free <= 0 {
    "is full"
  } else {
    "has {free.with_noun("place")} left, and the family at no. {own.first} needs {own.first_family_size}"
  }

  ["{which} the {everyone} walking up to no. {previous.last}.", "Section {section - 1} {why}."]
}

fn people(adults: Int, children: Int) -> Text {
  if children == 0 { return adults.with_noun("adult") }
  "{adults.with_noun("adult")} and {children.with_noun("child", "children")}"
}
