// Who walks in a year's procession and where, given that year's roll and the tickets.
import ./history { Edition }
import ./posts { Applicant, Choice }
import ./procession { Lack, Role, Spot, Walker }
import ./register { Record }
import ./roll { Place }
import ./rules { HouseRules, whole_years }
import ./tickets { Tickets }

pub data Lineup {
  marchers: List<Marcher?>,  // One for each number on the roll, which is none if they don't walk.
  left_out: List<LeftOut>,   // The ticket holders who don't walk, by record.
}

// A member who walks this year. They have either a post or a spot in a section.
pub data Marcher { place: Place, name: Text, role: Role, choice: Choice, spot: Spot? }

pub data LeftOut { record: Record, name: Text, why: Obstacle }

// Why a ticket holder doesn't walk.
pub type Obstacle = off_roll | unplaced(Lack) | guardian_has_no_ticket

pub fn Lineup.of(edition: Edition, tickets: Tickets, rules: HouseRules) -> Lineup {
  members = edition.walkers
  is_walking = who_walks(edition, tickets)
  choices = posts.allot(applicants_for(edition, tickets, is_walking), rules.posts)
  is_in_section = List.filled_by(members.size, i => is_walking[i] and choices[i].post is none)
  spots = procession.spots_for(members.map(member => member.role), is_in_section, rules)
  marchers = List.filled_by(members.size, i => if is_walking[i] {
    (place, role) = (members[i].place, members[i].role)
    name = tickets[place.record].name
    some(Marcher { place, name, role, choice: choices[i], spot: spots[i] })
  } else {
    none
  })

  Lineup { marchers, left_out: left_out_of(edition, tickets) }
}

fn who_walks(edition: Edition, tickets: Tickets) -> List<Bool> {
  claim are_walking(result, edition, tickets)

  edition.walkers.map(member => {
    tickets.has(member.place.record) and obstacle_for(member, edition, tickets) is none
  })
}

// Someone who doesn't walk asks for nothing.
fn applicants_for(edition: Edition, tickets: Tickets, is_walking: [Bool]) -> List<Applicant> {
  proved require are_walking(is_walking, edition, tickets)
  claim result.size == edition.walkers.size
  claim every i, applicant in result {
    member = edition.walkers[i]
    applicant.asks == (if is_walking[i] { tickets[member.place.record].asks } else { [] })
      and applicant.is_child == (member.role is not :adult)
      and applicant.walks_with_child == has_child_walking(i, edition, tickets)
      and applicant.years == whole_years(member.place.since.date, edition.day)
  }

  members = edition.walkers
  var walks_with_child = List.filled(members.size, false)
  for at, member in members {
    invariant every guardian, has_child in walks_with_child {
      has_child == any i in 0..at { is_walking[i] and members[i].role == :child(guardian) }
    }

    if is_walking[at] and member.role is :child(guardian) { walks_with_child[guardian] = true }
  }

  List.filled_by(members.size, i => Applicant {
    asks: if is_walking[i] { tickets[members[i].place.record].asks } else { [] },
    is_child: members[i].role is not :adult,
    walks_with_child: walks_with_child[i],
    years: whole_years(members[i].place.since.date, edition.day),
  })
}

fn obstacle_for(member: Walker, edition: Edition, tickets: Tickets) -> Obstacle? {
  match member.role {
    :adult => none
    :child(guardian) if tickets.has(edition.walkers[guardian].place.record) => none
    :child(_) => :guardian_has_no_ticket
    :unaccompanied(lack) => :unplaced(lack)
  }
}

fn left_out_of(edition: Edition, tickets: Tickets) -> List<LeftOut> {
  positions = edition.roll.positions()
  var left_out = List<LeftOut>()
  for record in tickets.keys().sorted() {
    why: Obstacle = if positions.get(record) is some(at) {
      obstacle_for(edition.walkers[at], edition, tickets) else continue
    } else {
      :off_roll
    }

    left_out.push(LeftOut { record, name: tickets[record].name, why })
  }

  left_out
}

// The rules for who walks, in README.md's terms. These share no code with the functions above.

spec fn walks(member: Walker, edition: Edition, tickets: Tickets) -> Bool {
  tickets.has(member.place.record) and match member.role {
    :adult => true
    :child(at) => edition.walkers.get(at) is some(guardian) and tickets.has(guardian.place.record)
    :unaccompanied(_) => false
  }
}

spec fn are_walking(is_walking: [Bool], edition: Edition, tickets: Tickets) -> Bool {
  is_walking.size == edition.walkers.size
    and every i, member in edition.walkers { is_walking[i] == walks(member, edition, tickets) }
}

spec fn has_child_walking(position: Int, edition: Edition, tickets: Tickets) -> Bool {
  any member in edition.walkers {
    member.role is :child(guardian) and guardian == position and walks(member, edition, tickets)
  }
}
