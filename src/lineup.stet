// Who walks in a year's procession and where, given that year's roll and the tickets.
import ./history { Edition }
import ./procession { Lack, Role, Spot, Walker }
import ./register { Record }
import ./roll { Place }
import ./rules { HouseRules }
import ./tickets { Tickets }

pub data Lineup {
  marchers: List<Marcher?>,  // One for each number on the roll, which is none if they don't walk.
  left_out: List<LeftOut>,   // The ticket holders who don't walk, by record.
}

// A member who walks this year.
pub data Marcher { place: Place, name: Text, role: Role, spot: Spot? }

pub data LeftOut { record: Record, name: Text, why: Obstacle }

// Why a ticket holder doesn't walk.
pub type Obstacle = off_roll | unplaced(Lack) | guardian_has_no_ticket

pub fn Lineup.of(edition: Edition, tickets: Tickets, rules: HouseRules) -> Lineup {
  members = edition.walkers
  is_walking = members.map(member => {
    tickets.has(member.place.record) and obstacle_for(member, edition, tickets) is none
  })

  spots = procession.spots_for(members.map(member => member.role), is_walking, rules)
  marchers = List.filled_by(members.size, i => if is_walking[i] {
    place = members[i].place
    some(Marcher { place, name: tickets[place.record].name, role: members[i].role, spot: spots[i] })
  } else {
    none
  })

  Lineup { marchers, left_out: left_out_of(edition, tickets) }
}

fn obstacle_for(member: Walker, edition: Edition, tickets: Tickets) -> Obstacle? {
  match member.role {
    :adult => none
    :child(guardian) if tickets.has(edition.walkers[guardian].place.record) => none
    :child(_) => :guardian_has_no_ticket
    :unaccompanied(lack) => :unplaced(lack)
  }
}

fn left_out_of(edition: Edition, tickets: Tickets) -> List<LeftOut> {
  positions = edition.roll.positions()
  var left_out = List<LeftOut>()
  for record in tickets.keys().sorted() {
    why: Obstacle = if positions.get(record) is some(at) {
      obstacle_for(edition.walkers[at], edition, tickets) else continue
    } else {
      :off_roll
    }

    left_out.push(LeftOut { record, name: tickets[record].name, why })
  }

  left_out
}
