// Looks for harm in the rolls of small, crowded registers, under all kinds of house rules.
import ./crowded { Choices, Step, Who, history_from, is_consistent, last_year }
import ./member { Member, Naming }
import ./membership { Membership }
import ./register { Leaving }

test "no section is empty, overfull or out of order" (steps: List<Step>, choices: Choices) {
  history = history_from(steps, choices)
  spots = history.edition(last_year(history)).standings.filter_map(standing => standing.spot)
  in_order = spots.sorted_by(spot => spot.walks_at)
  for i, section in in_order.chunks_by(spot => spot.section) {
    expect section[0].section == i + 1
    expect section.size <= history.rules.section_size or section.all(spot => spot == section[0])
  }
}

fn are_two_people(duplicate: Record, kept: Record, book: Book) -> Bool {
  (first, second) = (book.members[duplicate], book.members[kept])
  first.membership.admitted.date < second.born
    or guardians_of(first, book).has(kept)
    or guardians_of(second, book).has(duplicate)
}

fn guardians_of(member: Member, book: Book) -> List<Record> {
  [member.guardian?.record, member.guardian_on_record].filter_map(named => {
    named.map(record => book.current_record(record))
  })
}

test "being entered twice costs an unbroken member nothing" (steps: List<Step>, choices: Choices) {
  history = history_from(steps, choices)
  year = last_year(history)
  before = history.edition(year)
  date = before.day
  for first in before.roll.places {
    for second in before.roll.places[first.number..] {
      unbroken = [first, second].all(place => {
        before.book.members[place.record].membership.absences.is_empty()
      })

      if not unbroken { continue }

      merge = Entry { line: 9999, date, record: first.record, event: :duplicate_of(second.record) }
      if are_two_people(first.record, second.record, before.book) {
        expect not is_consistent(history.entries + [merge], history.rules)
        continue
      }

      after = History(history.entries + [merge], history.rules).edition(year)
      expect after.roll.places[first.number - 1].record == second.record
    }
  }
}

// What a member's place depends on, once these two records are merged. It's none if they can't be.
fn after_keeping(kept: Record, duplicate: Record, history: History) -> (Membership, Naming?)? {
  date = history.rules.roll_day.in_year(last_year(history))
  merge = Entry { line: 9999, date, record: duplicate, event: :duplicate_of(kept) }
  var book = Book.new()
  book.apply_all(history.entries + [merge], history.rules) catch _ { return none }
  (book.members[kept].membership, book.members[kept].guardian)
}

test "it makes no difference which record is kept" (
  steps: List<Step>,
  leaving_together: List<(Who, Leaving)>,
  choices: Choices,
) {
  last_day = leaving_together.map(((who, why)) => Step { wait: :same_day, who, deed: :leave(why) })
  history = history_from(steps + last_day, choices)
  records = history.edition(last_year(history)).book.members.keys()
  for at, one in records {
    for other in records[..at] {
      if after_keeping(one, other, history) is some(first)
          and after_keeping(other, one, history) is some(second) {
        expect first == second
      }
    }
  }
}
