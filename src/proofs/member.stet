// Why a member still matches the register's facts after a merge, or after any later entry.
part of member

pub proof fn records_stay_true(entries: [Entry], next: Entry) {
  claim every member: Member {
    if member.has_true_records(entries) { member.has_true_records(entries + [next]) }
  }
}

pub proof fn merge_keeps_records(
  member: Member,
  duplicate: Member,
  entry: Entry,
  kept: Record,
  rules: HouseRules,
  entries: [Entry],
) {
  require member.has_true_records(entries), duplicate.has_true_records(entries)
  claim if member.after_merge(entry, kept, duplicate, rules) returns merged {
    merged.has_true_records(entries)
  }
}

// What `is_same_as` asks of the merged dates.
proof fn merged_dates_fit(merged: Membership, kept: Member, duplicate: Member, rules: HouseRules) {
  require duplicates.is_merged(merged, kept.membership, duplicate.membership, rules)

  spec (a, b) = (kept.membership, duplicate.membership)
  claim merged.corrected_from == a.corrected_from or merged.corrected_from == b.corrected_from
  claim if a.is_unbroken() and b.is_unbroken() { merged.is_unbroken() }
  claim every first: facts.Person {
    every second: facts.Person {
      if kept.is_same_as(first) and duplicate.is_same_as(second) {
        person = facts.as_one(first, second)
        every left in merged.earlier_departures {
          person.has_left and person.unbroken_since is none and person.earliest.date <= left
        }
          and if person.unbroken_since is some(start) {
            merged.is_unbroken() and merged.admitted == start
          }
      }
    }
  }

  if a.is_unbroken() {
    duplicates.unbroken_member_loses_nothing(merged, a, b, rules)
  }

  if b.is_unbroken() {
    duplicates.unbroken_member_loses_nothing(merged, b, a, rules)
  }

  duplicates.earlier_departures_are_real(merged, a, b, rules)
}
