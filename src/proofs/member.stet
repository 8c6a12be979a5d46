// Why each of a member's admissions stays under the record that the register gives it.
part of member

pub proof fn records_stay_true(entries: [Entry], next: Entry) {
  claim every member: Member {
    if member.has_true_records(entries) { member.has_true_records(entries + [next]) }
  }
}

pub proof fn merge_keeps_records(
  member: Member,
  duplicate: Member,
  entry: Entry,
  kept: Record,
  rules: HouseRules,
  entries: [Entry],
) {
  require member.has_true_records(entries), duplicate.has_true_records(entries)
  claim if member.after_merge(entry, kept, duplicate, rules) returns merged {
    merged.has_true_records(entries)
  }
}
