// The reasons that a member can be given for someone's having changed sides of them.

// Why the two rolls count a member's seniority from different days.
pub table Cause | text: Str {
  returned      | "earlier time credited on return"
  corrected     | "admission date corrected"
  merged        | "duplicate records merged"
}

// Every reason, in the order that `compare` counts them, with the other member's causes that it
// names.
pub table Reason        | returned: Bool | corrected: Bool | merged: Bool {
  return_only           | true           | false           | false
  correction_only       | false          | true            | false
  merge_only            | false          | false           | true
  return_and_correction | true           | true            | false
  return_and_merge      | true           | false           | true
  correction_and_merge  | false          | true            | true
  all_three             | true           | true            | true
  only_yours            | false          | false           | false
  yours_is_enough       | false          | false           | false
}

// All the causes that one member has, as the reason that names just those.
pub type Causes = Reason where it.has_causes()

// Returns none if the member has none of the three.
pub fn causes_of(returned: Bool, corrected: Bool, merged: Bool) -> Causes? {
  claim (result is not none) == (returned or corrected or merged)
  claim if result is some(causes) {
    (causes.returned, causes.corrected, causes.merged) == (returned, corrected, merged)
  }

  Causes.of(try Reason.all.first_where(reason => {
    (reason.returned, reason.corrected, reason.merged) == (returned, corrected, merged)
  }))
}

pub fn Reason.has_causes(self) -> Bool { @returned or @corrected or @merged }

pub fn Reason.has(self, cause: Cause) -> Bool {
  match cause {
    :returned => @returned
    :corrected => @corrected
    :merged => @merged
  }
}

pub fn Reason.text(self) -> Text {
  match self {
    :only_yours => "their date hasn't changed, but yours has"
    :yours_is_enough => "their date changed too, but the change in yours is enough"
    else => Cause.all.filter(cause => @has(cause)).map(cause => cause.text).join("; ")
  }
}

// How often each reason is given, by its row in the table. There can be thousands for each member,
// so one pass counts them all.
pub fn tally(given: [Reason]) -> [Int; Reason.all.size] {
  // Nobody is left out of the counts, or counted twice.
  claim every reason: Reason { result[Int(reason)] == given.count_of(reason) }

  var counts = [0; Reason.all.size]
  for reason in given { counts[Int(reason)] += 1 }

  counts
}
