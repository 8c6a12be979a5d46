// Tells a member how the house rules arrive at their date, a step at a time.
import ./member { Member, Merge, OtherCorrection }
import ./membership { Absence, Start }
import ./rules { HouseRules }

pub fn sentences(member: Member, rules: HouseRules) -> List<Text> {
  membership = member.membership
  var lines = member.merges.map(merge => merge_sentence(merge, rules)), since = membership.admitted
  lines.append(member.other_corrections.map(correction_sentence))
  lines.push(
    if membership.corrected_from is some(wrong) {
      "Your admission was recorded as {wrong}, and has been corrected to {since.date}."
    } else {
      "You were admitted on {since.date}."
    }
  )

  for absence in membership.absences {
    since = absence.applied_to(since, rules)
    left = absence.left
    lines.push("You {left.why.name} on {left.date}, and came back on {absence.back.date}.")
    lines.push(outcome_sentence(absence, since, rules))
  }

  lines
}

fn merge_sentence(merge: Merge, rules: HouseRules) -> Text {
  counted = match rules.duplicates {
    :join => "Time under either counts."
    :one_record => "Only the time under record {merge.admitted_under} counts."
  }

  "On {merge.date}, record {merge.duplicate} was merged into record {merge.kept}. {counted}"
}

fn correction_sentence(correction: OtherCorrection) -> Text {
  match correction {
    :before_merge(record, recorded, corrected) => "Under record {record}, your admission was "
      + "recorded as {recorded}, and has been corrected to {corrected}."
    :of_uncounted_time(corrected) =>
      "An earlier admission has been corrected to {corrected}, but that time doesn't count."
  }
}

fn outcome_sentence(absence: Absence, since: Start, rules: HouseRules) -> Text {
  rule = rules.for_return(absence.left.why)
  grace = rule.keep_within_months.with_noun("month")
  match absence.outcome(rules) {
    :kept => "That is within {grace}, so you keep your date."
    :deducted => "That is over {grace}, so your date moves on by the "
      + "{absence.days().with_noun("day")} away, to {since.date}."
    :restarted => {
      limit = rule.restart_after_months else panic("only a limit makes a member start again")
      "That is over {limit.with_noun("month")}, so you start again from {since.date}."
    }
  }
}
