// The whole of what a member is told about their place on the two rolls.
import unicode
import ./comparison { Comparison, Pair, reason_for }
import ./explain_dates
import ./explain_section { Tally }
import ./reasons { Reason, tally }
import ./register { Record }
import ./rules { HouseRules }

// Whether those who have changed sides of the member are only counted, or are named too.
type Detail = counted | named

// An explanation for each member whose number or section differs from the old roll's.
pub fn for_changed_places(comparison: Comparison, rules: HouseRules) -> Text {
  changed = comparison.pairs.filter(pair => pair.has_changed())
  sections = explain_section.tallies(comparison.edition.standings)
  var text =
    "Changed places on {comparison.edition.day}: {changed.size} of {comparison.pairs.size}\n"
  for pair in changed {
    text.add("\n{explain(pair, comparison, sections, rules, :counted)}")
  }

  text
}

// Returns none if the record hadn't been opened by the roll day.
pub fn for_record(record: Record, comparison: Comparison, rules: HouseRules) -> Text? {
  edition = comparison.edition
  current = edition.book.current_record(record)
  if comparison.pair_for(current) is some(pair) {
    return explain(pair, comparison, explain_section.tallies(edition.standings), rules, :named)
  }

  member = try edition.book.members.get(current)
  why = if member.died is some(date) {
    "died on {date}"
  } else {
    left = member.membership.departure else panic("every active member is on the roll")
    "{left.why.name} on {left.date}"
  }

  "{member.name}, record {current}, {why}, and is on neither roll on {edition.day}.\n"
}

fn explain(
  pair: Pair,
  comparison: Comparison,
  sections: [Tally],
  rules: HouseRules,
  detail: Detail,
) -> Text {
  edition = comparison.edition
  place = pair.standing.place
  member = edition.book.members[place.record]
  old_section = "The old roll cut a section every {rules.section_size.with_noun("number")}, "
    + "which put no. {pair.listing.number} in section {pair.listing.section}."

  "{member.name}, record {place.record}: {headline(pair)}.\n"
    + paragraph("Your date", explain_dates.sentences(member, rules) + [both_dates(pair)])
    + paragraph("Your number", number_lines(pair, comparison, detail))
    + paragraph(
      "Your section",
      [old_section] + explain_section.sentences(pair.standing, edition, sections, rules),
    )
}

fn paragraph(heading: Str, lines: [Text]) -> Text {
  "  {heading}\n" + lines.map(line => "    {line}\n").join("")
}

fn headline(pair: Pair) -> Text {
  section = if pair.standing.spot is some(spot) {
    change(pair.listing.section, spot.section)
  } else {
    "{pair.listing.section} becomes none"
  }

  "number {change(pair.listing.number, pair.standing.place.number)}, and section {section}"
}

fn change(before: Int, after: Int) -> Text {
  if before == after { "{before} stays" } else { "{before} becomes {after}" }
}

fn both_dates(pair: Pair) -> Text {
  since = pair.standing.place.since
  listing = pair.listing
  if pair.causes is none {
    return "Both rolls count you from {since.date} (line {since.line})."
  }

  "You now count from {since.date} (line {since.line}). "
    + "The old roll counted you from {listing.since} (line {listing.line})."
}

fn number_lines(pair: Pair, comparison: Comparison, detail: Detail) -> List<Text> {
  number = pair.standing.place.number
  crossings = comparison.old_numbers.crossings(number - 1)
  (ahead, behind) = (crossings.now_ahead, crossings.now_behind)
  if ahead.is_empty() and behind.is_empty() {
    return ["The same members are ahead of you on both rolls."]
  }

  group_lines("Behind you on the old roll, and now ahead", ahead, pair, comparison, detail)
    + group_lines("Ahead of you on the old roll, and now behind", behind, pair, comparison, detail)
    + ["So your number is {pair.listing.number} + {ahead.size} - {behind.size} = {number}."]
}

fn group_lines(
  heading: Str,
  positions: [Size],
  reader: Pair,
  comparison: Comparison,
  detail: Detail,
) -> List<Text> {
  if positions.is_empty() { return [] }

  reasons = positions.map(at => reason_for(comparison.pairs[at], reader))
  lines = match detail {
    :counted => counts(reasons)
    :named => names(positions, reasons, comparison)
  }

  ["{heading}: {positions.size.with_noun("member")}."] + lines.map(line => "  {line}")
}

fn counts(reasons: [Reason]) -> List<Text> {
  var lines = List<Text>()
  for row, count in tally(reasons) {
    if count > 0 {
      lines.push("{count.with_commas()}: {Reason.all[row].text()}")
    }
  }

  lines
}

fn names(positions: [Size], reasons: [Reason], comparison: Comparison) -> List<Text> {
  var rows: List<List<Text>> = [
    ["No.", "Old no.", "Record", "Name", "Counts from (line)", "On the old roll", "Why"],
  ]

  for i, at in positions {
    pair = comparison.pairs[at]
    (place, listing) = (pair.standing.place, pair.listing)
    rows.push([
      "{place.number}",
      "{listing.number}",
      "{place.record}",
      comparison.edition.name_of(place.record),
      "{place.since.date} ({place.since.line})",
      "{listing.since} ({listing.line})",
      reasons[i].text(),
    ])
  }

  unicode.format_table(rows, [:right, :right, :right]).lines().map(line => "{line}")
}
