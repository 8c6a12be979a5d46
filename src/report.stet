// The tables that the secretary reads.
import unicode
import ./comparison { Comparison }
import ./history { Edition }
import ./sections { Standing }

pub fn roll(edition: Edition) -> Text {
  var rows: List<List<Text>> = [["No.", "Record", "Name", "Counted from", "Section", "Note"]]
  for standing in edition.standings {
    place = standing.place
    rows.push([
      "{place.number}",
      "{place.record}",
      edition.name_of(place.record),
      "{place.since.date}",
      if standing.spot is some(spot) { "{spot.section}" } else { "-" },
      note(standing),
    ])
  }

  "The roll on {edition.day}: {edition.standings.size.with_noun("member")}\n\n"
    + unicode.format_table(rows, [:right, :right, :left, :left, :right])
}

fn note(standing: Standing) -> Text {
  match standing.role {
    :adult => if standing.spot is some(spot) and spot.walks_at != standing.place.number {
      "guardian, walks with no. {spot.walks_at}"
    } else {
      ""
    }
    :child(guardian) => "child, walks with no. {guardian + 1}"
    :unaccompanied(lack) => "child, not placed: {lack.text}"
  }
}

// A row for `years`.
pub fn year_row(comparison: Comparison) -> List<Text> {
  pairs = comparison.pairs
  [
    "{comparison.edition.day.year}",
    "{pairs.size}",
    "{pairs.count(pair => pair.has_new_number())}",
    "{pairs.count(pair => pair.has_new_section())}",
    "{comparison.parted_children()}",
    "{pairs.count(pair => pair.standing.spot is none)}",
  ]
}

pub fn years(rows: [List<Text>]) -> Text {
  heading: List<Text> = [
    "Year",
    "Members",
    "Other number",
    "Other section",
    "Children reunited",
    "Children not placed",
  ]
  "The house rules against the old roll\n\n"
    + unicode.format_table([heading] + rows, [:left, :right, :right, :right, :right, :right])
}
