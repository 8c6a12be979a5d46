// The procession as the stewards read it.
import time { Date, Year }
import ./lineup { LeftOut, Lineup, Marcher }
import ./posts { Refusal }
import ./rules { HouseRules, Post }

pub fn text(lineup: Lineup, year: Year, roll_day: Date, rules: HouseRules) -> Text {
  marchers = lineup.marchers.filter_map(each => each)
  (walking, not_walking) = (marchers.size.with_commas(), lineup.left_out.size.with_commas())
  which_roll: Text = if roll_day.year == year { "" } else { ", by the roll of {roll_day}" }
  var blocks: List<Text> = [
    "The procession of {year}{which_roll}: {walking} walking, {not_walking} not walking\n",
  ]

  var holders = List.filled(rules.posts.size, List<Marcher>())
  for marcher in marchers {
    if marcher.choice.post is some(post) { holders[post].push(marcher) }
  }

  for at, post in rules.posts {
    blocks.push(group(post.name, holders[at], post.places, rules.posts))
  }

  for at, section in sections(marchers) {
    blocks.push(group("Section {at + 1}", section, rules.section_size, rules.posts))
  }

  if not lineup.left_out.is_empty() {
    blocks.push("Not walking\n" + lineup.left_out.map(each => left_out_line(each)).join(""))
  }

  blocks.join("\n")
}

// Families are in walking order, each with the guardian first and then their children by number.
fn sections(marchers: [Marcher]) -> List<List<Marcher>> {
  var placed = marchers.filter_map(marcher => marcher.spot.map(spot => (spot, marcher)))
  placed.sort_by(((spot, marcher)) => {
    (spot.walks_at, marcher.role is :child(_), marcher.place.number)
  })

  placed.chunks_by(each => each.0.section).map(section => section.map(each => each.1))
}

fn group(title: Str, marchers: [Marcher], places: Int, posts: [Post]) -> Text {
  "{title}: {marchers.size.with_commas()} of {places.with_commas()}\n"
    + marchers.map(marcher => marcher_lines(marcher, posts)).join("")
}

fn marcher_lines(marcher: Marcher, posts: [Post]) -> Text {
  company = if marcher.role is :child(guardian) { ", with no. {guardian + 1}" } else { "" }
  "  No. {marcher.place.number}, {marcher.name}, record {marcher.place.record}{company}\n"
    + marcher.choice.refusals.map(refusal => refusal_line(refusal, posts[refusal.post])).join("")
}

fn refusal_line(refusal: Refusal, post: Post) -> Text {
  why: Text = match refusal.why {
    :child => "children hold no posts"
    :walks_with_child => "walks with a child"
    :too_few_years(years) => "too few years ({years.with_commas()} of {post.years.with_commas()})"
    :full(last_number) => "full, the last place went to no. {last_number}"
  }

  "    Not {post.name}: {why}\n"
}

fn left_out_line(holder: LeftOut) -> Text {
  why: Text = match holder.why {
    :off_roll => "not on the roll"
    :unplaced(lack) => lack.text
    :guardian_has_no_ticket => "the guardian has no ticket"
    :full(last_number) => "the procession is full, the last place went to no. {last_number}"
    :no_place_after_guardian => "a child comes in after the guardian, and no place was left"
  }

  "  {holder.name}, record {holder.record}: {why}\n"
}
