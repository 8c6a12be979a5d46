// The procession as the stewards read it.
import time { Date, Year }
import ./posts { Refusal }
import ./procession { LeftOut, Procession, Walker }
import ./rules { HouseRules, Post }

pub fn text(procession: Procession, year: Year, roll_day: Date, rules: HouseRules) -> Text {
  walkers = procession.walkers.filter_map(each => each)
  (walking, not_walking) = (walkers.size.with_commas(), procession.left_out.size.with_commas())
  which_roll: Text = if roll_day.year == year { "" } else { ", by the roll of {roll_day}" }
  var blocks: List<Text> = [
    "The procession of {year}{which_roll}: {walking} walking, {not_walking} not walking\n",
  ]

  var holders = List.filled(rules.posts.size, List<Walker>())
  for walker in walkers {
    if walker.choice.post is some(post) { holders[post].push(walker) }
  }

  for at, post in rules.posts {
    blocks.push(group(post.name, holders[at], post.places, rules.posts))
  }

  for at, section in sections(walkers) {
    blocks.push(group("Section {at + 1}", section, rules.section_size, rules.posts))
  }

  if not procession.left_out.is_empty() {
    blocks.push("Not walking\n" + procession.left_out.map(each => left_out_line(each)).join(""))
  }

  blocks.join("\n")
}

// Families are in walking order, each with the guardian first and then their children by number.
fn sections(walkers: [Walker]) -> List<List<Walker>> {
  var placed = walkers.filter_map(walker => walker.spot.map(spot => (spot, walker)))
  placed.sort_by(((spot, walker)) => {
    (spot.walks_at, walker.role is :child(_), walker.place.number)
  })

  placed.chunks_by(each => each.0.section).map(section => section.map(each => each.1))
}

fn group(title: Str, walkers: [Walker], places: Int, posts: [Post]) -> Text {
  "{title}: {walkers.size.with_commas()} of {places.with_commas()}\n"
    + walkers.map(walker => walker_lines(walker, posts)).join("")
}

fn walker_lines(walker: Walker, posts: [Post]) -> Text {
  company = if walker.role is :child(guardian) { ", with no. {guardian + 1}" } else { "" }
  "  No. {walker.place.number}, {walker.name}, record {walker.place.record}{company}\n"
    + walker.choice.refusals.map(refusal => refusal_line(refusal, posts[refusal.post])).join("")
}

fn refusal_line(refusal: Refusal, post: Post) -> Text {
  why: Text = match refusal.why {
    :child => "children hold no posts"
    :walks_with_child => "walks with a child"
    :too_few_years(years) => "too few years ({years.with_commas()} of {post.years.with_commas()})"
    :full(last_number) => "full, the last place went to no. {last_number}"
  }

  "    Not {post.name}: {why}\n"
}

fn left_out_line(holder: LeftOut) -> Text {
  why: Text = match holder.why {
    :off_roll => "not on the roll"
    :unplaced(lack) => lack.text
    :guardian_has_no_ticket => "the guardian has no ticket"
    :full(last_number) => "the procession is full, the last place went to no. {last_number}"
    :no_place_after_guardian => "a child comes in after the guardian, and no place was left"
  }

  "  {holder.name}, record {holder.record}: {why}\n"
}
