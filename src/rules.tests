import ./helpers { day, rules_text, usual_rules, verdict }

fn edited(old_text: Str, new_text: Str) -> HouseRules {
  parse(rules_text.replace(old_text, new_text))
}

test "lapses and resignations each have their rule" {
  expect usual_rules().for_return(:lapsed)
    == ReturnRule { keep_within_months: 24, restart_after_months: 120 }
  expect usual_rules().for_return(:resigned)
    == ReturnRule { keep_within_months: 0, restart_after_months: 36 }
  expect edited("120", "null").lapse.restart_after_months is none
}

test "a rule that is misspelled or makes no sense is refused" {
  expect verdict(() => edited("restart_after_months", "restart_after")).contains("restart_after")
  expect verdict(() => edited("120", "23")).contains("can't be less than keep_within_months")
  expect verdict(() => edited("14", "-1")).contains("can't be negative")
  expect verdict(() => edited(`"section_size": 4`, `"section_size": 0`))
    .contains("must be 1 or more")
  expect verdict(() => edited(`"month": 1, "day": 31`, `"month": 2, "day": 29`))
    .contains("every year has")
}

test "the house rules may have posts" {
  expect usual_rules().posts.map(post => post.name) == ["Guiding cross", "Banner", "Lantern"]
  expect usual_rules().posts[1] == Post { name: "Banner", places: 2, years: 10 }

  without_posts = rules_text.cut_text(",\n  \"posts\"").0 + "}"
  expect parse(without_posts) == HouseRules { ..usual_rules(), posts: [] }
}

test "a post needs a place, and its years" {
  expect verdict(() => edited(`"places": 1`, `"places": 0`)).contains("must be 1 or more")
  expect verdict(() => edited(`"years": 0`, `"years": -1`)).contains("can't be negative")
  expect verdict(() => edited(`, "years": 0`, "")).contains("years")
}

test "a post has a name that a ticket can ask for" {
  expect verdict(() => edited("Banner", "Lantern")).contains("two posts with one name")
  expect verdict(() => edited("Banner", "")).contains("can't be empty")
  expect verdict(() => edited("Banner", each("Ban;ner", `Ban\nner`, `Ban\u007fner`)))
    .contains("a semicolon or a control character")
  expect verdict(() => edited("Banner", each(" Banner", "Banner ", `Banner\u00a0`)))
    .contains("at either end")
  expect verdict(() => edited("Banner", each("lantern", "Guión, 2.º"))) == "accepted"
}

test "a date on the roll day belongs to that year's roll" {
  roll_day = usual_rules().roll_day
  expect roll_day.first_year_from(day("1990-01-31")) == 1990
  expect roll_day.first_year_from(day("1990-02-01")) == 1991
  expect roll_day.first_year_from(day("9999-02-01")) is none
}

test "a year of membership is complete on its anniversary" {
  expect whole_years(day("1996-01-31"), day("1996-01-31")) == 0
  expect whole_years(day("1986-02-01"), day("1996-01-31")) == 9
  expect whole_years(day("1986-01-31"), day("1996-01-31")) == 10
  expect whole_years(day("1988-02-29"), day("1998-02-28")) == 9
  expect whole_years(day("1988-02-29"), day("1998-03-01")) == 10
}

test "childhood ends on the birthday" {
  rule = usual_rules().children
  expect rule.is_child(day("2000-01-31"), day("2014-01-30"))
  expect not rule.is_child(day("2000-01-31"), day("2014-01-31"))
  expect rule.is_child(day("2000-02-29"), day("2014-02-28"))
  expect not rule.is_child(day("2000-02-29"), day("2014-03-01"))
}
