import ./helpers { history_of, usual_rules }

// Numbers 1 to 8 are adults, 9 is a child of 4's, and 10 is a child with no guardian.
fn told(number: Int, family_walks_at: rules.FamilyPlace = :guardian) -> List<Text> {
  var house_rules = usual_rules()
  house_rules.children.family_walks_at = family_walks_at
  var lines = List.filled_by(8, i => "1980-01-01,admitted,{i + 1},Adult {i + 1},1960-01-01")
  lines.push("1995-01-01,admitted,9,Child,1990-01-01,4")
  lines.push("1995-01-01,admitted,10,Child,1990-01-01")

  edition = history_of(lines.map(line => line[..]), house_rules).edition(2000)
  sentences(edition.standings[number - 1], edition, tallies(edition.standings), house_rules)
}

test "an adult is told who walks ahead, and where their section begins and ends" {
  expect told(1) == ["Section 1 takes the 3 adults walking at nos. 1 to 3."]
  expect told(8) == [
    "Sections 1 to 2 take the 6 adults and 1 child walking up to no. 6.",
    "Section 2 is full.",
    "Section 3 takes the 2 adults walking at nos. 7 to 8.",
  ]
}

test "a child is told who their guardian is" {
  expect told(9) == [
    "You are under 14 on 2000-01-31, so you walk with your guardian, no. 4, Adult 4.",
    "Section 1 takes the 3 adults walking up to no. 3.",
    "Section 1 has 1 place left, and the family at no. 4 needs 2.",
    "Section 2 takes the 3 adults and 1 child walking at nos. 4 to 6.",
  ]
}

test "a guardian who goes to their child is told so" {
  expect told(4, :most_junior) == [
    "Your family walks at its most junior member's number, 9.",
    "Sections 1 to 2 take the 7 adults walking up to no. 8.",
    "Section 2 has 1 place left, and the family at no. 9 needs 2.",
    "Section 3 takes the 1 adult and 1 child walking at no. 9.",
  ]
}

test "a child with no section is told what they lack" {
  expect told(10)
    == ["You are under 14 on 2000-01-31, and no guardian is named, so you have no section."]
}
