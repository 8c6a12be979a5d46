import ./helpers { usual_rules }

// These are the usual rules' posts, for 1 with 15 years, 2 with 10 years, and any 2.
const cross = 0
const banner = 1
const lantern = 2

fn asking(asks: [Size], years: Int = 20) -> Applicant {
  Applicant { asks, is_child: false, walks_with_child: false, years }
}

fn choices_of(applicants: [Applicant]) -> List<Choice> { allot(applicants, usual_rules().posts) }

test "each member gets the first post on their list that has a place" {
  applicants = List.filled(4, asking([cross, banner])) + [asking([]), asking([lantern, banner])]
  expect choices_of(applicants).map(choice => choice.post)
    == [some(cross), some(banner), some(banner), none, none, some(lantern)]
}

test "a senior member's second choice comes before a junior member's first" {
  choices = choices_of([asking([banner]), asking([cross, banner], years: 12), asking([banner])])
  expect choices[1]
    == Choice { post: banner, refusals: [Refusal { post: cross, why: :too_few_years(12) }] }
  expect choices[2] == Choice { post: none, refusals: [Refusal { post: banner, why: :full(2) }] }
}

test "the post's years are enough" {
  expect choices_of([asking([banner], years: 9), asking([banner], years: 10)])
      .map(choice => choice.post)
    == [none, some(banner)]
}

test "a refusal has the first reason that fits" {
  newcomer = asking([cross], years: 3)
  choices = choices_of([
    asking([cross]),
    Applicant { ..newcomer, is_child: true },
    Applicant { ..newcomer, walks_with_child: true },
    newcomer,
    asking([cross]),
  ])
  expect choices[1..].map(choice => choice.refusals[0].why)
    == [:child, :walks_with_child, :too_few_years(3), :full(1)]
}
