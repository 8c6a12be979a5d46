import ./helpers { usual_rules }
import ./history { History }

test "an invented register is consistent, and reads back as it was written" (seed: Int) {
  invented = entries(Plan { seed, from: 1980, to: 2010, admissions: 3 })
  expect register.parse(register.write(invented)) == invented
  duplicates = each(rules.DuplicateRule.all)
  _ = History(invented, rules.HouseRules { ..usual_rules(), duplicates })
}

test "the usual plan has every kind of entry" {
  text = register.write(entries(Plan {}))
  kind = each("lapsed", "resigned", "readmitted", "died", "guardian", "corrected", "duplicate")
  expect text.count(",{kind},") >= 10
}

test "the seed decides the register" {
  expect entries(Plan { seed: 5 }) == entries(Plan { seed: 5 })
  expect entries(Plan { seed: 5 }) != entries(Plan { seed: 6 })
}

test "a plan may be at either end of the calendar, or have nobody in it" {
  expect not entries(Plan { from: 100, to: 110 }).is_empty()
  expect not entries(Plan { from: 9990, to: 9999 }).is_empty()
  expect entries(Plan { admissions: 0 }).is_empty()
}

test "someone who lapsed under only one of two records isn't readmitted after the merge" {
  _ = History(entries(Plan { seed: 1, from: 1945, admissions: each(30, 500) }), usual_rules())
}
