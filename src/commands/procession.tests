// What `procession` prints, with no limit.
import server/scenarios { CommandResult, run_command, write_file }
import ../helpers { usual_rules }
import ../main {
  example_tickets, failure, procession_for, with_example, without_posts, write_register,
  write_rules,
}
import ../rules { HouseRules, Post, RollDay }

test "the procession has just those who took tickets" with scenarios {
  expected = """
    The procession of 1996: 6 walking, 2 not walking

    Section 1: 4 of 4
      No. 1, José Luis Peña Gil, record 3
      No. 3, Rocío Vega Luna, record 2
      No. 4, Rafael Cano Mora, record 5
      No. 8, Pablo Cano Vidal, record 10, with no. 4

    Section 2: 2 of 4
      No. 5, Carmen Ibáñez Soto, record 4
      No. 7, Lola Márquez Paz, record 8

    Not walking
      Manuel Ortega Ríos, record 1: not on the roll
      Marta Ortega Sanz, record 11: the guardian isn't on the roll

    """
  with_example(() => {
    write_rules(without_posts())
    expect procession_for(
      "record,asks,paid\n11,,yes\n10,,yes\n9,,yes\n8,,yes\n5,,yes\n2,,yes\n1,,no\n3,,yes\n"
    ) == CommandResult { stdout: expected }
    expect procession_for("record,asks\n")
      == CommandResult { stdout: "The procession of 1996: 0 walking, 0 not walking\n" }
  })
}

test "a guardian is listed before a senior child, and a large family has a section" with scenarios {
  expected = """
    The procession of 1996: 3 walking, 0 not walking

    Section 1: 3 of 2
      No. 3, Carmen, record 3
      No. 1, Ana, record 1, with no. 3
      No. 2, Blas, record 2, with no. 3

    """
  with_example(() => {
    write_rules(HouseRules { ..without_posts(), section_size: 2 })
    write_register([
      "1991-03-01,admitted,1,Ana,1990-01-01",
      "1992-03-01,admitted,2,Blas,1990-01-01",
      "1993-03-01,admitted,3,Carmen,1955-01-01",
      "1993-03-01,guardian,2,,,3",
      "1993-03-01,guardian,1,,,3",
    ])
    expect procession_for("record,asks\n2,\n3,\n1,\n") == CommandResult { stdout: expected }
  })
}

test "posts go by number, and each refusal is explained" with scenarios {
  expected = """
    The procession of 1996: 8 walking, 0 not walking

    Guiding cross: 1 of 1
      No. 1, José Luis Peña Gil, record 3

    Banner: 2 of 2
      No. 2, Curro Bernal Rey, record 7
        Not Guiding cross: too few years (13 of 15)
      No. 3, Rocío Vega Luna, record 2

    Lantern: 1 of 2
      No. 7, Lola Márquez Paz, record 8
        Not Banner: too few years (4 of 10)

    Section 1: 4 of 4
      No. 4, Rafael Cano Mora, record 5
        Not Lantern: walks with a child
        Not Banner: walks with a child
      No. 8, Pablo Cano Vidal, record 10, with no. 4
        Not Lantern: children hold no posts
      No. 5, Carmen Ibáñez Soto, record 4
        Not Banner: full, the last place went to no. 3
      No. 6, Inés Romero Díaz, record 6
        Not Guiding cross: too few years (9 of 15)
        Not Banner: too few years (9 of 10)

    """
  with_example(() => {
    expect procession_for(example_tickets) == CommandResult { stdout: expected }
  })
}

test "a guardian may hold a post if their child has no ticket" with scenarios {
  expected = """
    The procession of 1996: 5 walking, 2 not walking

    Banner: 1 of 1
      No. 2, Blas, record 2

    Lantern: 0 of 2

    Section 1: 1 of 2
      No. 4, Diego, record 4

    Section 2: 2 of 2
      No. 1, Ana, record 1
        Not Banner: walks with a child
      No. 5, Elena, record 5, with no. 1

    Section 3: 1 of 2
      No. 6, Félix, record 6

    Not walking
      Inés, record 9: the guardian has no ticket
      Julio, record 10: no guardian is named

    """
  var house_rules = usual_rules()
  house_rules.children.family_walks_at = :most_junior
  house_rules.section_size = 2
  house_rules.posts = [
    Post { name: "Banner", places: 1, years: 0 },
    Post { name: "Lantern", places: 2, years: 0 },
  ]
  with_example(() => {
    write_rules(house_rules)
    write_register([
      "1980-03-01,admitted,1,Ana,1955-01-01",
      "1981-03-01,admitted,2,Blas,1955-01-01",
      "1982-03-01,admitted,3,Carmen,1955-01-01",
      "1983-03-01,admitted,4,Diego,1955-01-01",
      "1995-03-01,admitted,5,Elena,1990-01-01,1",
      "1995-04-01,admitted,6,Félix,1960-01-01",
      "1995-05-01,admitted,7,Gema,1991-01-01,1",
      "1995-06-01,admitted,8,Hugo,1991-01-01,2",
      "1995-07-01,admitted,9,Inés,1991-01-01,3",
      "1995-08-01,admitted,10,Julio,1991-01-01",
    ])
    expect procession_for("record,asks\n1,Banner\n2,Banner\n4,\n5,\n6,\n9,Lantern\n10,\n")
      == CommandResult { stdout: expected }
  })
}

test "the procession needs its year" with scenarios {
  with_example(() => {
    write_file("tickets", "record,asks\n3,\n")
    result = run_command("procession register rules tickets")
    expect (result.exit_code, result.stdout) == (2, "")
    expect result.stderr.contains("--year")
  })
}

test "the procession ignores what was entered after the roll day" with scenarios {
  expected = """
    The procession of 1996: 2 walking, 1 not walking

    Banner: 1 of 2
      No. 1, Blas, record 2

    Section 1: 1 of 4
      No. 2, Ana, record 1
        Not Banner: too few years (9 of 10)

    Not walking
      Carmen, record 3: not on the roll

    """
  var house_rules = usual_rules()
  house_rules.posts = [Post { name: "Banner", places: 2, years: 10 }]
  with_example(() => {
    write_rules(house_rules)
    write_register([
      "1983-02-01,admitted,1,Ana,1955-01-01",
      "1986-01-31,admitted,2,Blas,1955-01-01",
      "1987-01-01,lapsed,1",
      "1990-01-01,readmitted,1",
      "1996-02-10,admitted,3,Carmen,1955-01-01",
      "1996-02-11,corrected,1,,,,1975-02-01",
      "1996-02-12,resigned,2",
    ])
    expect procession_for("record,asks\n1,Banner\n2,Banner\n3,Banner\n")
      == CommandResult { stdout: expected }
  })
}

fn set_roll_day(month: Int, day: Int) {
  write_rules(HouseRules { ..usual_rules(), roll_day: RollDay { month, day } })
}

test "with a late roll day, the procession goes by the year before's roll" with scenarios {
  expected = """
    The procession of 1996, by the roll of 1995-12-31: 3 walking, 1 not walking

    Guiding cross: 0 of 1

    Banner: 0 of 2

    Lantern: 1 of 2
      No. 2, Ana, record 2
        Not Banner: too few years (9 of 10)

    Section 1: 2 of 4
      No. 1, Manuel, record 1
      No. 3, Pablo, record 3, with no. 1
        Not Lantern: children hold no posts

    Not walking
      Eva, record 4: not on the roll

    """
  with_example(() => {
    set_roll_day(12, 31)
    write_register([
      "1960-03-01,admitted,1,Manuel,1940-01-01",
      "1986-02-01,admitted,2,Ana,1960-01-01",
      "1990-03-01,admitted,3,Pablo,1982-11-20,1",
      "1996-02-01,admitted,4,Eva,1970-01-01",
    ])
    expect procession_for("record,asks\n1,\n2,Banner;Lantern\n3,Lantern\n4,\n")
      == CommandResult { stdout: expected }
    expect run_command("roll register rules --year 1996").stdout
      .starts_with("The roll on 1996-12-31: 4 members\n")
  })
}

test "a roll day is late from 15 March" with scenarios {
  (day, heading) = each(
    (14, "The procession of 1996: 3 walking, 0 not walking"),
    (15, "The procession of 1996, by the roll of 1995-03-15: 2 walking, 1 not walking"),
  )
  with_example(() => {
    set_roll_day(3, day)
    write_register([
      "1960-03-01,admitted,1,Manuel,1940-01-01",
      "1995-03-15,admitted,2,Ana,1960-01-01",
      "1995-03-16,admitted,3,Eva,1970-01-01",
    ])
    expect procession_for("record,asks\n1,\n2,\n3,\n").stdout.lines()[0] == heading
  })
}

test "with a late roll day, the year 0 is a wrong command line" with scenarios {
  with_example(() => {
    write_file("tickets", "record,asks\n")
    set_roll_day(3, 15)
    result = run_command("procession register rules tickets --year 0")
    expect (result.exit_code, result.stdout) == (2, "")
    expect result.stderr.contains("--year")
    expect run_command("procession register rules tickets --year 1").stdout
      == "The procession of 1, by the roll of 0000-03-15: 0 walking, 0 not walking\n\n"
        + "Guiding cross: 0 of 1\n\nBanner: 0 of 2\n\nLantern: 0 of 2\n"
    expect run_command("roll register rules --year 0").exit_code == 0

    set_roll_day(3, 14)
    expect run_command("procession register rules tickets --year 0").exit_code == 0
  })
}

test "a bad ticket is refused with its file and line" with scenarios {
  with_example(() => {
    expect procession_for("record,asks\n4,\n3,Banner\n9,Lantern\n99,\n")
      == failure("tickets: line 4: record 9, which was merged into record 4, already has a ticket")
    expect procession_for("record,asks\n3,Banner\n1,Banner;Drum\n")
      == failure(`tickets: line 3: there is no post named "Drum"`)
    expect procession_for("record,asks\n3\n").stderr.starts_with("seniority: tickets: line 2: ")
    expect run_command("procession register rules nowhere --year 1996")
      == failure("nowhere: no such file or folder")
  })
}

// Ana is on the roll of 1996 as record 2, and Blas as record 4. Both are merged after its day.
const merged_late: List<Str> = [
  "1980-03-01,admitted,1,Ana Vega,1950-01-01",
  "1982-03-01,admitted,4,Blas Rey,1955-01-01",
  "1985-12-31,lapsed,1",
  "1987-03-01,admitted,2,Ana Vega Luna,1950-01-01",
  "1990-03-01,admitted,3,Pablo,1988-01-01,2",
  "1996-02-05,admitted,5,B. Rey,1955-01-01",
  "1996-02-10,duplicate,2,,,,,1",
  "1996-02-10,duplicate,5,,,,,4",
]

test "a ticket finds its holder under the record that is on the roll" with scenarios {
  expected = """
    The procession of 1996: 3 walking, 0 not walking

    Guiding cross: 0 of 1

    Banner: 1 of 2
      No. 1, Blas Rey, record 4

    Lantern: 0 of 2

    Section 1: 2 of 4
      No. 2, Ana Vega Luna, record 2
      No. 3, Pablo, record 3, with no. 2

    """
  with_example(() => {
    write_register(merged_late)
    expect procession_for("record,asks\n1,\n3,\n5,Banner\n") == CommandResult { stdout: expected }
  })
}

test "a ticket under both is refused as the holder's second" with scenarios {
  with_example(() => {
    write_register(merged_late)
    expect procession_for("record,asks\n2,\n3,\n1,\n")
      == failure("tickets: line 4: record 1, which stands for record 2, already has a ticket")
    expect procession_for("record,asks\n1,\n3,\n2,\n")
      == failure("tickets: line 4: record 2 already has a ticket")
  })
}

test "a merge after the roll day doesn't find a child's guardian" with scenarios {
  expected = """
    The procession of 1996: 1 walking, 1 not walking

    Section 1: 1 of 4
      No. 2, Ana Vega Luna, record 2

    Not walking
      Pablo, record 3: the guardian isn't on the roll

    """
  with_example(() => {
    write_rules(without_posts())
    write_register([
      "1980-03-01,admitted,1,Ana Vega,1950-01-01",
      "1984-03-01,admitted,3,Pablo,1983-01-01,1",
      "1985-12-31,lapsed,1",
      "1987-03-01,admitted,2,Ana Vega Luna,1950-01-01",
      "1996-02-10,duplicate,2,,,,,1",
    ])
    expect procession_for("record,asks\n1,\n3,\n") == CommandResult { stdout: expected }
  })
}
