// These tests run the real main on a simulated machine.
import server/scenarios { CommandResult, run_command, start_command, write_file }
import ./helpers { header, register_text, rules_text, usual_rules }
import ./rules { DuplicateRule, HouseRules, Post, RollDay }

const example: [u8] = embed "../example/register.csv"
const example_tickets: Str = embed "../example/tickets.csv"

fn with_example(scene: fn()) {
  files: [(Str, [u8])] = [("register", example), ("rules", rules_text.bytes)]
  scenarios.run(main, autostart: false, files: files, scene)
}

fn write_register(lines: [Str]) { write_file("register", register_text(lines)) }

fn write_rules(house_rules: HouseRules) { write_file("rules", json.encode(house_rules)) }

fn failure(message: Str) -> CommandResult {
  CommandResult { exit_code: 1, stderr: "seniority: {message}\n" }
}

test "the latest roll is printed" with scenarios {
  expected = """
    The roll on 1996-01-31: 9 members

    No.  Record  Name                Counted from  Section  Note
      1       3  José Luis Peña Gil  1980-02-24          1
      2       7  Curro Bernal Rey    1982-02-21          1
      3       2  Rocío Vega Luna     1982-05-07          1
      4       5  Rafael Cano Mora    1983-02-20          2
      5       4  Carmen Ibáñez Soto  1985-05-15          2
      6       6  Inés Romero Díaz    1986-02-16          2
      7       8  Lola Márquez Paz    1991-02-17          3
      8      10  Pablo Cano Vidal    1995-03-05          2  child, walks with no. 4
      9      11  Marta Ortega Sanz   1995-03-05          -  child, not placed: the guardian isn't on the roll

    """
  with_example(() => {
    expect run_command("roll register rules") == CommandResult { stdout: expected }
  })
}

test "a roll counts the entries up to and including its day" with scenarios {
  with_example(() => {
    write_register([
      "1980-01-31,admitted,1,Ana,1960-01-01",
      "1980-02-01,admitted,2,Blas,1960-01-01",
    ])
    expect run_command("roll register rules --year 1979").stdout.contains(": 0 members\n")
    expect run_command("roll register rules --year 1980").stdout.contains(": 1 member\n")
    expect run_command("roll register rules --year 9999").stdout.contains(": 2 members\n")
    expect run_command("roll register rules --year 10000").exit_code == 2
  })
}

test "a problem names its file" with scenarios {
  with_example(() => {
    expect run_command("roll nowhere rules") == failure("nowhere: no such file or folder")
    expect run_command("roll register register").stderr.starts_with("seniority: register: ")

    write_register(["1990-01-01,died,1"])
    expect run_command("roll register rules --year 1980")
      == failure("register: line 2: record 1 hasn't been admitted")

    write_file("register", header)
    expect run_command("roll register rules")
      == failure("the register has no latest roll, so choose one with --year")
  })
}

test "a reader that goes away ends the tool with 141" with scenarios {
  with_example(() => {
    process = start_command("roll register rules")
    process.close_output()
    expect process.wait_for_exit(1m) == 141
  })
}

test "an invented register can be read by the other commands" with scenarios {
  with_example(() => {
    write_file("register", run_command("invent --from 1990 --to 1999 --admissions 5").stdout)
    expect run_command("roll register rules").stdout.starts_with("The roll on 2000-01-31: ")
    expect run_command("invent --from 1990 --to 1989").exit_code == 2
  })
}

test "compare counts each year's changes" with scenarios {
  with_example(() => {
    lines = run_command("compare register rules").stdout
      .lines()
      .map(line => line.words().list().join(" "))
    expect lines[3] == "1976 1 0 0 0 0"
    expect lines[23] == "1996 9 6 5 1 1"
  })
}

test "compare and explain tell members about their places" with scenarios {
  headline = "Rafael Cano Mora, record 5: number 2 becomes 4, and section 1 becomes 2.\n"
  with_example(() => {
    expect run_command("compare register rules").stdout.contains(headline)
    expect run_command("explain register rules 5").stdout.starts_with(headline)
    expect run_command("explain register rules 5 --year 1980")
      == failure("record 5 hadn't been admitted by 1980-01-31")
  })
}

fn run_on(lines: [Str], command: Str, duplicates: DuplicateRule = :join) -> CommandResult {
  write_register(lines)
  write_rules(HouseRules { ..usual_rules(), duplicates })
  run_command(command)
}

test "after a merge, a child walks with the guardian who was named last" with scenarios {
  lines: List<Str> = [
    "1980-03-01,admitted,1,Blas,1950-01-01",
    "1985-03-01,admitted,2,Ana,1950-01-01",
    "1990-03-01,admitted,3,Pablo,1989-01-01,1",
    "1990-03-01,admitted,4,Marta,1989-01-01,1",
    "1991-12-31,lapsed,3",
    "1993-03-01,admitted,5,Pablo,1989-01-01,2",
    "1993-03-01,admitted,6,Marta,1989-01-01,1",
    "1993-05-01,died,1",
    "1993-06-01,guardian,4,,,2",
    "1993-09-01,admitted,7,Marta,1989-01-01",
    "1994-03-01,duplicate,5,,,,,3",
    "1994-03-01,duplicate,4,,,,,6",
    "1994-03-01,duplicate,6,,,,,7",
  ]
  expected = """
    The roll on 1995-01-31: 3 members

    No.  Record  Name   Counted from  Section  Note
      1       2  Ana    1985-03-01          1
      2       3  Pablo  1990-03-01          1  child, walks with no. 1
      3       7  Marta  1990-03-01          1  child, walks with no. 1

    """
  with_example(() => {
    expect run_on(lines, "roll register rules") == CommandResult { stdout: expected }
  })
}

const two_entered_twice: List<Str> = [
  "1980-03-01,admitted,1,Ana,1950-01-01",
  "1981-03-01,admitted,2,Blas,1950-01-01",
  "1985-03-01,admitted,3,Carmen,1950-01-01",
  "1990-03-01,admitted,4,Ana,1950-01-01",
  "1991-03-01,admitted,5,Blas,1950-01-01",
  "1995-12-31,lapsed,1",
  "1995-12-31,lapsed,2",
]

test "keeping the newer of two records that lapsed together costs nothing" with scenarios {
  lines = two_entered_twice + [
    "1995-12-31,lapsed,4",
    "1995-12-31,lapsed,5",
    "1996-02-01,duplicate,1,,,,,4",
    "1996-02-01,duplicate,5,,,,,2",
    "1996-03-01,readmitted,4",
    "1996-03-01,readmitted,2",
  ]
  expected = """
    The roll on 1997-01-31: 3 members

    No.  Record  Name    Counted from  Section  Note
      1       4  Ana     1980-03-01          1
      2       2  Blas    1981-03-01          1
      3       3  Carmen  1985-03-01          1

    """
  with_example(() => {
    expect run_on(lines, "roll register rules", :one_record) == CommandResult { stdout: expected }
  })
}

test "a lapse and a resignation together cost the same, whichever is kept" with scenarios {
  lines = two_entered_twice + [
    "1995-12-31,resigned,4",
    "1995-12-31,resigned,5",
    "1996-02-01,duplicate,4,,,,,1",
    "1996-02-01,duplicate,2,,,,,5",
    "1999-12-31,readmitted,1",
    "1999-12-31,readmitted,5",
  ]
  expected = """
    The roll on 2000-01-31: 3 members

    No.  Record  Name    Counted from  Section  Note
      1       1  Ana     1984-03-01          1
      2       5  Blas    1985-03-01          1
      3       3  Carmen  1985-03-01          1

    """
  with_example(() => {
    expect run_on(lines, "roll register rules") == CommandResult { stdout: expected }
  })
}

test "explain names every cause that a member has" with scenarios {
  lines: List<Str> = [
    "1980-03-01,admitted,1,Ana,1950-01-01",
    "1985-03-01,admitted,2,Blas,1950-01-01",
    "1988-03-01,admitted,3,Ana,1950-01-01",
    "1989-03-01,lapsed,3",
    "1992-03-01,corrected,1,,,,1990-03-01",
    "1992-06-01,duplicate,3,,,,,1",
  ]
  expected = """
    Blas, record 2: number 2 becomes 1, and section 1 stays.
      Your date
        You were admitted on 1985-03-01.
        Both rolls count you from 1985-03-01 (line 3).
      Your number
        Ahead of you on the old roll, and now behind: 1 member.
          No.  Old no.  Record  Name  Counts from (line)  On the old roll  Why
            2        1       1  Ana   1988-03-01 (4)      1980-03-01 (2)   earlier time credited on return; admission date corrected; duplicate records merged
        So your number is 2 + 0 - 1 = 1.
      Your section
        The old roll cut a section every 4 numbers, which put no. 2 in section 1.
        Section 1 takes the 2 adults walking at nos. 1 to 2.

    """
  with_example(() => {
    expect run_on(lines, "explain register rules 2") == CommandResult { stdout: expected }
  })
}

test "a correction is a cause for someone who started again on its very date" with scenarios {
  lines: List<Str> = [
    "1970-03-01,admitted,1,Blas,1950-01-01",
    "1972-03-01,resigned,1",
    "1974-03-01,admitted,2,Blas,1950-01-01",
    "1975-03-01,admitted,3,Carmen,1950-01-01",
    "1978-03-01,admitted,4,Ana,1950-01-01",
    "1981-03-01,corrected,2,,,,1980-03-01",
    "1981-06-01,duplicate,2,,,,,1",
  ]
  expected = """
    Ana, record 4: number 3 becomes 2, and section 1 stays.
      Your date
        You were admitted on 1978-03-01.
        Both rolls count you from 1978-03-01 (line 6).
      Your number
        Ahead of you on the old roll, and now behind: 1 member.
          No.  Old no.  Record  Name  Counts from (line)  On the old roll  Why
            3        1       1  Blas  1980-03-01 (4)      1974-03-01 (4)   admission date corrected; duplicate records merged
        So your number is 3 + 0 - 1 = 2.
      Your section
        The old roll cut a section every 4 numbers, which put no. 3 in section 1.
        Section 1 takes the 3 adults walking at nos. 1 to 3.

    """
  with_example(() => {
    expect run_on(lines, "explain register rules 4") == CommandResult { stdout: expected }
  })
}

test "compare counts each set of causes on its own line" with scenarios {
  lines: List<Str> = [
    "1970-03-01,admitted,1,Blas,1950-01-01",
    "1971-03-01,admitted,2,Carmen,1950-01-01",
    "1972-03-01,admitted,3,Diego,1950-01-01",
    "1972-06-01,corrected,3,,,,1971-06-01",
    "1972-09-01,resigned,3",
    "1976-03-01,readmitted,3",
    "1976-06-01,lapsed,1",
    "1976-09-01,readmitted,1",
    "1977-03-01,admitted,4,Ana,1950-01-01",
    "1977-04-01,admitted,5,Blas,1950-01-01",
    "1977-05-01,admitted,6,Elena,1950-01-01",
    "1977-06-01,lapsed,3",
    "1977-06-01,lapsed,6",
    "1977-09-01,readmitted,3",
    "1977-09-01,readmitted,6",
    "1977-10-01,corrected,6,,,,1977-01-01",
    "1977-10-01,admitted,7,Carmen,1950-01-01",
    "1977-11-01,duplicate,1,,,,,5",
    "1977-11-01,duplicate,2,,,,,7",
  ]
  expected = """
    The house rules against the old roll

    Year  Members  Other number  Other section  Children reunited  Children not placed
    1971        1             0              0                  0                    0
    1972        2             0              0                  0                    0
    1973        2             0              0                  0                    0
    1974        2             0              0                  0                    0
    1975        2             0              0                  0                    0
    1976        2             0              0                  0                    0
    1977        3             3              0                  0                    0
    1978        5             3              2                  0                    0

    Changed places on 1978-01-31: 3 of 5

    Blas, record 5: number 2 becomes 1, and section 1 stays.
      Your date
        On 1977-11-01, record 1 was merged into record 5. Time under either counts.
        You were admitted on 1970-03-01.
        You lapsed on 1976-06-01, and came back on 1976-09-01.
        That is within 24 months, so you keep your date.
        You now count from 1970-03-01 (line 2). The old roll counted you from 1977-04-01 (line 11).
      Your number
        Ahead of you on the old roll, and now behind: 1 member.
          1: their date hasn't changed, but yours has
        So your number is 2 + 0 - 1 = 1.
      Your section
        The old roll cut a section every 4 numbers, which put no. 2 in section 1.
        Section 1 takes the 4 adults walking at nos. 1 to 4.

    Carmen, record 7: number 5 becomes 2, and section 2 becomes 1.
      Your date
        On 1977-11-01, record 2 was merged into record 7. Time under either counts.
        You were admitted on 1971-03-01.
        You now count from 1971-03-01 (line 3). The old roll counted you from 1977-10-01 (line 18).
      Your number
        Ahead of you on the old roll, and now behind: 3 members.
          1: their date hasn't changed, but yours has
          2: their date changed too, but the change in yours is enough
        So your number is 5 + 0 - 3 = 2.
      Your section
        The old roll cut a section every 4 numbers, which put no. 5 in section 2.
        Section 1 takes the 4 adults walking at nos. 1 to 4.

    Ana, record 4: number 1 becomes 5, and section 1 becomes 2.
      Your date
        You were admitted on 1977-03-01.
        Both rolls count you from 1977-03-01 (line 10).
      Your number
        Behind you on the old roll, and now ahead: 4 members.
          1: earlier time credited on return
          1: duplicate records merged
          1: earlier time credited on return; admission date corrected
          1: earlier time credited on return; duplicate records merged
        So your number is 1 + 4 - 0 = 5.
      Your section
        The old roll cut a section every 4 numbers, which put no. 1 in section 1.
        Section 1 takes the 4 adults walking up to no. 4.
        Section 1 is full.
        Section 2 takes the 1 adult walking at no. 5.

    """
  with_example(() => {
    expect run_on(lines, "compare register rules") == CommandResult { stdout: expected }
  })
}

test "joining may set back a member who was away, and they're told how" with scenarios {
  lines: List<Str> = [
    "1980-03-01,admitted,1,Ana,1950-01-01",
    "1988-03-01,admitted,2,Blas,1950-01-01",
    "1990-03-01,lapsed,1",
    "1990-05-01,admitted,3,Ana,1950-01-01",
    "1990-06-01,resigned,3",
    "1994-03-01,readmitted,1",
    "1994-06-01,duplicate,3,,,,,1",
  ]
  expected = """
    Ana, record 1: number 2 stays, and section 1 stays.
      Your date
        On 1994-06-01, record 3 was merged into record 1. Time under either counts.
        You were admitted on 1980-03-01.
        You lapsed on 1990-03-01, and came back on 1990-05-01.
        That is within 24 months, so you keep your date.
        You resigned on 1990-06-01, and came back on 1994-03-01.
        That is over 36 months, so you start again from 1994-03-01.
        Both rolls count you from 1994-03-01 (line 7).
      Your number
        The same members are ahead of you on both rolls.
      Your section
        The old roll cut a section every 4 numbers, which put no. 2 in section 1.
        Section 1 takes the 2 adults walking at nos. 1 to 2.

    """
  with_example(() => {
    expect run_on(lines, "explain register rules 1") == CommandResult { stdout: expected }
  })
}

fn procession_for(tickets_text: Str, limit: Int? = none) -> CommandResult {
  write_file("tickets", tickets_text)
  option: Text = if limit is some(places) { " --limit {places}" } else { "" }
  run_command("procession register rules tickets --year 1996{option}")
}

fn without_posts() -> HouseRules { HouseRules { ..usual_rules(), posts: [] } }

test "the procession has just those who took tickets" with scenarios {
  expected = """
    The procession of 1996: 6 walking, 2 not walking

    Section 1: 4 of 4
      No. 1, José Luis Peña Gil, record 3
      No. 3, Rocío Vega Luna, record 2
      No. 4, Rafael Cano Mora, record 5
      No. 8, Pablo Cano Vidal, record 10, with no. 4

    Section 2: 2 of 4
      No. 5, Carmen Ibáñez Soto, record 4
      No. 7, Lola Márquez Paz, record 8

    Not walking
      Manuel Ortega Ríos, record 1: not on the roll
      Marta Ortega Sanz, record 11: the guardian isn't on the roll

    """
  with_example(() => {
    write_rules(without_posts())
    expect procession_for(
      "record,asks,paid\n11,,yes\n10,,yes\n9,,yes\n8,,yes\n5,,yes\n2,,yes\n1,,no\n3,,yes\n"
    ) == CommandResult { stdout: expected }
    expect procession_for("record,asks\n")
      == CommandResult { stdout: "The procession of 1996: 0 walking, 0 not walking\n" }
  })
}

test "a guardian is listed before a senior child, and a large family has a section" with scenarios {
  expected = """
    The procession of 1996: 3 walking, 0 not walking

    Section 1: 3 of 2
      No. 3, Carmen, record 3
      No. 1, Ana, record 1, with no. 3
      No. 2, Blas, record 2, with no. 3

    """
  with_example(() => {
    write_rules(HouseRules { ..without_posts(), section_size: 2 })
    write_register([
      "1991-03-01,admitted,1,Ana,1990-01-01",
      "1992-03-01,admitted,2,Blas,1990-01-01",
      "1993-03-01,admitted,3,Carmen,1955-01-01",
      "1993-03-01,guardian,2,,,3",
      "1993-03-01,guardian,1,,,3",
    ])
    expect procession_for("record,asks\n2,\n3,\n1,\n") == CommandResult { stdout: expected }
  })
}

test "a bad ticket is refused with its file and line" with scenarios {
  with_example(() => {
    expect procession_for("record,asks\n4,\n3,Banner\n9,Lantern\n99,\n")
      == failure("tickets: line 4: record 9, which was merged into record 4, already has a ticket")
    expect procession_for("record,asks\n3,Banner\n1,Banner;Drum\n")
      == failure(`tickets: line 3: there is no post named "Drum"`)
    expect procession_for("record,asks\n3\n").stderr.starts_with("seniority: tickets: line 2: ")
    expect run_command("procession register rules nowhere --year 1996")
      == failure("nowhere: no such file or folder")
  })
}

test "the procession needs its year" with scenarios {
  with_example(() => {
    write_file("tickets", "record,asks\n3,\n")
    result = run_command("procession register rules tickets")
    expect (result.exit_code, result.stdout) == (2, "")
    expect result.stderr.contains("--year")
  })
}

test "posts go by number, and each refusal is explained" with scenarios {
  expected = """
    The procession of 1996: 8 walking, 0 not walking

    Guiding cross: 1 of 1
      No. 1, José Luis Peña Gil, record 3

    Banner: 2 of 2
      No. 2, Curro Bernal Rey, record 7
        Not Guiding cross: too few years (13 of 15)
      No. 3, Rocío Vega Luna, record 2

    Lantern: 1 of 2
      No. 7, Lola Márquez Paz, record 8
        Not Banner: too few years (4 of 10)

    Section 1: 4 of 4
      No. 4, Rafael Cano Mora, record 5
        Not Lantern: walks with a child
        Not Banner: walks with a child
      No. 8, Pablo Cano Vidal, record 10, with no. 4
        Not Lantern: children hold no posts
      No. 5, Carmen Ibáñez Soto, record 4
        Not Banner: full, the last place went to no. 3
      No. 6, Inés Romero Díaz, record 6
        Not Guiding cross: too few years (9 of 15)
        Not Banner: too few years (9 of 10)

    """
  with_example(() => {
    expect procession_for(example_tickets) == CommandResult { stdout: expected }
  })
}

test "a guardian may hold a post if their child has no ticket" with scenarios {
  expected = """
    The procession of 1996: 5 walking, 2 not walking

    Banner: 1 of 1
      No. 2, Blas, record 2

    Lantern: 0 of 2

    Section 1: 1 of 2
      No. 4, Diego, record 4

    Section 2: 2 of 2
      No. 1, Ana, record 1
        Not Banner: walks with a child
      No. 5, Elena, record 5, with no. 1

    Section 3: 1 of 2
      No. 6, Félix, record 6

    Not walking
      Inés, record 9: the guardian has no ticket
      Julio, record 10: no guardian is named

    """
  var house_rules = usual_rules()
  house_rules.children.family_walks_at = :most_junior
  house_rules.section_size = 2
  house_rules.posts = [
    Post { name: "Banner", places: 1, years: 0 },
    Post { name: "Lantern", places: 2, years: 0 },
  ]
  with_example(() => {
    write_rules(house_rules)
    write_register([
      "1980-03-01,admitted,1,Ana,1955-01-01",
      "1981-03-01,admitted,2,Blas,1955-01-01",
      "1982-03-01,admitted,3,Carmen,1955-01-01",
      "1983-03-01,admitted,4,Diego,1955-01-01",
      "1995-03-01,admitted,5,Elena,1990-01-01,1",
      "1995-04-01,admitted,6,Félix,1960-01-01",
      "1995-05-01,admitted,7,Gema,1991-01-01,1",
      "1995-06-01,admitted,8,Hugo,1991-01-01,2",
      "1995-07-01,admitted,9,Inés,1991-01-01,3",
      "1995-08-01,admitted,10,Julio,1991-01-01",
    ])
    expect procession_for("record,asks\n1,Banner\n2,Banner\n4,\n5,\n6,\n9,Lantern\n10,\n")
      == CommandResult { stdout: expected }
  })
}

test "the procession ignores what was entered after the roll day" with scenarios {
  expected = """
    The procession of 1996: 2 walking, 1 not walking

    Banner: 1 of 2
      No. 1, Blas, record 2

    Section 1: 1 of 4
      No. 2, Ana, record 1
        Not Banner: too few years (9 of 10)

    Not walking
      Carmen, record 3: not on the roll

    """
  var house_rules = usual_rules()
  house_rules.posts = [Post { name: "Banner", places: 2, years: 10 }]
  with_example(() => {
    write_rules(house_rules)
    write_register([
      "1983-02-01,admitted,1,Ana,1955-01-01",
      "1986-01-31,admitted,2,Blas,1955-01-01",
      "1987-01-01,lapsed,1",
      "1990-01-01,readmitted,1",
      "1996-02-10,admitted,3,Carmen,1955-01-01",
      "1996-02-11,corrected,1,,,,1975-02-01",
      "1996-02-12,resigned,2",
    ])
    expect procession_for("record,asks\n1,Banner\n2,Banner\n3,Banner\n")
      == CommandResult { stdout: expected }
  })
}

test "a guardian may hold a post if the limit leaves their child out" with scenarios {
  expected = """
    The procession of 1996: 5 walking, 3 not walking

    Guiding cross: 1 of 1
      No. 1, José Luis Peña Gil, record 3

    Banner: 2 of 2
      No. 2, Curro Bernal Rey, record 7
        Not Guiding cross: too few years (13 of 15)
      No. 3, Rocío Vega Luna, record 2

    Lantern: 1 of 2
      No. 4, Rafael Cano Mora, record 5

    Section 1: 1 of 4
      No. 5, Carmen Ibáñez Soto, record 4
        Not Banner: full, the last place went to no. 3

    Not walking
      Inés Romero Díaz, record 6: the procession is full, the last place went to no. 5
      Lola Márquez Paz, record 8: the procession is full, the last place went to no. 5
      Pablo Cano Vidal, record 10: the procession is full, the last place went to no. 5

    """
  with_example(() => {
    expect procession_for(example_tickets, limit: 5) == CommandResult { stdout: expected }
  })
}

test "a limit that everyone fits changes nothing" with scenarios {
  with_example(() => {
    expect procession_for(example_tickets, limit: each(8, 9, Int.max_value()))
      == procession_for(example_tickets)
  })
}

test "those who wouldn't walk anyway take no place" with scenarios {
  expected = """
    The procession of 1996: 2 walking, 4 not walking

    Section 1: 2 of 4
      No. 2, Curro Bernal Rey, record 7
      No. 5, Carmen Ibáñez Soto, record 4

    Not walking
      Manuel Ortega Ríos, record 1: not on the roll
      Inés Romero Díaz, record 6: the procession is full, the last place went to no. 5
      Lola Márquez Paz, record 8: the procession is full, the last place went to no. 5
      Marta Ortega Sanz, record 11: the guardian isn't on the roll

    """
  with_example(() => {
    write_rules(without_posts())
    expect procession_for("record,asks\n8,\n1,\n9,\n11,\n6,\n7,\n", limit: 2)
      == CommandResult { stdout: expected }
  })
}

test "those past the limit take no post, and their asks aren't listed" with scenarios {
  expected = """
    The procession of 1996: 1 walking, 2 not walking

    Guiding cross: 0 of 1

    Banner: 0 of 2

    Lantern: 0 of 2

    Section 1: 1 of 4
      No. 3, Rocío Vega Luna, record 2
        Not Guiding cross: too few years (13 of 15)

    Not walking
      Inés Romero Díaz, record 6: the procession is full, the last place went to no. 3
      Lola Márquez Paz, record 8: the procession is full, the last place went to no. 3

    """
  with_example(() => {
    expect procession_for("record,asks\n8,Lantern\n2,Guiding cross\n6,\n", limit: 1)
      == CommandResult { stdout: expected }
  })
}

test "the last place may go to a child" with scenarios {
  expected = """
    The procession of 1996: 3 walking, 2 not walking

    Section 1: 3 of 4
      No. 1, José Luis Peña Gil, record 3
      No. 4, Rafael Cano Mora, record 5
      No. 8, Pablo Cano Vidal, record 10, with no. 4

    Not walking
      Marta Ortega Sanz, record 11: the guardian isn't on the roll
      Ana Ruiz León, record 12: the procession is full, the last place went to no. 8

    """
  with_example(() => {
    write_rules(without_posts())
    write_file("register", concat([
      example,
      "1995-11-05,admitted,12,Ana Ruiz León,1971-04-09,,,\n",
    ]))
    expect procession_for("record,asks\n12,\n11,\n10,\n5,\n3,\n", limit: 3)
      == CommandResult { stdout: expected }
  })
}

test "the limit never lets a child in without their guardian" with scenarios {
  expected = """
    The procession of 1996: 2 walking, 2 not walking

    Section 1: 2 of 4
      No. 2, Blas, record 2
      No. 3, Carmen, record 3

    Not walking
      Ana, record 1: a child comes in after the guardian, and no place was left
      Diego, record 4: the procession is full, the last place went to no. 3

    """
  with_example(() => {
    write_rules(without_posts())
    write_register([
      "1991-03-01,admitted,1,Ana,1990-01-01",
      "1992-03-01,admitted,2,Blas,1955-01-01",
      "1993-03-01,admitted,3,Carmen,1955-01-01",
      "1993-03-01,guardian,1,,,3",
      "1994-03-01,admitted,4,Diego,1955-01-01",
    ])
    expect procession_for("record,asks\n1,\n2,\n3,\n4,\n", limit: 2)
      == CommandResult { stdout: expected }
  })
}

test "a ticket past the limit is still checked" with scenarios {
  with_example(() => {
    expect procession_for("record,asks\n3,\n8,Drum\n", limit: 1)
      == failure(`tickets: line 3: there is no post named "Drum"`)
  })
}

test "the limit is a whole number, 1 or more" with scenarios {
  with_example(() => {
    write_file("tickets", example_tickets)
    limit = each("0", "-1", "2.5", "1,000", "five", "")
    result = run_command("procession register rules tickets --year 1996 --limit {limit}")
    expect (result.exit_code, result.stdout) == (2, "")
    expect result.stderr.contains("--limit")
  })
}

test "only the procession takes a limit" with scenarios {
  with_example(() => {
    command =
      each("roll register rules", "compare register rules", "explain register rules 3", "invent")
    result = run_command("{command} --limit 5")
    expect (result.exit_code, result.stdout) == (2, "")
  })
}

fn set_roll_day(month: Int, day: Int) {
  write_rules(HouseRules { ..usual_rules(), roll_day: RollDay { month, day } })
}

test "with a late roll day, the procession goes by the year before's roll" with scenarios {
  expected = """
    The procession of 1996, by the roll of 1995-12-31: 3 walking, 1 not walking

    Guiding cross: 0 of 1

    Banner: 0 of 2

    Lantern: 1 of 2
      No. 2, Ana, record 2
        Not Banner: too few years (9 of 10)

    Section 1: 2 of 4
      No. 1, Manuel, record 1
      No. 3, Pablo, record 3, with no. 1
        Not Lantern: children hold no posts

    Not walking
      Eva, record 4: not on the roll

    """
  with_example(() => {
    set_roll_day(12, 31)
    write_register([
      "1960-03-01,admitted,1,Manuel,1940-01-01",
      "1986-02-01,admitted,2,Ana,1960-01-01",
      "1990-03-01,admitted,3,Pablo,1982-11-20,1",
      "1996-02-01,admitted,4,Eva,1970-01-01",
    ])
    expect procession_for("record,asks\n1,\n2,Banner;Lantern\n3,Lantern\n4,\n")
      == CommandResult { stdout: expected }
    expect run_command("roll register rules --year 1996").stdout
      .starts_with("The roll on 1996-12-31: 4 members\n")
  })
}

test "a roll day is late from 15 March" with scenarios {
  (day, heading) = each(
    (14, "The procession of 1996: 3 walking, 0 not walking"),
    (15, "The procession of 1996, by the roll of 1995-03-15: 2 walking, 1 not walking"),
  )
  with_example(() => {
    set_roll_day(3, day)
    write_register([
      "1960-03-01,admitted,1,Manuel,1940-01-01",
      "1995-03-15,admitted,2,Ana,1960-01-01",
      "1995-03-16,admitted,3,Eva,1970-01-01",
    ])
    expect procession_for("record,asks\n1,\n2,\n3,\n").stdout.lines()[0] == heading
  })
}

test "with a late roll day, the year 0 is a wrong command line" with scenarios {
  with_example(() => {
    write_file("tickets", "record,asks\n")
    set_roll_day(3, 15)
    result = run_command("procession register rules tickets --year 0")
    expect (result.exit_code, result.stdout) == (2, "")
    expect result.stderr.contains("--year")
    expect run_command("procession register rules tickets --year 1").stdout
      == "The procession of 1, by the roll of 0000-03-15: 0 walking, 0 not walking\n\n"
        + "Guiding cross: 0 of 1\n\nBanner: 0 of 2\n\nLantern: 0 of 2\n"
    expect run_command("roll register rules --year 0").exit_code == 0

    set_roll_day(3, 14)
    expect run_command("procession register rules tickets --year 0").exit_code == 0
  })
}

// Ana is on the roll of 1996 as record 2, and Blas as record 4. Both are merged after its day.
const merged_late: List<Str> = [
  "1980-03-01,admitted,1,Ana Vega,1950-01-01",
  "1982-03-01,admitted,4,Blas Rey,1955-01-01",
  "1985-12-31,lapsed,1",
  "1987-03-01,admitted,2,Ana Vega Luna,1950-01-01",
  "1990-03-01,admitted,3,Pablo,1988-01-01,2",
  "1996-02-05,admitted,5,B. Rey,1955-01-01",
  "1996-02-10,duplicate,2,,,,,1",
  "1996-02-10,duplicate,5,,,,,4",
]

test "a ticket finds its holder under the record that is on the roll" with scenarios {
  expected = """
    The procession of 1996: 3 walking, 0 not walking

    Guiding cross: 0 of 1

    Banner: 1 of 2
      No. 1, Blas Rey, record 4

    Lantern: 0 of 2

    Section 1: 2 of 4
      No. 2, Ana Vega Luna, record 2
      No. 3, Pablo, record 3, with no. 2

    """
  with_example(() => {
    write_register(merged_late)
    expect procession_for("record,asks\n1,\n3,\n5,Banner\n") == CommandResult { stdout: expected }
  })
}

test "a ticket under both is refused as the holder's second" with scenarios {
  with_example(() => {
    write_register(merged_late)
    expect procession_for("record,asks\n2,\n3,\n1,\n")
      == failure("tickets: line 4: record 1, which stands for record 2, already has a ticket")
    expect procession_for("record,asks\n1,\n3,\n2,\n")
      == failure("tickets: line 4: record 2 already has a ticket")
  })
}

fn ditto_failure(file: Str, line: Int) -> CommandResult {
  failure("{file}: line {line}: a ditto mark would swallow the next lines, so write it out")
}

const header_with_notes = "date,event,record,name,born,guardian,admitted,same_as,notes\n"

test "ditto marks in the register are refused" with scenarios {
  with_example(() => {
    write_file(
      "register",
      header_with_notes
        + "1960-03-01,admitted,1,Manuel,1940-01-01,,,,paid\n"
        + "1985-03-01,admitted,2,Lola,1970-01-01,,,,\"\n"
        + "1986-03-01,admitted,3,Blas,1970-01-01,,,,\"\n"
        + "1987-03-01,admitted,4,Eva,1970-01-01,,,,\n",
    )
    expect run_command("roll register rules") == ditto_failure("register", 3)
  })
}

test "ditto marks in the tickets are refused" with scenarios {
  with_example(() => {
    expect procession_for("record,notes,asks\n1,paid,Banner\n2,\",Banner\n3,\",Lantern\n")
      == ditto_failure("tickets", 3)
  })
}

test "a note of several lines isn't taken for a ditto mark" with scenarios {
  with_example(() => {
    write_file(
      "register",
      header_with_notes
        + "1960-03-01,admitted,1,Manuel,1940-01-01,,,,\"Pays by bank,\nevery January\"\n"
        + "1995-03-15,admitted,2,Ana,1960-01-01,,,,\n",
    )
    expect run_command("roll register rules").stdout
      .starts_with("The roll on 1996-01-31: 2 members\n")
  })
}

test "a correction stays under its own record, through two merges" with scenarios {
  lines: List<Str> = [
    "1970-03-01,admitted,1,Ana,1950-01-01",
    "1975-03-01,admitted,4,Blas,1950-01-01",
    "1980-03-01,admitted,2,Ana,1950-01-01",
    "1985-03-01,admitted,3,Ana,1950-01-01",
    "1986-03-01,corrected,2,,,,1979-03-01",
    "1987-03-01,duplicate,2,,,,,3",
    "1988-03-01,duplicate,3,,,,,1",
    "1988-03-01,lapsed,1",
    "1988-04-01,readmitted,1",  // This changes her place, so that `compare` explains it.
  ]
  command = each("explain register rules 1", "compare register rules")
  with_example(() => {
    expect run_on(lines, command, each(DuplicateRule.all)).stdout.contains(
      "Under record 2, your admission was recorded as 1980-03-01, and has been corrected to 1979-03-01."
    )
  })
}

test "each merge names the record whose admission counts after it" with scenarios {
  lines: List<Str> = [
    "1970-03-01,admitted,1,Ana,1950-01-01",
    "1975-12-31,lapsed,1",
    "1980-03-01,admitted,2,Ana,1950-01-01",
    "1981-03-01,corrected,2,,,,1979-03-01",
    "1982-03-01,duplicate,2,,,,,1",
    "1985-03-01,admitted,3,Ana,1950-01-01",
    "1986-06-01,duplicate,3,,,,,1",
    "1990-12-31,lapsed,1",
    "1995-03-01,admitted,4,Ana,1950-01-01",
    "1995-06-01,duplicate,4,,,,,1",
    "1995-07-01,admitted,5,Blas,1950-01-01",
    // This changes her place, so that `compare` explains it.
    "1995-08-01,corrected,5,,,,1994-07-01",
  ]
  expected: List<Str> = [
    "On 1982-03-01, record 2 was merged into record 1. Only the time under record 2 counts.",
    "On 1986-06-01, record 3 was merged into record 1. Only the time under record 2 counts.",
    "On 1995-06-01, record 4 was merged into record 1. Only the time under record 4 counts.",
    "Under record 2, your admission was recorded as 1980-03-01, and has been corrected to 1979-03-01.",
    "You were admitted on 1995-03-01.",
  ]
  command = each("explain register rules 1", "compare register rules")
  with_example(() => {
    expect run_on(lines, command, :one_record).stdout.contains(expected.join("\n    "))
  })
}
