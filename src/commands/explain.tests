// What `compare` and `explain` print.
import server/scenarios { CommandResult, run_command }
import ../helpers { usual_rules }
import ../main { failure, run_on, with_example, write_families, write_register, write_rules }
import ../rules { DuplicateRule, HouseRules }

test "compare counts each year's changes" with scenarios {
  with_example(() => {
    lines = run_command("compare register rules").stdout
      .lines()
      .map(line => line.words().list().join(" "))
    expect lines[3] == "1976 1 0 0 0 0"
    expect lines[23] == "1996 9 6 5 1 1"
  })
}

test "compare and explain tell members about their places" with scenarios {
  headline = "Rafael Cano Mora, record 5: number 2 becomes 4, and section 1 becomes 2.\n"
  with_example(() => {
    expect run_command("compare register rules").stdout.contains(headline)
    expect run_command("explain register rules 5").stdout.starts_with(headline)
    expect run_command("explain register rules 5 --year 1980")
      == failure("record 5 hadn't been admitted by 1980-01-31")
  })
}

test "someone who died under a merged record is on neither roll" with scenarios {
  lines: List<Str> = [
    "1970-03-01,admitted,1,Manuel Gil,1940-01-01",
    "1980-03-01,admitted,2,M. Gil,1941-01-01",
    "1994-05-01,died,2",
    "1995-03-01,duplicate,2,,,,,1",
  ]
  expected = "Manuel Gil, record 1, died on 1994-05-01, and is on neither roll on 1996-01-31.\n"
  with_example(() => {
    expect run_on(lines, "explain register rules 2") == CommandResult { stdout: expected }
  })
}

test "joining may set back a member who was away, and they're told how" with scenarios {
  lines: List<Str> = [
    "1980-03-01,admitted,1,Ana,1950-01-01",
    "1988-03-01,admitted,2,Blas,1950-01-01",
    "1990-03-01,lapsed,1",
    "1990-05-01,admitted,3,Ana,1950-01-01",
    "1990-06-01,resigned,3",
    "1994-03-01,readmitted,1",
    "1994-06-01,duplicate,3,,,,,1",
  ]
  expected = """
    Ana, record 1: number 2 stays, and section 1 stays.
      Your date
        On 1994-06-01, record 3 was merged into record 1. Time under either counts.
        You were admitted on 1980-03-01.
        You lapsed on 1990-03-01, and came back on 1990-05-01.
        That is within 24 months, so you keep your date.
        You resigned on 1990-06-01, and came back on 1994-03-01.
        That is over 36 months, so you start again from 1994-03-01.
        Both rolls count you from 1994-03-01 (line 7).
      Your number
        The same members are ahead of you on both rolls.
      Your section
        The old roll cut a section every 4 numbers, which put no. 2 in section 1.
        Section 1 takes the 2 adults walking at nos. 1 to 2.

    """
  with_example(() => {
    expect run_on(lines, "explain register rules 1") == CommandResult { stdout: expected }
  })
}

test "a correction stays under its own record, through two merges" with scenarios {
  lines: List<Str> = [
    "1970-03-01,admitted,1,Ana,1950-01-01",
    "1975-03-01,admitted,4,Blas,1950-01-01",
    "1980-03-01,admitted,2,Ana,1950-01-01",
    "1985-03-01,admitted,3,Ana,1950-01-01",
    "1986-03-01,corrected,2,,,,1979-03-01",
    "1987-03-01,duplicate,2,,,,,3",
    "1988-03-01,duplicate,3,,,,,1",
    "1988-03-01,lapsed,1",
    "1988-04-01,readmitted,1",  // This changes her place, so that `compare` explains it.
  ]
  command = each("explain register rules 1", "compare register rules")
  with_example(() => {
    expect run_on(lines, command, each(DuplicateRule.all)).stdout.contains(
      "Under record 2, your admission was recorded as 1980-03-01, and has been corrected to 1979-03-01."
    )
  })
}

test "each merge names the record whose admission counts after it" with scenarios {
  lines: List<Str> = [
    "1970-03-01,admitted,1,Ana,1950-01-01",
    "1975-12-31,lapsed,1",
    "1980-03-01,admitted,2,Ana,1950-01-01",
    "1981-03-01,corrected,2,,,,1979-03-01",
    "1982-03-01,duplicate,2,,,,,1",
    "1985-03-01,admitted,3,Ana,1950-01-01",
    "1986-06-01,duplicate,3,,,,,1",
    "1990-12-31,lapsed,1",
    "1995-03-01,admitted,4,Ana,1950-01-01",
    "1995-06-01,duplicate,4,,,,,1",
    "1995-07-01,admitted,5,Blas,1950-01-01",
    // This changes her place, so that `compare` explains it.
    "1995-08-01,corrected,5,,,,1994-07-01",
  ]
  expected: List<Str> = [
    "On 1982-03-01, record 2 was merged into record 1. Only the time under record 2 counts.",
    "On 1986-06-01, record 3 was merged into record 1. Only the time under record 2 counts.",
    "On 1995-06-01, record 4 was merged into record 1. Only the time under record 4 counts.",
    "Under record 2, your admission was recorded as 1980-03-01, and has been corrected to 1979-03-01.",
    "You were admitted on 1995-03-01.",
  ]
  command = each("explain register rules 1", "compare register rules")
  with_example(() => {
    expect run_on(lines, command, :one_record).stdout.contains(expected.join("\n    "))
  })
}

test "a correction to time that doesn't count is told, and moves nobody" with scenarios {
  expected = """
    Ana, record 1: number 4 becomes 3, and section 4 becomes 3.
      Your date
        On 1991-01-01, record 2 was merged into record 1. Only the time under record 2 counts.
        An earlier admission has been corrected to 1979-12-31, but that time doesn't count.
        You were admitted on 1990-01-01.
        You lapsed on 1992-06-01, and came back on 1995-06-01.
        That is over 24 months, so your date moves on by the 1,095 days away, to 1992-12-31.
        You now count from 1992-12-31 (line 4). The old roll counted you from 1995-06-01 (line 11).
      Your number
        Ahead of you on the old roll, and now behind: 1 member.
          No.  Old no.  Record  Name   Counts from (line)  On the old roll  Why
            4        3       5  Diego  1993-03-01 (10)     1993-03-01 (10)  their date hasn't changed, but yours has
        So your number is 4 + 0 - 1 = 3.
      Your section
        The old roll cut a section every 1 number, which put no. 4 in section 4.
        Sections 1 to 2 take the 2 adults walking up to no. 2.
        Section 2 is full.
        Section 3 takes the 1 adult walking at no. 3.

    """
  with_example(() => {
    write_rules(HouseRules { ..usual_rules(), duplicates: :one_record, section_size: 1 })
    write_register([
      "1980-01-01,admitted,1,Ana,1960-01-01",
      "1982-01-01,resigned,1",
      "1990-01-01,admitted,2,Ana,1960-01-01",
      "1991-01-01,duplicate,2,,,,,1",
      "1992-01-01,corrected,1,,,,1979-12-31",
      "1992-06-01,lapsed,1",
      "1992-09-01,admitted,3,Blas,1960-01-01",
      "1992-10-01,admitted,4,Carmen,1960-01-01",
      "1993-03-01,admitted,5,Diego,1960-01-01",
      "1995-06-01,readmitted,1",
    ])
    expect run_command("explain register rules 1") == CommandResult { stdout: expected }
  })
}

test "explain names every cause that a member has" with scenarios {
  lines: List<Str> = [
    "1980-03-01,admitted,1,Ana,1950-01-01",
    "1985-03-01,admitted,2,Blas,1950-01-01",
    "1988-03-01,admitted,3,Ana,1950-01-01",
    "1989-03-01,lapsed,3",
    "1992-03-01,corrected,1,,,,1990-03-01",
    "1992-06-01,duplicate,3,,,,,1",
  ]
  expected = """
    Blas, record 2: number 2 becomes 1, and section 1 stays.
      Your date
        You were admitted on 1985-03-01.
        Both rolls count you from 1985-03-01 (line 3).
      Your number
        Ahead of you on the old roll, and now behind: 1 member.
          No.  Old no.  Record  Name  Counts from (line)  On the old roll  Why
            2        1       1  Ana   1988-03-01 (4)      1980-03-01 (2)   earlier time credited on return; admission date corrected; duplicate records merged
        So your number is 2 + 0 - 1 = 1.
      Your section
        The old roll cut a section every 4 numbers, which put no. 2 in section 1.
        Section 1 takes the 2 adults walking at nos. 1 to 2.

    """
  with_example(() => {
    expect run_on(lines, "explain register rules 2") == CommandResult { stdout: expected }
  })
}

test "a correction is a cause for someone who started again on its very date" with scenarios {
  lines: List<Str> = [
    "1970-03-01,admitted,1,Blas,1950-01-01",
    "1972-03-01,resigned,1",
    "1974-03-01,admitted,2,Blas,1950-01-01",
    "1975-03-01,admitted,3,Carmen,1950-01-01",
    "1978-03-01,admitted,4,Ana,1950-01-01",
    "1981-03-01,corrected,2,,,,1980-03-01",
    "1981-06-01,duplicate,2,,,,,1",
  ]
  expected = """
    Ana, record 4: number 3 becomes 2, and section 1 stays.
      Your date
        You were admitted on 1978-03-01.
        Both rolls count you from 1978-03-01 (line 6).
      Your number
        Ahead of you on the old roll, and now behind: 1 member.
          No.  Old no.  Record  Name  Counts from (line)  On the old roll  Why
            3        1       1  Blas  1980-03-01 (4)      1974-03-01 (4)   admission date corrected; duplicate records merged
        So your number is 3 + 0 - 1 = 2.
      Your section
        The old roll cut a section every 4 numbers, which put no. 3 in section 1.
        Section 1 takes the 3 adults walking at nos. 1 to 3.

    """
  with_example(() => {
    expect run_on(lines, "explain register rules 4") == CommandResult { stdout: expected }
  })
}

test "compare counts each set of causes on its own line" with scenarios {
  lines: List<Str> = [
    "1970-03-01,admitted,1,Blas,1950-01-01",
    "1971-03-01,admitted,2,Carmen,1950-01-01",
    "1972-03-01,admitted,3,Diego,1950-01-01",
    "1972-06-01,corrected,3,,,,1971-06-01",
    "1972-09-01,resigned,3",
    "1976-03-01,readmitted,3",
    "1976-06-01,lapsed,1",
    "1976-09-01,readmitted,1",
    "1977-03-01,admitted,4,Ana,1950-01-01",
    "1977-04-01,admitted,5,Blas,1950-01-01",
    "1977-05-01,admitted,6,Elena,1950-01-01",
    "1977-06-01,lapsed,3",
    "1977-06-01,lapsed,6",
    "1977-09-01,readmitted,3",
    "1977-09-01,readmitted,6",
    "1977-10-01,corrected,6,,,,1977-01-01",
    "1977-10-01,admitted,7,Carmen,1950-01-01",
    "1977-11-01,duplicate,1,,,,,5",
    "1977-11-01,duplicate,2,,,,,7",
  ]
  expected = """
    The house rules against the old roll

    Year  Members  Other number  Other section  Children reunited  Children not placed
    1971        1             0              0                  0                    0
    1972        2             0              0                  0                    0
    1973        2             0              0                  0                    0
    1974        2             0              0                  0                    0
    1975        2             0              0                  0                    0
    1976        2             0              0                  0                    0
    1977        3             3              0                  0                    0
    1978        5             3              2                  0                    0

    Changed places on 1978-01-31: 3 of 5

    Blas, record 5: number 2 becomes 1, and section 1 stays.
      Your date
        On 1977-11-01, record 1 was merged into record 5. Time under either counts.
        You were admitted on 1970-03-01.
        You lapsed on 1976-06-01, and came back on 1976-09-01.
        That is within 24 months, so you keep your date.
        You now count from 1970-03-01 (line 2). The old roll counted you from 1977-04-01 (line 11).
      Your number
        Ahead of you on the old roll, and now behind: 1 member.
          1: their date hasn't changed, but yours has
        So your number is 2 + 0 - 1 = 1.
      Your section
        The old roll cut a section every 4 numbers, which put no. 2 in section 1.
        Section 1 takes the 4 adults walking at nos. 1 to 4.

    Carmen, record 7: number 5 becomes 2, and section 2 becomes 1.
      Your date
        On 1977-11-01, record 2 was merged into record 7. Time under either counts.
        You were admitted on 1971-03-01.
        You now count from 1971-03-01 (line 3). The old roll counted you from 1977-10-01 (line 18).
      Your number
        Ahead of you on the old roll, and now behind: 3 members.
          1: their date hasn't changed, but yours has
          2: their date changed too, but the change in yours is enough
        So your number is 5 + 0 - 3 = 2.
      Your section
        The old roll cut a section every 4 numbers, which put no. 5 in section 2.
        Section 1 takes the 4 adults walking at nos. 1 to 4.

    Ana, record 4: number 1 becomes 5, and section 1 becomes 2.
      Your date
        You were admitted on 1977-03-01.
        Both rolls count you from 1977-03-01 (line 10).
      Your number
        Behind you on the old roll, and now ahead: 4 members.
          1: earlier time credited on return
          1: duplicate records merged
          1: earlier time credited on return; admission date corrected
          1: earlier time credited on return; duplicate records merged
        So your number is 1 + 4 - 0 = 5.
      Your section
        The old roll cut a section every 4 numbers, which put no. 1 in section 1.
        Section 1 takes the 4 adults walking up to no. 4.
        Section 1 is full.
        Section 2 takes the 1 adult walking at no. 5.

    """
  with_example(() => {
    expect run_on(lines, "compare register rules") == CommandResult { stdout: expected }
  })
}

test "a child is told why their family starts the next section" with scenarios {
  expected = """
    Pablo, record 4: number 4 stays, and section 2 stays.
      Your date
        You were admitted on 1993-03-01.
        Both rolls count you from 1993-03-01 (line 5).
      Your number
        The same members are ahead of you on both rolls.
      Your section
        The old roll cut a section every 3 numbers, which put no. 4 in section 2.
        You are under 14 on 1996-01-31, so you walk with your guardian, no. 1, Ana.
        Your family walks at its most junior member's number, 4.
        Section 1 takes the 2 adults walking up to no. 3.
        Section 1 has 1 place left, and the family at no. 4 needs 2.
        Section 2 takes the 1 adult and 1 child walking at no. 4.

    """
  with_example(() => {
    write_families()
    expect run_command("explain register rules 4") == CommandResult { stdout: expected }
  })
}

test "a guardian who has died may be named, and the child then has no section" with scenarios {
  lines: List<Str> = [
    "1970-03-01,admitted,1,Manuel,1940-01-01",
    "1975-03-01,admitted,2,Ana,1955-01-01",
    "1985-05-01,died,1",
    "1990-03-01,admitted,3,Pablo,1988-01-01,2",
    "1995-06-01,guardian,3,,,1",
  ]
  expected = """
    Pablo, record 3: number 2 stays, and section 1 becomes none.
      Your date
        You were admitted on 1990-03-01.
        Both rolls count you from 1990-03-01 (line 5).
      Your number
        The same members are ahead of you on both rolls.
      Your section
        The old roll cut a section every 4 numbers, which put no. 2 in section 1.
        You are under 14 on 1996-01-31, and the guardian isn't on the roll, so you have no section.

    """
  with_example(() => {
    expect run_on(lines, "explain register rules 3") == CommandResult { stdout: expected }
  })
}
