// What `roll` prints.
import server/scenarios { CommandResult, run_command }
import ../main { run_on, with_example, write_families, write_register }

test "the latest roll is printed" with scenarios {
  expected = """
    The roll on 1996-01-31: 9 members

    No.  Record  Name                Counted from  Section  Note
      1       3  José Luis Peña Gil  1980-02-24          1
      2       7  Curro Bernal Rey    1982-02-21          1
      3       2  Rocío Vega Luna     1982-05-07          1
      4       5  Rafael Cano Mora    1983-02-20          2
      5       4  Carmen Ibáñez Soto  1985-05-15          2
      6       6  Inés Romero Díaz    1986-02-16          2
      7       8  Lola Márquez Paz    1991-02-17          3
      8      10  Pablo Cano Vidal    1995-03-05          2  child, walks with no. 4
      9      11  Marta Ortega Sanz   1995-03-05          -  child, not placed: the guardian isn't on the roll

    """
  with_example(() => {
    expect run_command("roll register rules") == CommandResult { stdout: expected }
  })
}

test "a roll counts the entries up to and including its day" with scenarios {
  with_example(() => {
    write_register([
      "1980-01-31,admitted,1,Ana,1960-01-01",
      "1980-02-01,admitted,2,Blas,1960-01-01",
    ])
    expect run_command("roll register rules --year 1979").stdout.contains(": 0 members\n")
    expect run_command("roll register rules --year 1980").stdout.contains(": 1 member\n")
    expect run_command("roll register rules --year 9999").stdout.contains(": 2 members\n")
    expect run_command("roll register rules --year 10000").exit_code == 2
  })
}

test "the roll says whom a family walks with, and why a child isn't placed" with scenarios {
  expected = """
    The roll on 1996-01-31: 6 members

    No.  Record  Name    Counted from  Section  Note
      1       1  Ana     1980-03-01          2  guardian, walks with no. 4
      2       2  Blas    1981-03-01          1
      3       3  Carmen  1982-03-01          1
      4       4  Pablo   1993-03-01          2  child, walks with no. 1
      5       5  Marta   1994-03-01          -  child, not placed: the guardian is a child too
      6       6  Julio   1995-03-01          -  child, not placed: no guardian is named

    """
  with_example(() => {
    write_families()
    expect run_command("roll register rules") == CommandResult { stdout: expected }
  })
}

test "after a merge, a child walks with the guardian who was named last" with scenarios {
  lines: List<Str> = [
    "1980-03-01,admitted,1,Blas,1950-01-01",
    "1985-03-01,admitted,2,Ana,1950-01-01",
    "1990-03-01,admitted,3,Pablo,1989-01-01,1",
    "1990-03-01,admitted,4,Marta,1989-01-01,1",
    "1991-12-31,lapsed,3",
    "1993-03-01,admitted,5,Pablo,1989-01-01,2",
    "1993-03-01,admitted,6,Marta,1989-01-01,1",
    "1993-05-01,died,1",
    "1993-06-01,guardian,4,,,2",
    "1993-09-01,admitted,7,Marta,1989-01-01",
    "1994-03-01,duplicate,5,,,,,3",
    "1994-03-01,duplicate,4,,,,,6",
    "1994-03-01,duplicate,6,,,,,7",
  ]
  expected = """
    The roll on 1995-01-31: 3 members

    No.  Record  Name   Counted from  Section  Note
      1       2  Ana    1985-03-01          1
      2       3  Pablo  1990-03-01          1  child, walks with no. 1
      3       7  Marta  1990-03-01          1  child, walks with no. 1

    """
  with_example(() => {
    expect run_on(lines, "roll register rules") == CommandResult { stdout: expected }
  })
}

const two_entered_twice: List<Str> = [
  "1980-03-01,admitted,1,Ana,1950-01-01",
  "1981-03-01,admitted,2,Blas,1950-01-01",
  "1985-03-01,admitted,3,Carmen,1950-01-01",
  "1990-03-01,admitted,4,Ana,1950-01-01",
  "1991-03-01,admitted,5,Blas,1950-01-01",
  "1995-12-31,lapsed,1",
  "1995-12-31,lapsed,2",
]

test "keeping the newer of two records that lapsed together costs nothing" with scenarios {
  lines = two_entered_twice + [
    "1995-12-31,lapsed,4",
    "1995-12-31,lapsed,5",
    "1996-02-01,duplicate,1,,,,,4",
    "1996-02-01,duplicate,5,,,,,2",
    "1996-03-01,readmitted,4",
    "1996-03-01,readmitted,2",
  ]
  expected = """
    The roll on 1997-01-31: 3 members

    No.  Record  Name    Counted from  Section  Note
      1       4  Ana     1980-03-01          1
      2       2  Blas    1981-03-01          1
      3       3  Carmen  1985-03-01          1

    """
  with_example(() => {
    expect run_on(lines, "roll register rules", :one_record) == CommandResult { stdout: expected }
  })
}

test "a lapse and a resignation together cost the same, whichever is kept" with scenarios {
  lines = two_entered_twice + [
    "1995-12-31,resigned,4",
    "1995-12-31,resigned,5",
    "1996-02-01,duplicate,4,,,,,1",
    "1996-02-01,duplicate,2,,,,,5",
    "1999-12-31,readmitted,1",
    "1999-12-31,readmitted,5",
  ]
  expected = """
    The roll on 2000-01-31: 3 members

    No.  Record  Name    Counted from  Section  Note
      1       1  Ana     1984-03-01          1
      2       5  Blas    1985-03-01          1
      3       3  Carmen  1985-03-01          1

    """
  with_example(() => {
    expect run_on(lines, "roll register rules") == CommandResult { stdout: expected }
  })
}
