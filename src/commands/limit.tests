// What `procession --limit` prints.
import server/scenarios { CommandResult, run_command, write_file }
import ../main {
  example, example_tickets, failure, procession_for, with_example, without_posts, write_register,
  write_rules,
}

test "a guardian may hold a post if the limit leaves their child out" with scenarios {
  expected = """
    The procession of 1996: 5 walking, 3 not walking

    Guiding cross: 1 of 1
      No. 1, José Luis Peña Gil, record 3

    Banner: 2 of 2
      No. 2, Curro Bernal Rey, record 7
        Not Guiding cross: too few years (13 of 15)
      No. 3, Rocío Vega Luna, record 2

    Lantern: 1 of 2
      No. 4, Rafael Cano Mora, record 5

    Section 1: 1 of 4
      No. 5, Carmen Ibáñez Soto, record 4
        Not Banner: full, the last place went to no. 3

    Not walking
      Inés Romero Díaz, record 6: the procession is full, the last place went to no. 5
      Lola Márquez Paz, record 8: the procession is full, the last place went to no. 5
      Pablo Cano Vidal, record 10: the procession is full, the last place went to no. 5

    """
  with_example(() => {
    expect procession_for(example_tickets, limit: 5) == CommandResult { stdout: expected }
  })
}

test "a limit that everyone fits changes nothing" with scenarios {
  with_example(() => {
    expect procession_for(example_tickets, limit: each(8, 9, Int.max_value()))
      == procession_for(example_tickets)
  })
}

test "those who wouldn't walk anyway take no place" with scenarios {
  expected = """
    The procession of 1996: 2 walking, 4 not walking

    Section 1: 2 of 4
      No. 2, Curro Bernal Rey, record 7
      No. 5, Carmen Ibáñez Soto, record 4

    Not walking
      Manuel Ortega Ríos, record 1: not on the roll
      Inés Romero Díaz, record 6: the procession is full, the last place went to no. 5
      Lola Márquez Paz, record 8: the procession is full, the last place went to no. 5
      Marta Ortega Sanz, record 11: the guardian isn't on the roll

    """
  with_example(() => {
    write_rules(without_posts())
    expect procession_for("record,asks\n8,\n1,\n9,\n11,\n6,\n7,\n", limit: 2)
      == CommandResult { stdout: expected }
  })
}

test "those past the limit take no post, and their asks aren't listed" with scenarios {
  expected = """
    The procession of 1996: 1 walking, 2 not walking

    Guiding cross: 0 of 1

    Banner: 0 of 2

    Lantern: 0 of 2

    Section 1: 1 of 4
      No. 3, Rocío Vega Luna, record 2
        Not Guiding cross: too few years (13 of 15)

    Not walking
      Inés Romero Díaz, record 6: the procession is full, the last place went to no. 3
      Lola Márquez Paz, record 8: the procession is full, the last place went to no. 3

    """
  with_example(() => {
    expect procession_for("record,asks\n8,Lantern\n2,Guiding cross\n6,\n", limit: 1)
      == CommandResult { stdout: expected }
  })
}

test "the last place may go to a child" with scenarios {
  expected = """
    The procession of 1996: 3 walking, 2 not walking

    Section 1: 3 of 4
      No. 1, José Luis Peña Gil, record 3
      No. 4, Rafael Cano Mora, record 5
      No. 8, Pablo Cano Vidal, record 10, with no. 4

    Not walking
      Marta Ortega Sanz, record 11: the guardian isn't on the roll
      Ana Ruiz León, record 12: the procession is full, the last place went to no. 8

    """
  with_example(() => {
    write_rules(without_posts())
    write_file("register", concat([
      example,
      "1995-11-05,admitted,12,Ana Ruiz León,1971-04-09,,,\n",
    ]))
    expect procession_for("record,asks\n12,\n11,\n10,\n5,\n3,\n", limit: 3)
      == CommandResult { stdout: expected }
  })
}

test "the limit never lets a child in without their guardian" with scenarios {
  expected = """
    The procession of 1996: 2 walking, 2 not walking

    Section 1: 2 of 4
      No. 2, Blas, record 2
      No. 3, Carmen, record 3

    Not walking
      Ana, record 1: a child comes in after the guardian, and no place was left
      Diego, record 4: the procession is full, the last place went to no. 3

    """
  with_example(() => {
    write_rules(without_posts())
    write_register([
      "1991-03-01,admitted,1,Ana,1990-01-01",
      "1992-03-01,admitted,2,Blas,1955-01-01",
      "1993-03-01,admitted,3,Carmen,1955-01-01",
      "1993-03-01,guardian,1,,,3",
      "1994-03-01,admitted,4,Diego,1955-01-01",
    ])
    expect procession_for("record,asks\n1,\n2,\n3,\n4,\n", limit: 2)
      == CommandResult { stdout: expected }
  })
}

test "the places may run out between two children who are senior to their guardian" with scenarios {
  expected = """
    The procession of 1996: 3 walking, 2 not walking

    Section 1: 3 of 4
      No. 3, Blas, record 3
      No. 4, Carmen, record 4
      No. 1, Pablo, record 1, with no. 4

    Not walking
      Marta, record 2: a child comes in after the guardian, and no place was left
      Diego, record 5: the procession is full, the last place went to no. 4

    """
  with_example(() => {
    write_rules(without_posts())
    write_register([
      "1990-03-01,admitted,1,Pablo,1989-01-01",
      "1991-03-01,admitted,2,Marta,1990-01-01",
      "1992-03-01,admitted,3,Blas,1955-01-01",
      "1993-03-01,admitted,4,Carmen,1955-01-01",
      "1993-03-01,guardian,1,,,4",
      "1993-03-01,guardian,2,,,4",
      "1994-03-01,admitted,5,Diego,1955-01-01",
    ])
    expect procession_for("record,asks\n5,\n4,\n3,\n2,\n1,\n", limit: 3)
      == CommandResult { stdout: expected }
  })
}

test "a ticket past the limit is still checked" with scenarios {
  with_example(() => {
    expect procession_for("record,asks\n3,\n8,Drum\n", limit: 1)
      == failure(`tickets: line 3: there is no post named "Drum"`)
  })
}

test "the limit is a whole number, 1 or more" with scenarios {
  with_example(() => {
    write_file("tickets", example_tickets)
    limit = each("0", "-1", "2.5", "1,000", "five", "")
    result = run_command("procession register rules tickets --year 1996 --limit {limit}")
    expect (result.exit_code, result.stdout) == (2, "")
    expect result.stderr.contains("--limit")
  })
}

test "only the procession takes a limit" with scenarios {
  with_example(() => {
    command =
      each("roll register rules", "compare register rules", "explain register rules 3", "invent")
    result = run_command("{command} --limit 5")
    expect (result.exit_code, result.stdout) == (2, "")
  })
}
