import time
import ./helpers { history_of, usual_rules }

// Ana's return puts her back ahead of Blas. Carmen's place doesn't change.
const lines: List<Str> = [
  "1980-03-01,admitted,1,Ana,1960-01-01",
  "1981-03-01,admitted,2,Blas,1960-01-01",
  "1990-01-01,lapsed,1",
  "1991-01-01,readmitted,1",
  "1992-03-01,admitted,3,Carmen,1960-01-01",
  "1993-03-01,admitted,4,Diego,1960-01-01",
  "1994-03-01,resigned,4",
  "1995-03-01,admitted,5,Ana,1960-01-01",
  "1996-03-01,duplicate,5,,,,,1",
]

fn in_year(year: time.Year) -> Comparison {
  comparison.replay(history_of(lines), year, _ => {})
}

test "each changed place is explained, and no other" {
  expected = """
    Changed places on 1995-01-31: 2 of 3

    Ana, record 1: number 2 becomes 1, and section 1 stays.
      Your date
        You were admitted on 1980-03-01.
        You lapsed on 1990-01-01, and came back on 1991-01-01.
        That is within 24 months, so you keep your date.
        You now count from 1980-03-01 (line 2). The old roll counted you from 1991-01-01 (line 5).
      Your number
        Ahead of you on the old roll, and now behind: 1 member.
          1: their date hasn't changed, but yours has
        So your number is 2 + 0 - 1 = 1.
      Your section
        The old roll cut a section every 4 numbers, which put no. 2 in section 1.
        Section 1 takes the 3 adults walking at nos. 1 to 3.

    Blas, record 2: number 1 becomes 2, and section 1 stays.
      Your date
        You were admitted on 1981-03-01.
        Both rolls count you from 1981-03-01 (line 3).
      Your number
        Behind you on the old roll, and now ahead: 1 member.
          1: earlier time credited on return
        So your number is 1 + 1 - 0 = 2.
      Your section
        The old roll cut a section every 4 numbers, which put no. 1 in section 1.
        Section 1 takes the 3 adults walking at nos. 1 to 3.

    """
  expect for_changed_places(in_year(1995), usual_rules()) == expected
}

fn told(record: Record, year: time.Year) -> Text {
  for_record(record, in_year(year), usual_rules()) else "unknown"
}

test "one member's explanation names those who changed sides" {
  expect told(2, 1995).lines()[6..8] == [
    "      No.  Old no.  Record  Name  Counts from (line)  On the old roll  Why",
    "        1        2       1  Ana   1980-03-01 (2)      1991-01-01 (5)   earlier time credited on return",
  ]
}

test "a member may ask about a place that hasn't changed" {
  expect told(3, 1995).contains("The same members are ahead of you on both rolls.")
}

test "a member may ask by a record that has been merged" { expect told(5, 2000) == told(1, 2000) }

test "someone who isn't on the roll is told why" {
  expect told(4, 1995)
    == "Diego, record 4, resigned on 1994-03-01, and is on neither roll on 1995-01-31.\n"
  expect told(5, 1995) == "unknown"
}

const ana_and_blas: List<Str> = [
  "1980-03-01,admitted,1,Ana,1960-01-01",
  "1985-03-01,admitted,2,Blas,1960-01-01",
]

// The rows that name those who have changed sides of this member, in 2000.
fn rows_for(record: Record, entries: [Str]) -> List<Text> {
  last = comparison.replay(history_of(entries), 2000, _ => {})
  text = for_record(record, last, usual_rules()) else panic("the record was admitted")
  text.lines().filter(line => line.starts_with("        ")).map(line => "{line.trim()}")
}

test "a correction isn't the reason, if the reader's return is enough" {
  entries = ana_and_blas + [
    "1990-03-01,lapsed,1",
    "1991-03-01,readmitted,1",
    "1992-03-01,corrected,2,,,,1984-03-01",
  ]
  expect rows_for(1, entries) == [
    "2        1       2  Blas  1984-03-01 (3)      1985-03-01 (3)   their date changed too, but the change in yours is enough",
  ]
}

test "a return isn't the reason, if the reader's own is enough" {
  entries = ana_and_blas + [
    "1990-03-01,lapsed,2",
    "1991-03-01,readmitted,2",
    "1992-03-01,lapsed,1",
    "1993-03-01,readmitted,1",
  ]
  expect rows_for(1, entries) == [
    "2        1       2  Blas  1985-03-01 (3)      1991-03-01 (5)   their date changed too, but the change in yours is enough",
  ]
}

test "a correction isn't the reason, if the reader's own is enough to put them behind" {
  entries = ana_and_blas + [
    "1992-03-01,corrected,1,,,,1990-03-01",
    "1992-03-01,corrected,2,,,,1984-03-01",
  ]
  expect rows_for(1, entries) == [
    "1        2       2  Blas  1984-03-01 (3)      1985-03-01 (3)   their date changed too, but the change in yours is enough",
  ]
}

test "a correction is the reason, if it took both changes" {
  entries = ana_and_blas + [
    "1992-03-01,corrected,1,,,,1984-03-01",
    "1992-03-01,corrected,2,,,,1982-03-01",
  ]
  expect rows_for(1, entries)
    == ["1        2       2  Blas  1982-03-01 (3)      1985-03-01 (3)   admission date corrected"]
}

test "the line decides the reason, if their old date is the reader's new one" {
  entries: List<Str> = [
    "1985-03-01,admitted,1,Ana,1960-01-01",
    "1985-03-01,admitted,2,Blas,1960-01-01",
    "1985-03-01,admitted,3,Carmen,1960-01-01",
    "1986-03-01,lapsed,2",
    "1987-03-01,readmitted,2",
    "1988-03-01,corrected,1,,,,1986-01-01",
    "1988-03-01,corrected,3,,,,1986-01-01",
  ]
  expect rows_for(2, entries) == [
    "2        1       1  Ana     1986-01-01 (2)      1985-03-01 (2)   admission date corrected",
    "3        2       3  Carmen  1986-01-01 (4)      1985-03-01 (4)   their date changed too, but the change in yours is enough",
  ]
}

test "those for whom the reader's change is enough are counted last, and only if there are any" {
  history = history_of([
    "1980-03-01,admitted,1,Ana,1960-01-01",
    "1981-03-01,admitted,2,Blas,1960-01-01",
    "1982-03-01,admitted,3,Carmen,1960-01-01",
    "1982-06-01,admitted,4,Diego,1960-01-01",
    "1983-03-01,lapsed,2",
    "1984-03-01,readmitted,2",
    "1984-06-01,corrected,1,,,,1981-06-01",
    "1984-06-01,corrected,3,,,,1981-09-01",
  ])
  text = for_changed_places(comparison.replay(history, 1985, _ => {}), usual_rules())
  counts = text.split_text("\n\n")[1..].map(place => {
    place.lines().filter(line => line.starts_with("      ")).map(line => line.trim())
  })

  expect counts == [
    [
      "1: admission date corrected",
      "1: their date hasn't changed, but yours has",
      "1: their date changed too, but the change in yours is enough",
    ],
    ["1: earlier time credited on return"],
    ["1: earlier time credited on return"],
    ["1: earlier time credited on return"],
  ]
}
