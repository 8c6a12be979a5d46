# The Brotherhood's Seniority Roll

In a Seville brotherhood, years of membership decide where a person walks in the Holy Week procession. This command takes over that work from the secretary's older Python roll. It reads the register of admissions, departures and returns, and gives each member a number and a section by the house rules. It explains each place that differs from the old roll's, in figures that the member can check. It also draws up each year's procession from the tickets.

## Running it
You need Stet, Python 3.11 or later, and a C compiler. Build the program, and print the roll of the example brotherhood:

    $ stet release -o out/seniority
    $ out/seniority roll example/register.csv example/rules.json
    The roll on 1996-01-31: 9 members

    No.  Record  Name                Counted from  Section  Note
      1       3  José Luis Peña Gil  1980-02-24          1
      2       7  Curro Bernal Rey    1982-02-21          1
      3       2  Rocío Vega Luna     1982-05-07          1
      4       5  Rafael Cano Mora    1983-02-20          2
      5       4  Carmen Ibáñez Soto  1985-05-15          2
      6       6  Inés Romero Díaz    1986-02-16          2
      7       8  Lola Márquez Paz    1991-02-17          3
      8      10  Pablo Cano Vidal    1995-03-05          2  child, walks with no. 4
      9      11  Marta Ortega Sanz   1995-03-05          -  child, not placed: the guardian isn't on the roll

A member keeps their record for life, but their number changes from year to year. Rocío, whose record is 2, was number 5 on the old roll. This tells her why she has moved:

    $ out/seniority explain example/register.csv example/rules.json 2
    Rocío Vega Luna, record 2: number 5 becomes 3, and section 2 becomes 1.
      Your date
        You were admitted on 1978-03-05.
        You lapsed on 1985-12-31, and came back on 1990-03-04.
        That is over 24 months, so your date moves on by the 1,524 days away, to 1982-05-07.
        You now count from 1982-05-07 (line 3). The old roll counted you from 1990-03-04 (line 11).
      Your number
        Ahead of you on the old roll, and now behind: 2 members.
          No.  Old no.  Record  Name              Counts from (line)  On the old roll  Why
            4        2       5  Rafael Cano Mora  1983-02-20 (6)      1983-02-20 (6)   their date hasn't changed, but yours has
            6        3       6  Inés Romero Díaz  1986-02-16 (8)      1986-02-16 (8)   their date hasn't changed, but yours has
        So your number is 5 + 0 - 2 = 3.
      Your section
        The old roll cut a section every 4 numbers, which put no. 5 in section 2.
        Section 1 takes the 3 adults walking at nos. 1 to 3.

`compare` replays every year through both rolls, and explains each changed place. `procession` lists who walks and where. `invent` makes up a register to try them on.

    $ out/seniority compare example/register.csv example/rules.json
    $ out/seniority procession example/register.csv example/rules.json example/tickets.csv --year 1996 --limit 5
    $ out/seniority invent --seed 7 --from 1965 --to 2025 --admissions 20 > out/decades.csv
    $ out/seniority compare out/decades.csv example/rules.json --year 2000

`procession` needs `--year`. Without it, the others use the first roll that takes in the whole register. The program exits with 1 for a problem with a file, a record or the old roll, and with 2 for a wrong command line. Comparing 81 years of a brotherhood that grows to 21,000 members takes about 6 seconds. Keep the folder out/ together, since it holds the Python.

## What is proved, and what is only tested
The proofs start once the files have been read, and end before anything is worded. They show that an answer is right when there is one, for any register and house rules.

**These are proved:**
- A year's roll comes from just the entries up to its roll day. Each member's dates and guardian are those that the entries give, and an entry is refused just when it contradicts the earlier ones.
- The active members are numbered from 1 by date and then by line, with no gaps or repeats. Two members keep their order from one roll to the next unless one of them leaves, or has a record corrected or merged.
- Each absence costs just what the house rules say. Coming back never gains on the date that someone left with, or leaves them behind a newcomer of that day.
- A merge gives the dates that the house rules say. If either record could be kept, both give the same dates and guardian. A merge doesn't set anyone back from a record that they never left, though a later correction may. Each corrected admission stays under a record that the register admitted on the date first recorded.
- Every adult has a section, and the sections fill as the house rules say. A child whose guardian is an adult on the roll is in that guardian's section, and no other child has one.
- A member's old number, plus those now ahead of them, less those now behind, is their new number. Everyone who changed sides is counted once, under the reason that fits, and no cause is added or left out.
- A procession goes by the last roll before 15 March. Each record leads to the right ticket holder, and each holder is listed once, as a walker or as left out. The order of the tickets changes nothing.
- The right people walk, up to the limit, and a child walks only in their guardian's section. Each walker gets the first post on their list that isn't ruled out, and no post has more holders than places.
- Whoever is left out or refused a post has the first reason that fits. If they're told that the procession is full, nobody junior to them walks.

**These are checked on every run.** Nothing is proved about the Python, so `compare` and `explain` fail unless the old roll has the same members as the new one, is numbered and cut into sections in order of its own dates, and has another date only for someone who returned, was corrected or was merged. The program also checks that the entries and each member's dates are in order, and that nobody joins or returns after their death, since the proofs rely on that.

**These are only tested:**
- The files and the command line are read correctly, including ditto marks, and each ticket is filed under the holder that was found for it.
- What's printed has the right words, figures and order. That includes the line that a refusal names, the steps and section counts in an explanation, and `compare`'s row for each year.
- A child with no section is given the right one of the three reasons.
- The old roll has the right date for someone who returned, was corrected or was merged. Their explanation rests on it.
- In joined records, a lapse that was undone on its day doesn't count as one.
- `invent` makes consistent registers, and the program doesn't stop with an internal error.

The scripts in test/ also compare whole rolls and processions with those of a plain model, for invented decades and for crowded registers. To check everything, run `stet prove --thorough` and then `stet test --thorough --scripts`.

## What it won't catch
- A death or a new guardian after the roll day is passed over without a warning, so the procession may list someone who has died.
- A merge after the roll day finds a ticket's holder, but not a child's guardian. If the guardian's record is off the roll, the child is told `the guardian isn't on the roll`, though the same person walks under another record.
- Two records that are both on the roll are two members there, even if they've since been merged. With a ticket under each, one person could take two places or posts, so the secretary has to strike one out.
- A merge of records with different names or birth dates isn't flagged, so a slip in `same_as` can take a member off the roll.
- Without `--year`, a mistyped year on the register's last line picks the roll. Only the heading shows it.
- Someone who has died can be named as a guardian. The child then has no section.
- A ditto mark with words after it, as in `" paid`, looks like the start of a note, so it swallows the lines up to the next `"`.

## The rules in detail
[NOTES.md](NOTES.md) has the rules that must always hold, and the finest points.

### The register
It's a UTF-8 CSV file in date order, with the columns `date,event,record,name,born,guardian,admitted,same_as`. Any others are ignored.

| Event | Also fills | Meaning |
|-|-|-|
| `admitted` | `name`, `born`, and perhaps `guardian` | A new record |
| `lapsed`, `resigned`, `died` | | Off the roll from this date |
| `readmitted` | | Back after a lapse or a resignation |
| `guardian` | `guardian` | The record that this child now walks with |
| `corrected` | `admitted` | The true date of admission |
| `duplicate` | `same_as` | This record is the same person as that one, which is kept |

After a merge, the guardian is the one named on the latest line, under any of the person's records, and a correction is of the admission that counts. To correct one record's admission, put the correction under that record, above the merge and with the merge's date.

CSV reads a lone `"` as the start of a cell that runs to the next one, so a ditto mark would swallow lines. The register or the tickets are therefore refused at any row with a cell of several lines that begins with a comma or a line break, even after spaces.

### The house rules
They're a JSON file, such as [example/rules.json](example/rules.json).

| Rule | Meaning |
|-|-|
| `roll_day` | This is the `month` and `day` of each year's renumbering. It counts that day's entries, and ages on that day. |
| `lapse`, `resignation` | Someone who is back within `keep_within_months` keeps their date. After more than `restart_after_months`, which may be `null` or left out for never, they start again. In between, their date moves on by all the days away. |
| `duplicates` | With `join`, the person was a member whenever either record was, and a gap is an absence like any other. With `one_record`, only the record that was on the roll last counts, or the more senior if both still are or both were left on the same day. |
| `children` | Anyone below `under_age` walks with their guardian. `family_walks_at` is `guardian` for the guardian's number, or `most_junior` for the family's highest. |
| `section_size` | A section has this many places. |
| `posts` | These are optional, and only `procession` uses them. Each has a `name`, its `places` (1 or more), and the `years` that a holder needs (0 or more). |

The earliest date is number 1, and members who share a date go by their line in the register. Section 1 has the most senior, beside the float. Sections fill in order, and a family that doesn't fit starts the next one. A family that's larger than a section has one to itself.

A member's *standing* is their number and their section. A child whose guardian was never named, is off the roll or is a child too has a number but no section, and the roll says why.

### The old roll, and the explanations
[legacy/membership_roll.py](legacy/membership_roll.py) writes each admission or return at the foot of a list, strikes out departures and duplicates, and renumbers once a year. It ignores corrections and guardians, and cuts sections by number alone. It runs in a sandbox, with no access to your files or the network.

Each member who has changed sides of the reader gets the first of these reasons that fits:
1. `their date hasn't changed, but yours has`, if both rolls count them from the same date and line.
2. `their date changed too, but the change in yours is enough`, if their old date and line, set against the reader's new ones, already put them on the side where they are now.
3. Their own causes, in this order, with "; " between them:
   - `earlier time credited on return`, if their last absence didn't make them start again.
   - `admission date corrected`, if the admission under any of their records stands corrected, unless they started again on a day later than the corrected date.
   - `duplicate records merged`, if they've had a merge.

`explain` names these members, and `compare` counts them by reason.

### The procession
`procession` uses the last roll before 15 March, since Holy Week never begins earlier. Members, ages and years are as of that roll's day. With a roll day of 15 March or later, that's the year before's roll, and the heading names it.

The tickets are a CSV file with the columns `record,asks`, such as [example/tickets.csv](example/tickets.csv), and any others are ignored. `asks` is blank, or lists posts, favorite first, with ";" between them and any spaces around each. The file is refused at its first bad line, such as an unknown record or post, a member's second ticket, or a post that's asked for twice.

A ticket's *holder* is the member whom its record stands for, and they're listed under their own record and name. A record that was merged by the roll day stands for the one kept. If that isn't on the roll, and hadn't died by the roll day, it stands for the same person's record with the lowest number there, going by all the register's merges.

A holder on the roll is a *walker*, unless they're a child who has no section or whose guardian has no ticket. With `--limit N`, where N is 1 or more, they're let in by number until N are in, whether or not they'll hold a post. A child who is senior to their guardian comes in just after them, and several such children go by number.

Walkers choose posts in order of number, and each gets the first on their list that none of these rules out:
1. `children hold no posts`
2. `walks with a child`, for the guardian of a child who walks.
3. `too few years (4 of 10)`, in whole years from the date that they count from to the roll day.
4. `full, the last place went to no. 1`

The other walkers fill sections by the roll's rules, and keep their numbers. A family is only those of it who walk.

Any other holder is *left out*, and is listed by record under "Not walking", with the first of these reasons that fits:
1. `not on the roll`
2. The roll's reason for giving a child no section.
3. `the guardian has no ticket`
4. `a child comes in after the guardian, and no place was left`, if someone junior to them was let in.
5. `the procession is full, the last place went to no. 5`, with the highest number that was let in.

## Finding your way in the code
| To see how | Read, in src/ |
|-|-|
| the files are read | csv_file, register, rules and tickets |
| entries become each member's dates | book, member, membership and duplicates |
| a year's roll is made | history, roll and sections |
| the rolls are compared and explained | old_roll, comparison, crossings, reasons and explanation |
| a procession is drawn up | holders, limit, posts and procession |

A module's tests are beside it, and each command's are in src/commands/. The spec functions, src/facts.stet and test/model.py check the code by sharing none of it, so keep them apart from it.
