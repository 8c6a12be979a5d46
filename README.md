# The Brotherhood's Seniority Roll

In a Seville brotherhood, years of membership decide where a person walks in the Holy Week procession. This command takes over seniority and section placement from the secretary's older Python roll. It replays a register through both, and explains each changed place in figures that the member can check.

## Running it
Building needs Python 3.11 or later and a C compiler. Keep the folder out/ together, since it holds the Python.

    stet release -o out/seniority

    out/seniority roll example/register.csv example/rules.json         # numbers and sections
    out/seniority compare example/register.csv example/rules.json      # each year, then each changed place
    out/seniority explain example/register.csv example/rules.json 5    # one record, naming who passed whom

    out/seniority invent --seed 7 --from 1965 --to 2025 --admissions 20 > out/decades.csv
    out/seniority compare out/decades.csv example/rules.json --year 2000

Without `--year`, a command uses the first roll that takes in the whole register. It exits with 1 for a problem with a file, a record or the old roll, and 2 for a wrong command line. Comparing 81 years of a brotherhood that grows to 21,000 members takes about 6 seconds.

`compare` explains a place like this:

    Rocío Vega Luna, record 2: number 5 becomes 3, and section 2 becomes 1.
      Your date
        You were admitted on 1978-03-05.
        You lapsed on 1985-12-31, and came back on 1990-03-04.
        That is over 24 months, so your date moves on by the 1,524 days away, to 1982-05-07.
        You now count from 1982-05-07 (line 3). The old roll counted you from 1990-03-04 (line 11).
      Your number
        Ahead of you on the old roll, and now behind: 2 members.
          2: their date hasn't changed, but yours has
        So your number is 5 + 0 - 2 = 3.
      Your section
        The old roll cut a section every 4 numbers, which put no. 5 in section 2.
        Section 1 takes the 3 adults walking at nos. 1 to 3.

Each member who has changed sides of the reader gets the first of these reasons that fits:
1. `their date hasn't changed, but yours has`, if both rolls count them from the same date and line.
2. `their date changed too, but the change in yours is enough`, if their date on the old roll, set against the reader's new date, already puts them on the side where they are now. Equal dates go by line.
3. Their own cause, which is a return, a correction or a merge.

`compare` counts the own causes first, then 1 and then 2, and leaves out a count of zero.

## The register
It's a UTF-8 CSV file in date order, with the columns `date,event,record,name,born,guardian,admitted,same_as`. A member's record is a number that they keep for life, unlike their number on the roll.

| Event | Also fills | Meaning |
|-|-|-|
| `admitted` | `name`, `born`, and perhaps `guardian` | A new record |
| `lapsed`, `resigned`, `died` | | Off the roll from this date |
| `readmitted` | | Back after a lapse or a resignation |
| `guardian` | `guardian` | The record that this child now walks with |
| `corrected` | `admitted` | The true date of admission |
| `duplicate` | `same_as` | This record is the same person as that one, which is kept |

## The house rules
They're a JSON file, such as [example/rules.json](example/rules.json).

| Rule | Meaning |
|-|-|
| `roll_day` | The `month` and `day` of each year's renumbering. It counts that day's entries, and ages on that day. |
| `lapse`, `resignation` | Someone who is back within `keep_within_months` keeps their date. After more than `restart_after_months`, which may be `null` for never, they start again. In between, their date moves on by all the days away. |
| `duplicates` | With `join`, the person was a member whenever either record was, and a gap is an absence like any other. With `one_record`, only the record that was on the roll last counts, or the more senior if both still are. |
| `children` | Anyone below `under_age` walks with their guardian. `family_walks_at` is `guardian` for the guardian's number, or `most_junior` for the family's highest. |
| `section_size` | The places in a section. |

The earliest date is number 1, and members who share a date go by their line in the register. Section 1 has the most senior, beside the float. Sections fill in order, and a family that doesn't fit starts the next one. A family that's larger than a section has one to itself. A child with no adult guardian on the roll keeps their number, but has no section.

## The old roll
[legacy/membership_roll.py](legacy/membership_roll.py) writes each admission or return at the foot of a list, strikes out departures and duplicates, and renumbers once a year. It ignores corrections and guardians, and cuts sections by number alone. It runs in a sandbox, with no access to your files or the network.

## How sure it is
**Proved,** for any register and house rules:
- Every active member has exactly one number, nobody else has one, and the numbers run from 1 with no gaps. An earlier date has a lower number.
- Two members are in the same order on any two rolls, unless an entry in between has one of them leave, return or die, or corrects or merges their record.
- A member with no absences counts from their admission. Anyone else counts from a day between their admission and their last return.
- Every adult has a section. A child whose guardian is an adult on the roll is in the guardian's section, and no other child has one. Working out who is a child, and following a guardian's merged record, are only tested.
- A member's old number, plus those who are now ahead of them, less those who are now behind, is their new number, and each of those really has changed sides. Matching up the two rolls and wording the explanation are only tested.
- Someone's own cause is chosen as the reason for changing sides just when they have one, and their date has moved past the reader's new date. So it's never chosen when the reader's change is enough. Finding their cause is only tested, and so is that `compare` and `explain` both print the chosen reason, once for each member.

**Checked on every comparison,** since nothing is proved about the Python: the old roll has the same members as the new one, is numbered and cut into sections in order of its own dates, and has a different date only for someone who returned, was corrected or was merged. Otherwise the command fails, and explains nothing.

**Only tested:** reading the files, choosing a year's entries, turning them into each member's history and whether they're active, what each absence costs, merging duplicates, which section a family gets, and all that's printed. test/decades.py compares whole rolls with a plain model's, and checks the figures in each explanation against the printed roll.
