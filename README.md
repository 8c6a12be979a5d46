# The Brotherhood's Seniority Roll

In a Seville brotherhood, years of membership decide where a person walks in the Holy Week procession. This command takes over seniority and section placement from the secretary's older Python roll. It replays a register through both, and explains each changed place in figures that the member can check. It also draws up each year's procession from the tickets.

## Running it
Building needs Python 3.11 or later and a C compiler. Keep the folder out/ together, since it holds the Python.

    stet release -o out/seniority

    out/seniority roll example/register.csv example/rules.json         # numbers and sections
    out/seniority compare example/register.csv example/rules.json      # each year, then each changed place
    out/seniority explain example/register.csv example/rules.json 5    # one record, naming who passed whom

    out/seniority procession example/register.csv example/rules.json example/tickets.csv --year 1996
    out/seniority procession example/register.csv example/rules.json example/tickets.csv --year 1996 --limit 5

    out/seniority invent --seed 7 --from 1965 --to 2025 --admissions 20 > out/decades.csv
    out/seniority compare out/decades.csv example/rules.json --year 2000

`procession` needs `--year`. Without it, any other command uses the first roll that takes in the whole register. It exits with 1 for a problem with a file, a record or the old roll, and 2 for a wrong command line. Comparing 81 years of a brotherhood that grows to 21,000 members takes about 6 seconds.

`compare` explains a place like this:

    Rocío Vega Luna, record 2: number 5 becomes 3, and section 2 becomes 1.
      Your date
        You were admitted on 1978-03-05.
        You lapsed on 1985-12-31, and came back on 1990-03-04.
        That is over 24 months, so your date moves on by the 1,524 days away, to 1982-05-07.
        You now count from 1982-05-07 (line 3). The old roll counted you from 1990-03-04 (line 11).
      Your number
        Ahead of you on the old roll, and now behind: 2 members.
          2: their date hasn't changed, but yours has
        So your number is 5 + 0 - 2 = 3.
      Your section
        The old roll cut a section every 4 numbers, which put no. 5 in section 2.
        Section 1 takes the 3 adults walking at nos. 1 to 3.

After any number of merges, an explanation puts a corrected admission under the record that it was entered under. With `one_record`, each merge names the record under which the admission that then counts was entered, which may be one from an earlier merge.

Each member who has changed sides of the reader gets the first of these reasons that fits:
1. `their date hasn't changed, but yours has`, if both rolls count them from the same date and line.
2. `their date changed too, but the change in yours is enough`, if their date on the old roll, set against the reader's new date, already puts them on the side where they are now. Equal dates go by line.
3. Their own causes. Each that they have is named, in this order, with "; " between them:
   - `earlier time credited on return`, if their last absence didn't make them start again.
   - `admission date corrected`, if the admission under any of their records stands corrected, unless they started again on a day later than the corrected date. A correction that changed nothing, because it's of time that doesn't count, isn't a cause.
   - `duplicate records merged`, if they've had a merge.

`compare` counts each wording on one line, and leaves out a count of zero. The single causes come first, then return and correction, return and merge, correction and merge, all three, and then reasons 1 and 2.

## The register
It's a UTF-8 CSV file in date order, with the columns `date,event,record,name,born,guardian,admitted,same_as`, and any others are ignored. A member's record is a number that they keep for life, unlike their number on the roll.

| Event | Also fills | Meaning |
|-|-|-|
| `admitted` | `name`, `born`, and perhaps `guardian` | A new record |
| `lapsed`, `resigned`, `died` | | Off the roll from this date |
| `readmitted` | | Back after a lapse or a resignation |
| `guardian` | `guardian` | The record that this child now walks with |
| `corrected` | `admitted` | The true date of admission |
| `duplicate` | `same_as` | This record is the same person as that one, which is kept |

After a merge, the guardian is the one who was named on the latest line, under any of the person's records, by an admission or a `guardian` line. An admission that names nobody changes nothing.

A correction can't name a record that has been merged into another, and one under the kept record is of the admission that counts. To correct one record's admission, put the correction under that record, above the merge. The register has to stay in date order, so give that line the merge's date.

In the register and the tickets, a cell in quotes may run over several lines, but then it can't begin with a comma or a line break, even after spaces. That's how CSV reads a ditto mark: a lone `"` takes in everything up to the next one, and the lines in between would be lost. The file is refused at that row's first line, whichever column it's in. A `"` that has words after it, as in `" paid`, can't be told from the start of a real note, so it still takes in those lines.

## The house rules
They're a JSON file, such as [example/rules.json](example/rules.json).

| Rule | Meaning |
|-|-|
| `roll_day` | The `month` and `day` of each year's renumbering. It counts that day's entries, and ages on that day. |
| `lapse`, `resignation` | Someone who is back within `keep_within_months` keeps their date. After more than `restart_after_months`, which may be `null` or left out for never, they start again. In between, their date moves on by all the days away. |
| `duplicates` | With `join`, the person was a member whenever either record was, and a gap is an absence like any other. With `one_record`, only the record that was on the roll last counts, or the more senior if both still are or both were left on the same day. A lapse under one record and a resignation under the other on the same day are a lapse, even if the rule for resignations is kinder. With `one_record`, that's only if they're still away at the merge. |
| `children` | Anyone below `under_age` walks with their guardian. `family_walks_at` is `guardian` for the guardian's number, or `most_junior` for the family's highest. |
| `section_size` | The places in a section. |
| `posts` | Optional, and only used by `procession`. Each has a `name`, its `places` (1 or more), and the `years` that a holder needs (0 or more). Names differ, aren't empty, and have no ";" or control character, and no space at either end. |

The earliest date is number 1, and members who share a date go by their line in the register. Section 1 has the most senior, beside the float. Sections fill in order, and a family that doesn't fit starts the next one. A family that's larger than a section has one to itself. A child whose guardian was never named, is off the roll or is a child too keeps their number, but has no section, and the roll says why.

## The procession
`procession` uses the last roll before 15 March, since Holy Week never begins earlier. Members, ages and years are as of that roll's day, whatever was entered later. With a roll day of 15 March or later, that's the year before's roll, so `--year 0` is a wrong command line, and the heading names the roll:

    The procession of 1996, by the roll of 1995-12-31: 2 walking, 1 not walking

The tickets are a CSV file with the columns `record,asks`, such as [example/tickets.csv](example/tickets.csv), and any others are ignored. `asks` is blank, or lists posts, favorite first, with ";" between them and any spaces around each. A record that was merged by the roll day stands for the one kept. The file is refused at its first bad line: a record that's nowhere in the register, a member's second ticket, an unknown post, a post that's asked for twice, or a ditto mark, as under "The register".

If a ticket's record isn't on the roll, and hadn't died by the roll day, the ticket stands for the same person's record that is on it, or the one with the lowest number if there are several. That goes by all the register's merges, even later ones, whichever record was kept. The holder is listed under that record and its name, and a ticket under both is a member's second.

Two records that are both on the roll are still two members there, even if they've since been merged, so each may have a ticket. That person is then listed twice, and could take two places or hold two posts. The secretary has to strike one of the tickets out.

With no limit, a ticket holder on the roll walks, except a child whom the roll doesn't place, or whose guardian has no ticket. Walkers choose posts in order of number, and each gets the first on their list that none of these rules out:
1. `children hold no posts`
2. `walks with a child`, for the guardian of a child who walks.
3. `too few years (4 of 10)`, in whole years from the date that they count from to the roll day, as ages are counted.
4. `full, the last place went to no. 1`

The other walkers fill sections by the roll's rules, and keep their numbers. A family is only those of it who walk.

    The procession of 1996: 3 walking, 1 not walking

    Banner: 1 of 1
      No. 1, José Luis Peña Gil, record 3

    Section 1: 2 of 4
      No. 4, Rafael Cano Mora, record 5
        Not Banner: walks with a child
      No. 8, Pablo Cano Vidal, record 10, with no. 4

    Not walking
      Manuel Ortega Ríos, record 1: not on the roll

Every post is listed, in the rules' order, with its holders by number. In a section, families are in walking order, each guardian first and then their children by number. Under each walker are the posts that they put above the one they got, or all if they got none, each with the first reason that fits.

"Not walking" goes by record. Its reason is the first that fits of `not on the roll`, the roll's reason for not placing a child, and `the guardian has no ticket`.

### Limiting how many walk
With `--limit N`, where N is 1 or more, those who would otherwise walk are let in by number, lowest first, until N are in. Holders of posts count toward N. Those who are let in then choose posts and fill sections as above. The rest go under "Not walking", with the highest number that was let in, and their tickets are checked like any other:

      Inés Romero Díaz, record 6: the procession is full, the last place went to no. 5

A child never walks without their guardian, so a child who is senior to their guardian comes in just after them. Several such children go by number. If one gets no place, though someone junior to them did, their reason is `a child comes in after the guardian, and no place was left`.

## What it won't catch
- A death or a new guardian after the roll day is passed over without a warning, so the procession may list someone who has died.
- A merge after the roll day finds a ticket's holder, but not a child's guardian. If the child's guardian is a record that's off the roll, they're told `the guardian isn't on the roll`, though the same person walks under another record.
- A merge of records with different names or birth dates isn't flagged, so a slip in `same_as` can take a member off the roll.
- Without `--year`, a mistyped year on the register's last line picks the roll. Only the heading shows it.
- Someone who has died can be named as a guardian. The child then has no section.

## The old roll
[legacy/membership_roll.py](legacy/membership_roll.py) writes each admission or return at the foot of a list, strikes out departures and duplicates, and renumbers once a year. It ignores corrections and guardians, and cuts sections by number alone. It runs in a sandbox, with no access to your files or the network.

## How sure it is
The proofs mostly start once the register, the house rules and the tickets have been read, and they end before anything is worded or printed. They show that an answer is right when there is one. What they leave out is under "Only tested", below. [src/facts.stet](src/facts.stet) says what the register's entries mean, apart from the code that applies them.

**Proved,** for any entries and house rules:
- **The year.** A year's roll is made from just the entries dated up to its roll day, in order. So is each new roll in `compare`. A procession goes by the last roll before 15 March of its year.
- **The entries.** Each member's admission, corrections, absences, death and birth date are those that the entries give, through any number of merges. Their guardian is the one named last, under any of their records. The admission that counts, and each other that was corrected, is kept under a record that the register admitted on the date first recorded. Nobody counts from before their birth, or is their own guardian. An entry is refused just when it contradicts those before it, as when someone who never left is readmitted. `Book.allows` in [src/book.stet](src/book.stet) lists the ways.
- **The numbers.** Each active member has exactly one number, and nobody else has one. The numbers run from 1 with no gaps. An earlier date has a lower number, and equal dates go by their line in the register, so there are no ties.
- **No swapping.** Someone who has never left counts from their admission, as corrected. From one roll to any later one, a member keeps their date and line unless they leave, return or die, or their record is corrected or merged. Two members who keep their dates and lines keep their order, even through a merge.
- **Absences.** Each one costs just what the house rules say: nothing, the days away, or a fresh start. Coming back never puts someone ahead of where they counted from when they left, or behind where they'd be if they had joined afresh that day.
- **Merges.** These hold at the merge. A later correction can still move the person's admission, even to after the day that their other record began.
  - With `join`, the person was a member on just the days that either record was. Each gap runs from a real departure to the next admission or return.
  - With `one_record`, the record that counts is the one given under "The house rules". If they had left the other record before that admission, no later correction can move the admission to before they left.
  - They're away afterward only if they were away under both records. A lapse and a resignation on one day make a lapse, as under "The house rules".
  - If they never left one of the records, the merge doesn't set them back from it. If the other was admitted later, their date and line stay as they were.
- **Which record is kept.** If two records may be merged either way round, both ways give the same dates, line and guardian. That's proved of the merge itself. The name and birth date are the kept record's, so the choice can decide whether someone is a child, or whether a line is refused.
- **Children.** A child is someone who hasn't reached the age in the rules by the roll day. Every adult has a section on the roll. A child whose guardian is an adult on the roll is in the guardian's section, and no other child has a section.
- **Sections.** Each family walks at the number that the rules choose. Sections fill in that order from section 1, with none empty, and a family starts the next one just when it doesn't fit. A section is over its size only if one family has it to itself.
- **Causes.** A member has a cause just when the two rolls count them from a different date or line. They then have each cause under "Running it" that applies, and no other. A merge loses neither record's corrections. The register has a departure, a correction or a merge of theirs to match each cause. Two members never change sides unless one has a cause.
- **Changed places.** A member's old number, plus those who are now ahead of them, less those who are now behind, is their new number. Everyone who changed sides is counted once, and nobody else is. I'm given someone's own causes just when their date has moved past my new one, and then I'm given them all.
- **Who walks.** The walkers are just the ticket holders given under "The procession", less any whom the limit leaves out, and they keep their numbers. Every other ticket holder is listed once, by record, with the reason that fits. Each walker has a post or a section, and never both. A child walks only in their guardian's section. The sections follow the rules just above, counting only those who are in them. The order of the tickets changes nothing.
- **Not on the roll.** If I'm on the roll under any of my records, by all the register's merges, I'm never told `not on the roll`, unless the record that I'm listed under had died by the roll day.
- **The limit.** As many walk as the limit, or all who would walk anyway if they're fewer. They're let in by number, except that a child who is senior to their guardian comes in just after them. Nobody else is ever passed over for someone junior. If I'm told that the procession is full, nobody junior to me walks, and the number that I'm given is the highest that does.
- **Posts.** Each walker gets the first post on their list that isn't ruled out. Each post above it has the first reason that fits, with the right years or last holder. No post has more holders than places, and nobody holds one that they didn't ask for or can't hold. Nobody junior to me has a post that I asked for and could hold, unless I got it too, or got one that I put higher.

**Checked on every comparison,** since nothing is proved about the Python: the old roll has the same members as the new one, and is numbered and cut into sections in order of its own dates. It has a different date only for someone who returned, was corrected or was merged. Otherwise the command fails, and explains nothing.

**Checked as it runs:** the entries are in order of date and line, and so are each member's admission, departures and returns, and nobody joins or returns after their death. The proofs rely on these. A register that's out of order is refused as it's read, so only a bug could fail these checks.

**Only tested:**
- Reading the files and the command line, including ditto marks, `--year`, `--limit` and which record each ticket stands for.
- All that's printed: its words, figures and order, the line that a refusal names, the steps and section counts in an explanation, and that `compare` has a row for every year.
- Which of the three reasons a child is given for having no section, on the roll or under "Not walking".
- The old roll's date for someone who returned, was corrected or was merged. Their old number, and the explanations, rest on it.
- That in joined records, a lapse which was undone on its day doesn't count as one.
- That the program doesn't stop with an internal error.
- `invent`.

test/decades.py compares whole rolls with a plain model's, for invented decades and for registers crowded with same-day entries, corrections and merges. It also checks the figures in each explanation against the printed roll. test/procession.py compares all that `procession` prints with the model's, on both kinds of register, with random tickets in two orders, with and without a limit.
