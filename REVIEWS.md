# Reviews

## 2027-01-07, at 370e7e5
**No bug found.** Six cases that could hurt a member are listed below, for the owner to decide.

### What I tried
All of it was run on the built program.
- **Random registers.** 1,042 small ones, crowded with same-day entries, corrections, merges of merges and child guardians, each under random house rules. Nothing panicked, and the old roll was never refused. `compare` and `explain` agreed on the reasons, and each explanation's steps led to the printed date. With limits from 1 to everyone, the count was right, each ticket holder was listed once, no child walked alone, and nobody junior to someone told "full" walked. 150 invented registers were all accepted.
- **Odd files.** A byte order mark, CR LF and CR, Latin-1, UTF-16, semicolons, blank lines, cells of several lines, repeated and extra columns, short and long rows, a file cut short or given twice, odd names, dates and records, 64-bit figures in the rules, bad `--limit` and `--year`, links, pipes and a full disk. Each was read rightly or refused, except as in case 5.
- **Size.** `compare` took 6 s for 21,000 members over 81 years, 15 s for 4,000 over 686 years, and 62 s for 107,000, far more than any brotherhood has.

### For the owner to decide
Each follows README.md or NOTES.md, or could fairly be wanted. They use example/rules.json, and the worst is first. NOTES.md's open question, about a child who is senior to their guardian, also stands, and the program does as it says.

1. **A member on the roll can be told `not on the roll`.** Ana's record 1 lapsed in 1985, and she has been record 2 since 1987. On 1996-02-10, after the roll day, 2 is merged into 1. Her 1996 ticket says record 1, which the register now has to use. She gets `Ana, record 1: not on the roll`, and her child gets `the guardian has no ticket`. Only a ticket under record 2 would let them walk, and nothing says so. Should a ticket find the person under whichever record was on that roll?
2. **A death or a new guardian after the roll day is passed over in silence.** Ana dies on 1996-02-10, and the next day Blas is named as Pablo's guardian. Blas and Pablo have tickets, but Pablo is left out with `the guardian has no ticket`. If Ana had taken a ticket, she is listed as walking, and with `--limit 1` she takes the only place. The roll day is the rule, but should the secretary be warned?
3. **A correction's side of a merge can be worth years.**
   - Ana has records from 1980 and 1985, neither ever left, and they're joined. A later correction of her admission to 1990 makes her count from 1990, behind Blas (1987), though the 1985 record was never corrected. Her explanation still says "Time under either counts". The same correction above the merge gives 1985.
   - Ana joined in 1980, resigned in 1985, and got a new record in 1995. Correcting that one to 1980 above the merge wipes out her ten years away, under either rule for duplicates, and her explanation doesn't mention them. Below the merge, she counts from 1995.
4. **A slip in `same_as` takes a member off the roll.** Lola, born in 1970, is merged into Manuel, born in 1940, with no warning, and only he is left. Likewise a child born in 1989, merged into a record that says 1979, gets an adult's section at the age of 7, with no guardian. Should a merge of different birth dates be flagged?
5. **Ditto marks in an extra column swallow lines.** In a hand-typed file with a `notes` column, a lone `"` on two lines makes one quoted cell of all between them. The admission or ticket on the second line vanishes, as would any in between, and the command succeeds. That's valid CSV, and a spreadsheet wouldn't write it.
6. **A mistyped year on the register's last line picks the roll.** With 2096 for 1996, `roll` prints the roll of 2096, where nobody is a child, and only its heading shows it. `compare` and `explain` replay every year up to it: with 2925, `explain` took 71 s in place of 4 s for 21,000 members.

## 2027-01-07, second review, at 36cf628
**One small bug,** in the words of an explanation. I found no wrong number, date or section. Five more cases are for the owner.

### Bug: after two merges, a correction is put under the wrong record
Take example/rules.json with `"duplicates": "one_record"`, and this register:

    date,event,record,name,born,guardian,admitted,same_as
    1970-03-01,admitted,1,Ana,1950-01-01,,,
    1975-12-31,lapsed,1,,,,,
    1980-03-01,admitted,2,Ana,1950-01-01,,,
    1981-03-01,corrected,2,,,,1979-03-01,
    1982-03-01,duplicate,2,,,,,1
    1990-12-31,lapsed,1,,,,,
    1995-03-01,admitted,3,Ana,1950-01-01,,,
    1995-06-01,duplicate,3,,,,,1

`explain register.csv rules.json 1` prints:

    Under record 1, your admission was recorded as 1980-03-01, and has been corrected to 1979-03-01.

It should say `Under record 2`. Record 1 was admitted on 1970-03-01 and was never corrected, so the register contradicts what Ana is told, and SPEC.md asks for terms that a member could check.

`compare` does the same, and so does `join`. With example/rules.json as it is, admit records 1, 2 and 3 in 1970, 1980 and 1985, correct 2 to 1979, and merge 2 into 3 and then 3 into 1. The correction is said to be under record 3.

### What I tried
I looked where the first review didn't, on the built program.
- **What explanations say, against the register.** For 600 registers (150 invented, 450 crowded) under random house rules, I checked 109,458 explanations: each admission, departure, return and record that they name, the section's first and last numbers and free places, and the old number, date and line, against an old roll of my own. I also checked every column of `compare`'s row for those years. Only the bug and case 3 turned up.
- **The release, and its Python.** I built it as README.md says, and ran it through a link, from a moved folder with accents in its name, with no environment, with decoy Python modules on `PYTHONPATH`, twelve at once, and with the register overwritten during a run. The answer never changed. With its Python folder missing, or its helper process killed, it says so and prints no answer, though it exits with 2 or 101, and not 1.
- **Look-alikes.** Extra columns such as `Name` and `asks` with a space, members named `NULL`, dates with times, records such as `1.0` and `1,000`, repeated keys in the rules, a register with no entries, and the year 0. Each was read rightly or refused.
- **Size.** `procession` took 1.5 s for 21,228 tickets that each ask for 100 posts. `compare` took 6 s for 20,000 members who were admitted on one day and corrected into reverse order.

### For the owner to decide
Each follows README.md or NOTES.md, or could fairly be wanted. They use example/rules.json, apart from the rule that's named, and the worst is first.

1. **With a roll day after Easter, the procession uses a roll that's still to come.** With a `roll_day` of 31 December, `procession --year 1996` goes by 1996-12-31. Pablo, born on 1982-11-20, is 13 in Holy Week, but walks without his guardian and holds a Lantern. `--year 1995` gives the roll that was in force, but is headed "The procession of 1995". The list never shows its roll day. Should a procession use the last roll before Holy Week?
2. **With `one_record`, leaving and coming back can gain years.** Ana has record 1 from 1980 and record 2 from 1985. Record 1 lapses on 1990-12-31, and they're merged on 1991-02-01. If she stays under record 2, she counts from 1985, behind Blas (1982). If that lapses on the same day too, and she's readmitted on 1991-03-01, she counts from 1980, ahead of him. Both answers follow the rule for duplicates, but together they go against rule 4 in NOTES.md. Which should give way?
3. **With `one_record`, an explanation can seem to contradict itself.** Ana's record 1, from 1970, lapses. Record 2, from 1980, is merged into it, and so is record 3, from 1985. She reads "Only the time under record 2 counts", then "Only the time under record 1 counts", and counts from 1980. The second means record 1 as it stood after the first merge, but she could fairly expect 1970. Invented registers have such members too. Should it name the record whose admission counts?
4. **Coming back for no time at all keeps a date for ever.** Ana (1980) lapses in 1984. Every two years she's readmitted, and lapses again on the same day, until she stays in 1996. She was on no roll for twelve years, but still counts from 1980, ahead of Blas (1982). As one absence, it would have made her start again.
5. **A dead member can be named as a guardian.** A `guardian` line of 1990 that names someone who died in 1985 is accepted, and takes Pablo from his living guardian. He has no section, and is only told `the guardian isn't on the roll`. Should that line be refused, as one that readmits a dead member is?
