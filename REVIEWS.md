# Reviews

## 2027-01-07, at 370e7e5
**No bug found.** Six cases that could hurt a member are listed below, for the owner to decide.

### What I tried
All of it was run on the built program.
- **Random registers.** 1,042 small ones, crowded with same-day entries, corrections, merges of merges and child guardians, each under random house rules. Nothing panicked, and the old roll was never refused. `compare` and `explain` agreed on the reasons, and each explanation's steps led to the printed date. With limits from 1 to everyone, the count was right, each ticket holder was listed once, no child walked alone, and nobody junior to someone told "full" walked. 150 invented registers were all accepted.
- **Odd files.** A byte order mark, CR LF and CR, Latin-1, UTF-16, semicolons, blank lines, cells of several lines, repeated and extra columns, short and long rows, a file cut short or given twice, odd names, dates and records, 64-bit figures in the rules, bad `--limit` and `--year`, links, pipes and a full disk. Each was read rightly or refused, except as in case 5.
- **Size.** `compare` took 6 s for 21,000 members over 81 years, 15 s for 4,000 over 686 years, and 62 s for 107,000, far more than any brotherhood has.

### For the owner to decide
Each follows README.md or NOTES.md, or could fairly be wanted. They use example/rules.json, and the worst is first. NOTES.md's open question, about a child who is senior to their guardian, also stands, and the program does as it says.

1. **A member on the roll can be told `not on the roll`.** Ana's record 1 lapsed in 1985, and she has been record 2 since 1987. On 1996-02-10, after the roll day, 2 is merged into 1. Her 1996 ticket says record 1, which the register now has to use. She gets `Ana, record 1: not on the roll`, and her child gets `the guardian has no ticket`. Only a ticket under record 2 would let them walk, and nothing says so. Should a ticket find the person under whichever record was on that roll?
2. **A death or a new guardian after the roll day is passed over in silence.** Ana dies on 1996-02-10, and the next day Blas is named as Pablo's guardian. Blas and Pablo have tickets, but Pablo is left out with `the guardian has no ticket`. If Ana had taken a ticket, she is listed as walking, and with `--limit 1` she takes the only place. The roll day is the rule, but should the secretary be warned?
3. **A correction's side of a merge can be worth years.**
   - Ana has records from 1980 and 1985, neither ever left, and they're joined. A later correction of her admission to 1990 makes her count from 1990, behind Blas (1987), though the 1985 record was never corrected. Her explanation still says "Time under either counts". The same correction above the merge gives 1985.
   - Ana joined in 1980, resigned in 1985, and got a new record in 1995. Correcting that one to 1980 above the merge wipes out her ten years away, under either rule for duplicates, and her explanation doesn't mention them. Below the merge, she counts from 1995.
4. **A slip in `same_as` takes a member off the roll.** Lola, born in 1970, is merged into Manuel, born in 1940, with no warning, and only he is left. Likewise a child born in 1989, merged into a record that says 1979, gets an adult's section at the age of 7, with no guardian. Should a merge of different birth dates be flagged?
5. **Ditto marks in an extra column swallow lines.** In a hand-typed file with a `notes` column, a lone `"` on two lines makes one quoted cell of all between them. The admission or ticket on the second line vanishes, as would any in between, and the command succeeds. That's valid CSV, and a spreadsheet wouldn't write it.
6. **A mistyped year on the register's last line picks the roll.** With 2096 for 1996, `roll` prints the roll of 2096, where nobody is a child, and only its heading shows it. `compare` and `explain` replay every year up to it: with 2925, `explain` took 71 s in place of 4 s for 21,000 members.
