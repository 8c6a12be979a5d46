# Notes

There are no open questions for the owner.

## Rules that must always hold
1. Active members are numbered from one, with no gaps or repeats.
2. Two members with unbroken membership never swap seniority, unless a recorded date is corrected. A merge counts as such a correction, but with `one_record` it only ever gives someone a date that one of their records already had.
3. A child is always placed in their guardian's section, on the roll and in the procession, and never walks without them.
4. Leaving and coming back never gains me seniority, and never leaves me worse off than joining afresh on the day I came back. Only the `one_record` rule comes before this. If I lapse under both records on one day, and come back after the merge, I count from the more senior, though staying under the other alone would have given me its later date.
5. Whichever of my records is kept, I count from the same date and line, and have the same guardian.
6. If my place differs from the old roll's, I'm told why, and the figures I'm given add up to my new number.
7. Everyone who changed sides of me is counted under exactly one reason, and `compare` and `explain` agree on it. If it's their own causes, none is left out. It's never their own causes when the change in my date would have done it anyway.
8. An explanation puts each admission under the record that the register does.
9. A procession never goes by a roll from after Holy Week.
10. Every ticket holder is listed exactly once, and the order of the tickets changes nothing.
11. If I'm on the roll under any of my records, and no death of mine is entered, I'm never told `not on the roll`.
12. Nobody junior to me has a post that I asked for and could hold, unless I got one that I put higher.
13. No more walk than the limit, and if I'm told that the procession is full, nobody junior to me walks.

## Other rules
### What is refused
- A register that contradicts itself is refused whole, with the line at fault, even if that line is later than the year that was asked for. For instance, a member who is away can't lapse or resign again before they're readmitted.
- The register's dates run from the year 1 to 9999, as Python's do. A name can't hold a line break or a control character.
- A corrected admission date can't be before the member's birth, after their first departure or their death, or after the correction itself.
- Two records can't be merged if one was admitted after the other died, if the duplicate was admitted before the kept record's birth date, or if one is the other's guardian. For someone who has been merged already, that covers both the guardian who was named last and the kept record's own (or the duplicate's, if it had none), until a `guardian` line replaces both.
- The header is checked for ditto marks too, and tabs and no-break spaces count as spaces after one. A ditto mark with no other `"` after it in the file is refused as a quote that isn't closed.
- A post needs all of `name`, `places` and `years`. Posts' names differ, aren't empty, and have no ";" or control character, and no space at either end. Every command refuses house rules with a bad post.
- A ticket is checked even if its holder doesn't walk. It names a post exactly, with its capitals and accents. Nothing before or after a ";", as in `Banner;`, is an unknown post.
- A record or a limit above 9,223,372,036,854,775,807 is a wrong command line. So is `procession --year 0`, with a roll day of 15 March or later.

### Dates and absences
- A year from 29 February, whether of age or of membership, is complete on 1 March in other years.
- Each absence is judged by itself, so two short ones don't add up to a long one. A limit in months ends on the same day of the month, or on the last day of a shorter month, and a return on that day is within it.
- A member who starts again counts from the line of their readmission. Any other keeps the line of their admission, even if their date moves, unless that would put them behind their own return, as it can in joined records.

### Merges
- After a merge, the kept record's name and birth date stand, and a death under either record counts. The person is away only if they were away under both. Later lines have to use the kept record, and children who walked with the duplicate walk with it. An admission that names no guardian doesn't replace one who was named under another record.
- A correction above a merge makes that record open from the corrected date, even if that covers an absence under the other.
- A correction after a merge can move the admission even to after the day that the other record began. With `one_record`, if someone had left another record before the admission that counts, a later correction to a date before that departure belongs to time that doesn't count, and changes nothing.
- Joining records may set back a member who was away, as one record with that history would, since a gap is judged by the departure that began it.
- A lapse under one record and a resignation under the other on the same day are a lapse, even if the rule for resignations is kinder. With `one_record`, that's only if they're still away at the merge. When records are joined, leaving and coming back on the same day is no absence at all, so a lapse that's undone on its day doesn't count.

### Explanations
- A member's explanation gives the corrections to all of their records, including those that they don't count from. With `one_record`, each merge names the record under which the admission that then counts was entered, which may be one from an earlier merge.
- A correction isn't a cause if it was put back to the date first recorded, or if it changed nothing because it's of time that doesn't count. After a merge, only the absences that count can give a member the cause of a return, or wipe out that of a correction.
- `compare` counts each reason on one line, and leaves out a count of zero. The single causes come first, then return and correction, return and merge, correction and merge, all three, and then README.md's reasons 1 and 2.
- `explain` takes a merged record as the one that was kept. For someone who has left or died it says so, and succeeds.
- In `compare`'s table of years, "Children reunited" counts those whom the old roll put in another section than their guardian's.

### The procession
- If a ticket's record was merged by the roll day, and the one kept is on the roll, that's the holder, even if the person has another record there with a lower number.
- Only a death under the ticket's own record, or one merged with it by the roll day, keeps it from standing for another.
- Someone with no record on the roll is `not on the roll` under the ticket's record and its name, even if that was merged after the roll day, so each of their records may have a ticket.
- The limit can part a family: a guardian may be let in without their child, and may then hold a post.
- Every post is listed, in the rules' order, with its holders by number. In a section, families are in walking order, each guardian first and then their children by number. Under each walker are the posts that they put above the one they got, or all if they got none, each with the first reason that fits.
- Counts of people, places and years have commas. A member's number, a record and a section's number have none.
