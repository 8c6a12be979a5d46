# Notes

## Open questions for the owner
1. **Should a merge after the roll day also find a child's guardian?** It finds a ticket's holder, but a child still goes by the record that was their guardian on the roll day. Ana's record 1 lapsed, she's on the roll as record 2, and they're merged after the roll day. If Pablo's guardian is record 1, Ana walks, but he's told `the guardian isn't on the roll`, as the roll itself says.

## Rules that must always hold
1. Active members are numbered from one, with no gaps or repeats.
2. Two members with unbroken membership never swap seniority, unless a recorded date is corrected.
3. A child is always placed in the same section as their guardian, and never walks without one.
4. Leaving and coming back never gains me seniority, and never leaves me worse off than joining afresh on the day I came back.
5. If my place differs from the old roll's, I'm told why, and the figures I'm given add up to my new number.
6. I'm never told that someone changed sides of me because of their date, when the change in my own date would have done it anyway.
7. Everyone who changed sides of me is counted under exactly one reason, and `compare` and `explain` agree on it.
8. Whichever of my records is kept, I count from the same date and line, and have the same guardian.
9. When I'm given someone's own cause, none of their causes is left out.
10. Nobody junior to me has a post that I asked for and could hold, unless I got one that I put higher.
11. Every ticket holder is listed exactly once, and the order of the tickets changes nothing.
12. In the procession, a child walks only in their guardian's section.
13. No more walk than the limit.
14. If I'm told that the procession is full, nobody junior to me walks.
15. A procession never goes by a roll from after Holy Week.
16. If I'm on the roll under any of my records, and no death of mine is entered, I'm never told `not on the roll`.
17. An explanation puts each admission under the record that the register does.

## Other rules
- A merge counts as correcting a recorded date, so it can move a member past others though they were never away. With `"duplicates": "one_record"`, it only ever gives someone a date that one of their records already had.
- With `one_record`, the rule for duplicates comes before rule 4. Someone who lapses under both records on one day, and comes back after the merge, counts from the more senior, though staying under the other alone would have given them its later date.
- A child has no section if their guardian was never named, has left, has died or is still a child, and the roll says why.
- A register that contradicts itself is refused whole, with the line at fault, even if that line is later than the year that was asked for.
- A member who is away can't lapse or resign again before they're readmitted.
- A corrected admission date can't be before the member's birth, after their first departure or their death, or after the correction itself.
- Two records can't be merged if one is the other's guardian, if one was admitted after the other died, or if the duplicate was admitted before the kept record's birth date. Their names and birth dates may differ otherwise. For someone who has been merged already, that covers both the guardian who was named last and the kept record's own (or the duplicate's, if it had none), until a `guardian` line replaces both.
- A correction above a merge makes that record open from the corrected date, even if that covers an absence under the other.
- After a merge, a correction is of the admission that counts. But with `one_record`, if they had left another record before that admission, a date before that departure belongs to time that doesn't count, and changes nothing.
- Each absence is judged by itself, so two short ones don't add up to a long one. A limit in months ends on the same day of the month, or on the last day of a shorter month, and a return on that day is within it.
- Someone born on 29 February has their birthday on 1 March in other years.
- After a merge, the kept record's name and birth date stand. A death under either record counts. Later lines have to use the kept record, and children who walked with the duplicate walk with it.
- Joining records may set back a member who was away, as one record with that history would, since a gap is judged by the departure that began it.
- When records are joined, leaving and coming back on the same day is no absence at all. So a lapse that's undone on its day doesn't outweigh a resignation on that day.
- Anyone who is no longer a child by the house rules may be a guardian.
- The register's dates run from the year 1 to 9999, as Python's do.
- Someone who lapsed or resigned under only one of two active records is active after the merge.
- A member who starts again counts from the line of their readmission. Any other keeps the line of their admission, even if their date moves, unless that would put them behind their own return, as it can in joined records.
- A member's explanation gives the corrections to all of their records, including those that they don't count from.
- A correction that was put back to the date first recorded isn't a cause. After a merge, only the absences that count can give a member the cause of a return, or wipe out that of a correction.
- `explain` takes a merged record as the one that was kept. For someone who has left or died it says so, and succeeds.
- In `compare`'s table of years, "Children reunited" counts those whom the old roll put in another section than their guardian's.
- Leaving out `restart_after_months` means never, as `null` does. The register may have other columns, which are ignored.
- Tabs and no-break spaces count as spaces after a ditto mark, and the header is checked too. A ditto mark with no other `"` after it in the file is refused as a quote that isn't closed.
- A name can't hold a line break or a control character.
- With `one_record` too, a lapse outweighs a resignation on the same day, if the member is still away at the merge. If they had come back, the record that counts keeps its own reason.
- A correction above a `one_record` merge is a cause, even if the other record is the one that counts.
- A post needs all of `name`, `places` and `years`. Every command refuses house rules with a bad post.
- A ticket names a post exactly, with its capitals and accents. Nothing before or after a ";", as in `Banner;`, is an unknown post.
- A ticket is checked even if its holder doesn't walk. Someone with no record on the roll is `not on the roll` under the ticket's record and its name, even if that has since been merged, so each of their records may have a ticket.
- A ticket for a record that was merged by the roll day goes by the one kept. If that's on the roll, it's the holder, even if the person has another record there with a lower number.
- Only a death under the ticket's own record, or one merged with it by the roll day, keeps it from standing for another.
- Someone who counts from 29 February completes a year on 1 March in other years.
- In the procession, counts of people, places and years have commas. A member's number, a record and a section's number have none.
- The limit can part a family: a guardian may be let in without their child, and may then hold a post.
- A limit above 9,223,372,036,854,775,807 is a wrong command line, as such a record is.
