# Notes

## Rules that must always hold
1. Changing the ship's clock never gives me a minute of rest, and never takes one away.
2. I'm never counted in two roles at once, or in a role that I'm not qualified for.
3. An operation is reported as short exactly when the people recorded as working couldn't have staffed it.
4. I'm only named as having worked if the others couldn't have done without me. If several of us could have covered, the gap is the group's.
5. In every window of my time aboard in the period, whichever sheets are lost, my corrected rest is a range that holds my rest as the limit counts it, however the gaps were covered and my uncertain minutes were spent, and a correction never adds rest.
6. No shortfall in my time aboard in the period is missed, whichever minute its window starts on and whichever sheets are lost, and a doubtful one is never called certain.
7. A record that's unclear is refused or shown as unknown, and never guessed at.
8. A row of the log is counted once, or the input is refused. README.md gives the limits for stray quotes and clock changes.
9. Work outside the period never adds a "may fall short" window, and no certain shortfall is lost.
10. More rest never lowers a window's figure, and no figure is above that window's plain total.
11. My rest periods go by real minutes alone, however the clock changed and however my sheet divides them.
12. My copy gives the same figures, results and shortfalls for me as the full report does.
13. My copy never shows another seafarer's name or hours, with two limits. Events and roles are printed as they were written, even with a name in them. A contradiction keeps its times, even if one is when a colleague's rest began or ended.
14. Nobody covers an operation, or is blamed for one, on a guess at the hour when they joined or left.
15. Capitals, spacing, or accents on Latin and Greek letters in a role or an event never change who is named, or anyone's figures.
16. A value in my limits is applied or refused, unless it's a note. README.md gives the limit for stray quotes.

## Other rules
### Staffing
- People may hand over at any minute of an operation, so nobody is named whom a handover would clear.
- An operation that even the whole crew couldn't staff is taken to have been staffed as fully as it could be. Whoever that needs loses the rest, and the places left over are reported as unfilled.
- Someone who's aboard with no sheet, even outside the period, isn't recorded as working, but could have covered. They can be named or be in a group. Someone who isn't aboard can't.
- Roles share a gap if one person is qualified for both. "At least 2 of this group" doesn't mean that any two would do.

### Windows
- A person's stretches are their time aboard in the period, with or without a sheet. A break ashore that's shorter than the window is part of a stretch, and may have been all rest or none. A longer break ends the stretch.
- Windows start at every minute and stay inside a stretch. A stretch that's shorter than the window gets one window, whose remainder is unknown, so a few days of sheets usually "may fall short" of a weekly limit.
- Work that the log proves up to one window's length outside the period lengthens the stretches, or makes new ones, by the same rules. The further windows that this brings in count only if they FALL SHORT, and otherwise affect neither the lowest figures nor the shortfalls. Work that's further out doesn't even end a rest.
- "With no sheet for" is the window's plain time with no sheet, however the limit counts rest.

### Reading the input
- Files are UTF-8, with commas, and can't be links that lead out of the folder. Blank rows are ignored, and limits.csv may have several `note` columns.
- Limits that agree in all four values are one, however they're written. A blank isn't the same as any value, so `shortest` of `1m` makes a limit of its own.
- In `max_periods` and in needs.csv's counts, `+2` and `02` mean 2. A `max_periods` that doesn't fit in 64 bits is refused.
- In a role or an event, control characters count as invisible, and one with nothing visible is blank. Punctuation counts. A role is printed as needs.csv first spells it, or crew.csv if no operation needs it.
- If the clock is put back over midnight, each minute goes by the row for the date that the clock showed. The two dates then overlap, so tours that meet on that night need times. A bare date runs from its first minute to its last, and is refused even for an operation in the other date's minutes between them.

### Refusals
- These are refused too: a blank rest cell, periods or tours that overlap, a second row for a person's date, a sheet that's wholly outside the person's tours, a name that isn't in the crew list, a repeated row in the needs, an event with no needs, and a sheets or limits file with no rows.
- Refused input gets no report. The mistaken rows of the first file that has any are listed together, though the log's operations aren't checked until its clock changes and its commas and quotes are right.
- Of two operations of one kind that share a minute, the later row is refused, even if the earlier one was refused too.
- The same clock change may come twice only if some change in between, by itself, put the clock further back than the earlier of the two did. Rows that were refused don't count as either.
- The 90 days without a sheet are 90 × 24 real hours, and count even if nobody was aboard. Each longer time is listed with its start and end.
- A ditto mark is refused at its own line, and the next line is read as a new row. A tab after the quote isn't taken for a space.

### A seafarer's copy
- A contradiction's counts stay the whole ship's, and two that differ only in other people stay two. "Must have worked" doesn't say how many others it had, and a line that doesn't list the seafarer is left out.
- The name is spelled as in the person's first row of crew.csv. It isn't looked up until the input has been accepted.
