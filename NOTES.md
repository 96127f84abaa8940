# Notes

## Rules that must always hold
1. Changing the ship's clock never gives me a minute of rest, and never takes one away.
2. I'm never counted in two roles at once, or in a role that I'm not qualified for.
3. An operation is reported as short exactly when the people recorded as working couldn't have staffed it.
4. I'm only named as having worked if the others couldn't have done without me. If several of us could have covered, the gap is the group's.
5. In every window of my time aboard in the period, whichever sheets are lost, my corrected rest is a range that holds my rest as the limit counts it, however the gaps were covered and my uncertain minutes were spent, and a correction never adds rest.
6. No shortfall in my time aboard in the period is missed, whichever minute its window starts on and whichever sheets are lost, and a doubtful one is never called certain.
7. A record that's unclear is refused or shown as unknown, and never guessed at.
8. A row of the log is counted once, or the input is refused. README.md gives the limits for stray quotes and clock changes.
9. Work outside the period never adds a "may fall short" window, and no certain shortfall is lost.
10. More rest never lowers a window's figure, and no figure is above that window's plain total.
11. My rest periods go by real minutes alone, however the clock changed and however my sheet divides them.
12. My copy gives the same figures, results and shortfalls for me as the full report does.
13. My copy never shows another seafarer's name or hours, with two limits. Events and roles are printed as they were written, even with a name in them. A contradiction keeps its times, even if one is when a colleague's rest began or ended.
14. Nobody covers an operation, or is blamed for one, on a guess at the hour when they joined or left.
15. Capitals, spacing, or accents on Latin and Greek letters in a role or an event never change who is named, or anyone's figures.
16. A value in my limits is applied or refused, unless it's a note. README.md gives the limit for stray quotes.

## Other rules
- The period under review runs from the first sheet to the last, over the whole crew. Time aboard in it with no sheet is listed as missing, and is a finding.
- Every report begins with the period, and a warning to overlap periods by the longest window. That isn't a finding.
- People may hand over at any minute of an operation, so nobody is named whom a handover would clear.
- An operation that even the whole crew couldn't staff is taken to have been staffed as fully as it could be. Whoever that needs loses the rest, and the places left over are reported as unfilled.
- Someone who's aboard with no sheet isn't recorded as working, but could have covered. They can be named or be in a group. Someone who isn't aboard can't.
- Declared rest is only put in doubt if that person's work would have let more places be filled. The range doesn't allow for work that the log didn't need.
- An operation outside the period is still checked, against people who have no sheet for it, and a contradiction there is a finding.
- Two operations of one kind that share a real minute are refused at the later row, even if the earlier one was refused too.
- Operations of different kinds that overlap are staffed together, and a gap lists each one that needed its roles.
- Roles share a gap if one person is qualified for both. "At least 2 of this group" doesn't mean that any two would do.
- A person's stretches are all of their time aboard in the period, with or without a sheet. Windows start at every minute and stay inside a stretch. These are always reviewed.
- A break ashore that's shorter than the window is part of the stretch. It may have been all rest or none. A longer break ends the stretch.
- A stretch that's shorter than the window gets one window, whose remainder is unknown. So a few days of sheets usually "may fall short" of a weekly limit.
- Work that the log proves outside the period, up to one window's length from it, is work in every window that counts. It also lengthens the stretches, or makes new ones, by the same rules. The further windows that this brings in count only if they FALL SHORT. Otherwise they affect neither the lowest totals nor the shortfalls.
- Work that's further from the period than that doesn't end a rest either, so it can't make one too short to count.
- A limit's `max_periods` and `shortest` change how a window's rest is counted, as README.md gives it. The declared, bottom and top figures then take the place of the totals in every other rule. "With no sheet for" is still the window's plain time with no sheet.
- Limits that agree in all four values are one, however the lengths are written. A blank isn't the same as any value, so `shortest` of `1m` makes a limit of its own.
- `max_periods` is read as a count in needs.csv is, so `+2` and `02` mean 2. A number that doesn't fit in 64 bits is refused.
- Exactly the limit is enough. A limit is only called met for a person who has no sheet missing. Otherwise, if every window is met anyway, the result is "sheets missing".
- The part of a sheet's day that's outside a tour is ignored, and a row that's wholly outside is refused.
- If the clock is put back over midnight, each minute goes by the row for the date that the clock showed. The two dates then overlap, so tours that meet on that night need times and not bare dates. A bare date is also refused for an operation in the other date's minutes that lie between its own first and last.
- In a role or an event, control characters count as invisible, and one with nothing visible is blank. Punctuation counts. A role is printed as needs.csv first spells it, or crew.csv if no operation needs it.
- Blank rows are ignored, and limits.csv may have several `note` columns. Files are UTF-8, with commas, and can't be links that lead out of the folder.
- These are refused: a blank rest cell, periods or tours that overlap, a second row for a person's date, a repeated clock change, a repeated row in the needs, an event with no needs, a name that isn't in the crew list, and a sheets or limits file with no rows.
- The same clock change may come twice only if one change in between put the clock further back than the earlier of the two did. Rows that were refused don't count as either.
- These are refused as typos: a window of more than ten years, and sheets where nobody has one for more than 90 × 24 real hours running inside the period, even if nobody was aboard. Each such time is listed with its start and end.
- Refused input gets no report. The mistaken rows of the first file that has any are listed together, though the log's operations aren't checked until its clock changes and its commas and quotes are right.
- A ditto mark is refused at its own line, and the next line is read as a new row. A tab after the quote isn't taken for a space.
- A crew role that no operation needs is listed at the end, in case it's misspelled. That isn't a finding.
- A seafarer's copy has the contradictions that name them or have them in a group. Their counts stay the whole ship's, and two that differ only in other people stay two.
- In a copy, the line of a group that the seafarer is in ends with how many others it has, as in "and 2 others". "Must have worked" doesn't, and a line that doesn't list the seafarer is left out.
- A copy spells the name as the person's first row in crew.csv does. Bad input is refused before the name is looked up, and its messages are for the office, so they may name anyone.
