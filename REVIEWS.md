# Reviews

## 2027-01-09, of e20ae13
One bug, which only affects Turkish and Azerbaijani spelling. I found no fault in the clock, the staffing or the totals.

### What I tried
- About 2,900 random voyages, against a model of my own in real minutes. They had clock changes at and across midnight, the date line, tours, promotions, lost sheets, overlapping operations, work outside the period and split rest. The period, the operations' verdicts, who is named or in a group, the missing sheets, the figures, the shortfalls and the exit code all agreed, in the full report and in every copy.
- Files cut short at every byte, pasted twice and reached through links, 3,000 damaged examples, byte-order marks, other line endings, stray quotes, years 0000 and 9999, odd names, folders and options, and a full disk. Nothing panicked.
- Nine large ships. The slowest were months of 1,500 people with a standing watch that's too short of people. Those took 30 to 45 s with four running at once, and up to 2.4 GB for a report of 750 MB.

### Bug: a Turkish name or role in capitals doesn't match, and the wrong person can be accused
    crew.csv    name,roles,joined,left
                Ali Yılmaz,YAĞCI,,
                Can Demir,Yağcı,,
    sheets.csv  name,date,rest
                Ali Yılmaz,2027-03-01,12:00-24:00
                Can Demir,2027-03-01,00:00-10:00
    log.csv     start,end,event
                2027-03-01 02:00,2027-03-01 04:00,bunkering
    needs.csv   operation,role,count
                bunkering,Yağcı,1
    limits.csv  window,min_rest
                24h,10h

**The right answer** is "covered", "met" for both, and exit 0. `YAĞCI` is `Yağcı` (oiler) in capitals, Ali was working, and NOTES.md says that names and roles match whatever their case. The program gives that answer if Ali's role is written `Yağcı`.

**The program** prints "Must have worked: Can Demir (declared rest)" and FALLS SHORT with 8h, and exits with 1. The only hint is `YAĞCI` under "Roles that no operation needs", which Can's own copy leaves out.

Names fail too, but are refused. `--seafarer "ALİ YILMAZ"` and `--seafarer "ALI YILMAZ"` exit with 2 and "isn't in crew.csv", and so does a sheet for `ALİ YILMAZ`. README.md says that the name matches whatever its case.

### For the owner to decide
I saw each of these. They follow README.md or NOTES.md, but could hurt a user.

**A shortfall can be missed:**
1. **A misspelled optional heading drops its rule.** With `window,min_rest,max periods` and `24h,10h,2`, rests of 4h, 3h and 3h are "met", exit 0. With `max_periods` they FALL SHORT. Only the limit's name in the report shows the difference.
2. **A clock change that's logged twice, a minute apart, adds an hour of rest.** With both `02:00` to `01:00` and `02:01` to `01:01` on one night, a 9h night becomes 10h, and FALLS SHORT becomes "met", exit 0. The timeline lists both. A mooring that's logged twice in this way is refused.
3. **Stray quotes still hide rows of the log.** With a note of `"same` on one row and `8"` on the next, the second mooring vanishes, and FALLS SHORT becomes "met", exit 0. So it does with `" do` and then `"`, or `"""` on both rows.
4. **A sheet's work after `left` is dropped without a word.** Rest of `00:00-06:00; 20:00-24:00`, and then `00:00-06:00` on the next day, FALLS SHORT with 6h. If crew.csv has the person leave at 06:00 on that day, it's "met", exit 0. A sheet can't show whether the rest of that day was work.
5. **The period's ends.** Days with rest of `00:00-10:00` and then `14:00-24:00` each exit with 0 alone, and have 0h in a window together. The report warns of this. A 20h mooring that needs the only master, more than a window after the last sheet, is a contradiction, but leaves the master "met".

**A copy can show something of another person:**

6. **Two people with one name are taken for one** if their tours don't overlap, even if an extra `id` column tells them apart. The copy then has both people's hours.
7. **A name in an event,** such as `medevac of Bo`, is in everyone's copy. NOTES.md already asks about this.
8. **A contradiction's times can be a colleague's.** If Bo and Cy are the only deckhands, and Cy's rest ends at 03:17 during a mooring, Bo's copy has a gap "to 03:17" for "Bo (declared rest) and 1 other". The ticket asks for the same times as in the full report.

## 2027-01-09, second review, of ef3b5b4
No new bug. The code hasn't changed, so the bug above stands, and it's wider than was said.

### What I tried
- The parts of the report that the first review didn't list, on about 1,500 random voyages with three to nine people, five roles, windows from 90m to 36h, and up to four clock changes. I checked 13,000 gaps by brute force: their counts, "at least", unfilled places, operations and "no sheet". I checked 42,000 worst windows, 32,000 lists of rest periods, the timeline's order and marks, and the "and 2 others" of one copy from each voyage. All agreed.
- Ways of writing a length, counts of four billion, look-alike spaces and separators, line numbers after a ditto mark, folders with glob characters or invalid bytes, and a closed output. Nothing panicked.
- Sixteen large inputs, among them ladders of 100 ranks, a ferry with a tour a day, 2,190 clock changes, ten years of crew changes, yearly limits, and a year's log against a month's sheets. The slowest, a year of 1,500 people with the three usual limits, took 67 s. A month of 1,500 people who each hold their own rank and the next, with a standing watch of 700, took 34 s alone, where README.md says "up to twenty". I didn't count that as a bug.

### The bug above also affects Greek
Greek drops its accents in capitals, so `Ναύτης` (deckhand) is written `ΝΑΥΤΗΣ`. With those in place of `Yağcı` and `YAĞCI`, the resting colleague is again named and FALLS SHORT with 8h, where the right answer is "covered" and "met". `--seafarer ΝΙΚΟΣ` is refused for Νίκος. A cure for Turkish alone would leave this.

### For the owner to decide
I saw each of these. They follow README.md or NOTES.md, but could hurt a user. Unless it says otherwise, each has one day of sheets, a limit of 10h in 24h, and a mooring from 02:00 to 04:00. Whoever rests has declared `00:00-10:00`.

**The wrong person can be accused:**

9. **A blank `roles` cell is taken for no roles, with no hint anywhere.** Bo rests and Cy works, and both are deckhands. If Cy's cell is blank, as a spreadsheet saves a merged cell, Bo "must have worked" and FALLS SHORT.
10. **A role that's nearly right does the same.** I saw it with a double, no-break or zero-width space in `fire party`, with a comma or a line break between two roles, and with a ditto mark as a spreadsheet saves it (`""""`). The role is listed under "Roles that no operation needs", where it may look correct. Bo's own copy leaves that out.

**A shortfall can be missed:**

11. **A clock change with a mistyped year isn't a finding.** With two days of sheets, `02:00` to `03:00` on the second night leaves 9h, which FALLS SHORT. Dated 2026 for 2027, it's "met", exit 0. Only its date in the timeline shows it.
12. **A misspelled role in needs.csv clears the person who was needed.** With `mastr`, the only master is "met", and her copy has no contradiction and exits with 0. The full report does show an unfilled place.
13. **A bare date in `joined` puts the joiner to work from midnight.** A relief master comes aboard at 18:00, and declares `20:00-24:00`. With the date alone, she covers the 02:00 mooring. The master who really did it is "met", and the relief FALLS SHORT with 4h.
14. **Two ships in one folder cover for each other,** since a `ship` column is ignored. A master who's working on ship B covers ship A's mooring: "met", exit 0. An empty log.csv, with only its header, is all clear too.
15. **A ditto mark with a no-break space after it hides the next row,** if that has a ditto mark too. FALLS SHORT becomes "met", exit 0, as in case 3.
