# rest-check

rest-check tells a crewing agency whether its seafarers really got the rest that their sheets show. It puts the rest sheets and the ship's log on one timeline of real minutes, so that a clock change neither adds rest nor takes it away. It lists the times when too few qualified people were recorded as working, corrects each person's rest for them, and checks every rolling window against the agency's limits.

## Try it
Build the program, and run it on the week of a small ship in [example/](example):

    stet build
    tmp/main example

It prints this report:

    Period
      2027-03-01 00:00 to 2027-03-08 00:00 (168h)
      A shortfall that crosses either end may be missed. Overlap the periods that you check by 7d.

    Timeline
      2027-03-01 09:00     mooring            1h30m  covered
      2027-03-03 02:00     clock put forward  1h     to 2027-03-03 03:00
      2027-03-04 10:00     fire drill         1h     covered
      2027-03-06 01:30(1)  mooring            2h30m  too few recorded as working
      2027-03-06 02:00     clock put back     1h     to 2027-03-06 01:00

    Contradictions
      2027-03-06 01:30(1) to 2027-03-06 03:00 (2h30m): mooring
        Needed as master: 1. Qualified and recorded as working: 0.
        Must have worked: Ana Cruz (declared rest)
      2027-03-06 01:30(1) to 2027-03-06 03:00 (2h30m): mooring
        Needed as deckhand: 2. Qualified and recorded as working: 1.
        At least 1 of this group must have worked: Dev Rao (declared rest), Eli Tan (declared rest)

    Missing sheets
      None.

    Lowest rest in any window
      Seafarer  Limit       Declared  Corrected      Result
      Ana Cruz  10h in 24h  10h       7h30m          FALLS SHORT
      Ana Cruz  77h in 7d   82h       79h30m         met
      Bo Lind   10h in 24h  11h       11h            met
      Bo Lind   77h in 7d   87h30m    87h30m         met
      Cy Okoro  10h in 24h  13h       13h            met
      Cy Okoro  77h in 7d   98h       98h            met
      Dev Rao   10h in 24h  10h       7h30m to 10h   may fall short
      Dev Rao   77h in 7d   82h       79h30m to 82h  met
      Eli Tan   10h in 24h  11h       9h30m to 11h   may fall short
      Eli Tan   77h in 7d   84h       81h30m to 84h  met

    Shortfalls
      Ana Cruz, against 10h in 24h
        FALLS SHORT in the windows that start from 2027-03-05 01:31 to 2027-03-06 01:59(1)
          Worst, from 2027-03-05 04:00: declared 10h, corrected 7h30m
      Dev Rao, against 10h in 24h
        May fall short in the windows that start from 2027-03-05 01:31 to 2027-03-06 01:59(1)
          Worst, from 2027-03-05 04:00: declared 10h, corrected 7h30m to 10h
      Eli Tan, against 10h in 24h
        May fall short in the windows that start from 2027-03-05 03:31 to 2027-03-05 06:29
          Worst, from 2027-03-05 04:00: declared 12h, corrected 9h30m to 12h
        May fall short in the windows that start from 2027-03-05 18:31 to 2027-03-06 01:59(1)
          Worst, from 2027-03-05 19:00: declared 12h, corrected 9h30m to 12h

The mooring on 6 March needed more people than the sheets show at work. Ana is the only master, so she loses that rest. Either Dev or Eli could have been the second deckhand, so neither is named, and each gets a range. The clock was put back that night, so `01:30(1)` means the first time that it showed 01:30.

## Reading the report
Each person has one result for each limit.

- **FALLS SHORT** means that in some window, even the top of the range is under the limit.
- **May fall short** means that only the bottom of the range is under it.
- **Sheets missing** means that every window is met, although some of the person's time aboard has no sheet. Such time may have been all rest or none, so it widens the range.
- **Met** means that every window has at least the limit's rest, and no sheet is missing.
- **Not aboard** means that the person has no window to check.

The period runs from the whole crew's first sheet to its last. Work that the log shows outside it is listed as a contradiction, and can make a shortfall certain, but never adds a "may fall short".

If someone has a role that no operation needs, the report ends by listing it, in case it's misspelled. **Check that list before you hand out copies.**

Contradictions, missing sheets and shortfalls are the report's findings. The program exits with 0 if there are none, 1 if there are some, 2 if the input can't be used, and 3 if output was lost.

## Checking your own ship
Put these five CSV files in a folder, and run the program on it. All times are ship's time. [The finer points](#finer-points-of-the-input) and [the program's limits](#what-it-cant-do) are further down.

| File | Columns | A row | It means |
|-|-|-|-|
| crew.csv | `name,roles,joined,left` | `Bo Lind,officer; fire party,,` | Bo is qualified for two roles. A row with no role is refused, so give someone whom no operation needs their job, such as `cook`. `joined` and `left` are a date, a date and time, or blank for aboard throughout. Add a row for each tour or promotion. |
| sheets.csv | `name,date,rest` | `Bo Lind,2027-03-01,00:00-08:00; 20:00-24:00` | Bo declares this rest, and work for the remainder of that date. Write `none` for no rest. |
| log.csv | `start,end,event` | `2027-03-01 09:00,2027-03-01 10:30,mooring` | An operation took place. |
| | | `2027-03-06 02:00,2027-03-06 01:00,clock change` | At 02:00 the clock was set to 01:00. List clock changes in the order in which they happened. |
| needs.csv | `operation,role,count` | `mooring,deckhand,2` | A mooring needs two deckhands throughout. |
| limits.csv | `window,min_rest` | `7d,77h` | Any 7 × 24 real hours need 77 hours of rest. Two optional columns check [how rest is split](#how-rest-is-split). |

## A seafarer's own copy
This command prints the report for one person to answer for:

    tmp/main example --seafarer "Dev Rao"

The name matches [as it does in the sheets](#spelling). A name that isn't in crew.csv is refused, and so is the option given twice.

The period and the timeline are the ship's. The contradictions are those that list this seafarer, without the other names, and the missing sheets, lowest rest and shortfalls are theirs alone. The roles that no operation needs are left out. It exits with 1 if the copy has a contradiction, a missing sheet or a shortfall, and otherwise with 0, whatever was found about others.

A group that the seafarer is in says how many others it has, so that its gap doesn't read as theirs:

    At least 1 of this group must have worked: Dev Rao (declared rest) and 1 other

## How rest is split
A limit counts all rest, however it's split, unless it has `max_periods` or `shortest`. Either column may be absent or blank. These are the usual limits:

    window,min_rest,max_periods,shortest
    24h,10h,2,
    24h,6h,1,
    7d,77h,,1h

They ask for ten hours a day in at most two periods, one of at least six hours, and 77 hours a week in rests of an hour or more. The rule that rests may be no more than 14 hours apart needs no row, since 10h in any 24h already rules out more than 14 hours between rests.

`max_periods` is a whole number, 1 or more. `shortest` is a length like `min_rest`, no longer than the window.

A rest period is an unbroken run of real minutes of rest. Midnight, a clock change, a promotion, or entries that touch don't break it. One minute of work does. A window's rest is counted in this order:

1. Drop each rest period that's shorter than `shortest`. It goes by its whole length, including any part outside the window, and exactly that length counts.
2. Cut the others off at the window's ends.
3. If one holds the window's first minute and another its last, those two pieces are one period, with their lengths added. So a steady daily routine gets the same answer wherever a 24h window starts.
4. Add up the longest `max_periods` of them, or all if that's blank.

Each window is counted three times. For Declared, only declared rest is rest. For the bottom of the range, only sure rest is. For the top, everything but sure work is, including time with no sheet, ashore, or beyond the period. So a half-hour gap can put hours in doubt, and a short rest at the end of the last sheet may have gone on. The top can be above the declared rest plus the time with no sheet.

If a limit has `max_periods`, each worst window is shown with all of its rest periods after step 3, longest first. They're those of the top of the range, "at best", if it falls short, and those of the bottom, "at worst", if it only may.

    Ana, against 10h in 24h, in 2 periods
      FALLS SHORT in the window that starts at 2027-03-01 00:00
        Worst, from 2027-03-01 00:00: declared 7h, corrected 7h
        Rest periods at best: 4h, 3h, 3h

## Finer points of the input
### Columns
Other columns are ignored, except in limits.csv. There, a value is refused if it's under any heading but `window`, `min_rest`, `max_periods`, `shortest` and `note`, or under a blank one, so that a misspelled heading can't drop a rule. Empty columns and `note` are ignored.

### Spelling
Roles and events match whatever their case, spaces, invisible characters, and accents on Latin and Greek letters, and i, ı, I and İ are one letter. So `YAĞCI` is `Yağcı`, and `ΝΑΥΤΗΣ` is `Ναύτης`.

People's names and headings match whatever their case, but their accents and the spaces inside them count, because Hùng and Hưng are two people.

### Joining and leaving
A bare date in `joined` or `left` means the whole of that day, so its hours count as work unless they're declared as rest. It's refused if any minute of it is in an operation that needs one of that row's roles. Give the time as well, as in `2027-03-01 18:00`.

### Clock changes
When the clock is put back, it reaches some times twice. Write `01:30(1)` for the first and `01:30(2)` for the second. That includes the times at both ends, so a 25-hour day whose clock went back at midnight ends at `24:00(2)`. A date that's repeated at the date line has one row, for all 48 hours. An unmarked time that could mean either is refused, and so is one that the clock skipped.

Two clock changes are the same one if they move the clock the same way, and their starts, as written, are under an hour apart, and so are their ends. The later row is refused, unless the clock was put further back in between, as when a date is repeated. Twenty minutes in each of three watches is accepted.

### Operations
Two operations of one kind can't share a real minute, since that's usually one that was logged twice. One may start as another ends, and different kinds may overlap. If two really took place at once, give them different names, such as `port tender` and `starboard tender`, each with its rows in needs.csv.

### Quotes
Don't use `"` as a ditto mark. In CSV it opens a quoted cell, which takes in every row as far as the next quote. So in any file, a quoted cell of several lines is refused if only spaces lie between its opening quote and a comma or the end of that line.

## What it can't do
### It can miss a shortfall
- Apart from the gaps that the log shows, the sheets are believed. If someone worked during their declared rest, and the log didn't need them, nothing here finds it.
- A shortfall that crosses either end of the period may be missed. If you check a month at a time, overlap the months by your longest window, as the report says. Check that the period is the one that you meant, since a last day that everyone left out isn't in it.
- A folder holds one ship, and each person needs a name of their own. Two ships' crews would cover for each other, and two people with one name are taken for one if their tours don't overlap.
- A sheet's hours outside a tour are ignored, so a wrong `left` can hide a shortfall.
- A clock change with a mistyped year or month may show only in the timeline. So may one that's logged again with its start or end out by an hour or more, since it's taken for a second change.
- A misspelled role in needs.csv shows as an unfilled place in the full report, and in nobody's copy.
- A quoted cell may have several lines. So two stray quotes that begin and end some text, as in `"same` and `8"`, can hide the rows between them, in any file.

### It can accuse the wrong person
- A role in crew.csv that's misspelled in any way but [those above](#spelling) is another role, so a colleague can be named for work that its holder did. The only sign is under "Roles that no operation needs", which a copy leaves out.
- ø, ł and đ are letters of their own, so `Sjømann` isn't `Sjomann`.

### A copy can show something of others
- Events and roles are printed as they were written, so keep people's names out of them.
- A contradiction keeps its times, which may be when a colleague's rest began or ended.
- Bad input is refused whoever's row it is, and those messages may name anyone.

### It refuses some input that may be right
- If nobody has a sheet for more than 90 days between the first sheet and the last, that's taken for a mistyped date.
- A window of more than ten years is taken for a typing mistake.
- A name in Turkish or Greek capitals may not match: `YILMAZ` isn't `Yılmaz`, and `ΝΙΚΟΣ` isn't `Νίκος`. Spell it as crew.csv does.

### Large ships take time
These are measurements of `stet build`'s program, on one core of a shared server. Unless a row says otherwise, its limits are 10h in 24h and 77h in 7d.

| Ship | Seconds | Memory |
|-|-|-|
| A year of 30 people, with two drills a day | 0.9 | 50 MB |
| A year of 30 people, with [the three usual limits](#how-rest-is-split) | 2.6 | 41 MB |
| A year of 1,500 people, with the three usual limits | 115 | 264 MB |
| Ten years of 30 people, with hardly any sheets | 7 | 164 MB |
| A week of 30 people, with one limit of ten years that has `max_periods` | 4 | 98 MB |
| A month of 1,500 people in 100 roles, with a watch of 100 that never stops | 6 | 22 MB |
| The same month with a watch of 700, which is nearly everyone who's working | 28 | 78 MB |
| That watch of 700, where each person also holds the next rank | 70 | 126 MB |

Days aboard with no sheet take as long as those with one, and memory grows with the length of the period. A limit on how rest is split goes through every minute of its window, even past the sheets.

## What's proved
The proofs cover the calculations. Reading the files and wording the report are [only tested](#whats-only-tested). The proofs say that an answer is right if there is one, and not that every run will finish. They take the input as it's given, so [the limits above](#what-it-cant-do) still apply.

- **The clock.** A change leaves earlier times alone, and the clock runs on from its new time. Each real minute is counted once, in the day that the clock showed. A time is taken as the one real minute that it could mean, and is refused only if there's none or several. A mark such as (2) counts the times that the clock got there, both in the input and in the report.
- **Joining and leaving.** At whichever hour of a bare date someone really came or went, their tour is right about whether they were aboard at each minute when one of its roles was needed. A date on which none of them was needed is taken as the whole day. Finding a date's first and last minutes is only tested.
- **Staffing, at one moment.** There's a gap exactly when the people working can't fill every place, with one role each that they're qualified for.
  - Someone who isn't recorded as working is named exactly when fewer places could be filled without them, even if the whole crew is too few.
  - Everyone who is named or in a group would have let the workers fill more places.
  - Nobody else was needed. The workers and the people whom the gaps list could fill the roles as fully as the whole crew could.
- **Contradictions.** At every minute, they're just the gaps of that minute. The needs of operations that overlap are added together, and a person has the roles of the tour that they're on, or none if they're ashore. A contradiction lists just the operations that were going on and needed its roles.
- **Each minute of a person's time.** It's sure rest if they declared it and no gap lists them. It's sure work if their sheet shows work or a gap names them. Anything else is uncertain. Their missing sheets are just their time aboard, within the period, that has none.
- **Counting.** A window's declared rest, and the bottom and top of its range, are counted by [the four steps above](#how-rest-is-split), and depend only on which real minutes were rest. More rest never lowers a figure, and splitting rest never counts for more than its total. A limit with neither `max_periods` nor `shortest` counts just that total.
- **The range.** However the uncertain minutes were spent, the rest that the limit counts is within the window's range. The bottom is never above the declared figure. For a limit with neither column, the top is never above the declared rest plus the time with no sheet.
- **Which windows are checked.** Every window that lies within a person's time aboard in the period is checked, whichever minute it starts on and whichever sheets are lost. Each minute of a tour that's shorter than the window is in a checked window too. Other windows that cross the period's ends, or the time when a person joins or leaves, may not be. [NOTES.md](NOTES.md) has the exact rule.
- **Shortfalls.** A checked window is in a shortfall exactly if the bottom of its range is under the limit. The shortfall is called certain exactly if the top is under it too. Each of a person's lowest figures is the lowest in any checked window.
- **Work outside the period.** Work that the log proves counts as far as one window's length from the period, and no further. It can add a window that falls short for certain, but never one that only may. If the sure work that counts leaves any window too little rest, checked or not, a certain shortfall that overlaps it is reported.
- **A seafarer's copy.** Their figures, shortfalls and missing sheets are the same as in the full report, and so are the period and the timeline. It has just the contradictions that list them, in order, with the same times and counts. It lists nobody else, and has nobody else's figures, though an event or a role is kept as it was written, even if it has a name in it. The copy is clear exactly if its owner has no contradiction, missing sheet or shortfall.

## What's only tested
These jobs have tests, but no proof:

- Reading the files and their dates, matching names and roles, counting each row of the log once, refusing bad rows and long times with no sheets, and turning a tour, an operation or a sheet's periods into real minutes. Beyond the rule on joining and leaving, it's proved only that a person's tours don't overlap, and that their rest is within their sheets.
- Which roles a gap lists, and its counts, such as "at least 2 of this group". These are compared with trying every roster.
- Which operations the timeline marks as "covered", and which as "too few recorded as working".
- Which window is shown as the worst, the rest periods that are listed for it, who is marked "no sheet", and handing each person's sheet, gaps and limits to the proved calculations.
- The report's words and results, and the exit code.
- Finding a seafarer by name, and the words of their copy. In generated voyages, each person's copy is compared with their lines of the full report, and searched for the others' names.

Generated voyages are written as files, and their findings are compared with a slow model that works in real minutes. The report is then compared with the findings. The voyages have four people and last two or ten days, with clock changes, date-line crossings, crew changes, promotions, breaks ashore, lost sheets, weekly limits, limits on how rest is split, and operations outside the period. Voyages are also compared with and without their work outside the period, and with their roles and events typed in many ways. Badly formed rows, ditto marks, bare dates, blank roles, the headings of limits.csv, repeated clock changes, operations that overlap and mistyped years are tried in many combinations. Other bad rows and the exit codes are tested by examples.

## Finding your way in the code
Start at `Audit.of` in src/audit.stet, which takes these steps in order.

1. limits.stet, logbook.stet, crew.stet and sheets.stet read the files, and clock.stet turns ship's time into real minutes.
2. contradictions.stet walks along the timeline, and asks gaps.stet and roster.stet who must have worked at each moment.
3. review.stet collects each person's shortfalls. It has evidence.stet pick out what the log says of them, windows.stet choose their windows, and counting.stet count their rest.

Then own_copy.stet may cut the audit down to one person, and report.stet words it.

Claims stand beside the code that they're about, and the lemmas that prove them are in src/proofs/. A module's tests are beside it, and those of the whole command are in src/end_to_end/, by topic. The scripts in test/ run the built program on the example and on large ships. These commands check everything:

    stet prove --thorough
    stet test --thorough --scripts
