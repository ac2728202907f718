# odds

`odds` is a command that tells a delivery coach when a team is likely to reach its milestones. You
give it the backlog, and how many items the team finished and added in each past sprint. It prints
the dates that you can promise, and the chance of meeting each. It can also check how its earlier
forecasts would have fared.

It supposes that each future sprint repeats one past sprint, and that all are equally likely. That
sprint's finished items come off the backlog, and its added items go on **ahead of every open
milestone**. It counts every possible future and simulates nothing, so the chances are exact, and a
rerun gives the same answer.

The chances, dates and promises are proved to follow these rules. Reading the files and laying out
the reports are only tested. "What's proved, and what's tested" has the details.

## Your first forecast
Run these two commands in the project's top folder. The first builds the program, and the second
makes a forecast for the sample team in examples/.

    $ stet release -o out/odds
    $ out/odds forecast examples/sprints.csv examples/backlog.csv
    History: 12 sprints of 14 days, to 2027-01-01
    Horizon: 26 sprints, to 2027-12-31

    Milestone        Items  Confidence  Sprints  Date        Chance
    Staff pilot          8         50%        2  2027-01-29  52.77%
    Staff pilot          8         85%        4  2027-02-26  89.06%
    Staff pilot          8         95%        6  2027-03-26  97.53%
    Public launch       18         50%        5  2027-03-12  55.46%
    Public launch       18         85%        8  2027-04-23  91.25%
    Public launch       18         95%        9  2027-05-07  95.17%
    (whole backlog)     24         50%        7  2027-04-09  59.62%
    (whole backlog)     24         85%       10  2027-05-21  90.69%
    (whole backlog)     24         95%       12  2027-06-18  96.93%

The second row says that Staff pilot needs 8 more items. To be at least 85% sure, promise it for
2027-02-26, which is 4 sprints away. The chance of reaching it by then is 89.06%.

Each date ends the earliest sprint that reaches the confidence level. The *horizon* is how far ahead
the command looks, and if no sprint within it reaches the level, the row says `no promise`. If the
last item names no milestone, the end of the backlog is shown as `(whole backlog)`.

To forecast for your own team, copy those two files and put in your own rows, as "The files"
describes. You can also give these options:

- `-c 70 -c 99.5` chooses other confidence levels, here and in `check`.
- `--horizon 52` looks that many sprints ahead, in any command.
- `--recent 6` draws from only the last 6 sprints, in any command. See "Recent sprints only".
- `--calendar FILE` allows for holidays and change freezes. See "Breaks and freezes".
- `--sprint-days 14` gives a sprint's length, which is only needed if the history has one sprint.
- `--memory 4096` lets the work use about that many megabytes, in place of 1,024.

## Chances by sprint
`chances` shows how likely each milestone is to be reached by the end of each sprint:

    $ out/odds chances examples/sprints.csv examples/backlog.csv --horizon 4
    History: 12 sprints of 14 days, to 2027-01-01
    Horizon: 4 sprints, to 2027-02-26

    Sprints  Date        Staff pilot  Public launch  (whole backlog)
          1  2027-01-15        0.00%          0.00%            0.00%
          2  2027-01-29       52.77%          0.00%            0.00%
          3  2027-02-12       77.60%          3.70%            0.00%
          4  2027-02-26       89.06%         31.40%            1.23%

Percentages are rounded down. `--exact` prints fractions, such as 19/36.

## Checking past forecasts
`check` shows what would have been promised for past milestones, and whether it came true:

    $ out/odds check examples/sprints.csv examples/past.csv -c 50 -c 85
    History: 12 sprints of 14 days, to 2027-01-01
    Horizon: 26 sprints from each forecast

    Milestone    As of       History  Items  Reached     Error  50%                 85%
    Sign-in      2026-08-28        3     12  2026-10-23   0.42  2026-10-09 missed   2026-10-23 kept
    Balances     2026-10-09        6     11  2026-12-04   0.53  2026-11-20 missed   2026-12-18 kept
    Statements   2026-11-06        8     13  2026-12-18   1.00  2027-01-01 kept     2027-02-26 not due
    Staff pilot  2026-12-04       10     17  open         0.00  2027-02-12 not due  2027-03-26 not due

    Confidence  Kept  Missed  Not due  No promise  Share kept
           50%     1       2        1           0      33.33%
           85%     2       0        2           0     100.00%

    Mean error: 0.49 sprints, over 4 forecasts

Each forecast is made again from the sprints that had ended by then, which *History* counts. If the
method suits the team, then over many milestones about 85% or more of the 85% promises are kept.

A promise is **due** when its date is on or before the last listed sprint's last day. It's then
`kept` if the milestone was reached by that date, and otherwise `missed`. Until then it's `not due`,
even if the milestone has been reached, as with Statements at 85%. *Share kept* is Kept out of Kept
and Missed together, or `-` if no promise is due.

*Error* is the ranked probability score: the squared gap between each sprint's chance and what
happened, added up over the horizon's sprints whose outcome is known. 0 is perfect, and a forecast
that was certain but two sprints off scores 2. A reached milestone's error covers the whole horizon,
and an open one's can still grow.

## Recent sprints only
When a team shrinks or changes its work, its old sprints no longer say how fast it goes.
`--recent N` has any command draw from only the last N sprints, or from all if there are no more:

    $ out/odds forecast examples/sprints.csv examples/backlog.csv --recent 6 -c 85
    History: 12 sprints of 14 days, to 2027-01-01
    Drawn from: the last 6 sprints
    Horizon: 26 sprints, to 2027-12-31

    Milestone        Items  Confidence  Sprints  Date        Chance
    Staff pilot          8         85%        4  2027-02-26  90.89%
    Public launch       18         85%        7  2027-04-09  85.72%
    (whole backlog)     24         85%        9  2027-05-07  85.49%

**A forecast from very few sprints looks surer than it is,** since it allows for no sprint that's
worse than those few. With `--recent 1`, every chance is 0% or 100%. The sample's Public launch then
looks certain in 3 sprints, where all 12 need 9 to reach 95%.

N counts sprints, so a break doesn't use one up. The whole file is still checked, and still gives a
sprint's length. In `check`, each past forecast draws from the last N sprints that had ended by its
own day, and *History* counts those.

## Breaks and freezes
`--calendar FILE` gives any command the team's holidays and change freezes. This is
examples/calendar.csv:

    kind,from,to,announced
    break,2027-02-06,2027-02-19,2026-11-02
    freeze,2027-03-22,2027-04-11,2027-01-05

The break moves sprint 3 and all later ones by two weeks. Sprints 5 and 6 then end in the freeze, so
their promises move to sprint 7:

    $ out/odds forecast examples/sprints.csv examples/backlog.csv --calendar examples/calendar.csv
    History: 12 sprints of 14 days, to 2027-01-01
    Horizon: 26 sprints, to 2028-01-14
    Calendar: 1 break, 1 freeze

    Milestone        Items  Confidence  Sprints  Date        Chance
    Staff pilot          8         50%        2  2027-01-29  52.77%
    Staff pilot          8         85%        4  2027-03-12  89.06%
    Staff pilot          8         95%        7  2027-04-23  98.81%
    Public launch       18         50%        7  2027-04-23  84.38%
    Public launch       18         85%        8  2027-05-07  91.25%
    Public launch       18         95%        9  2027-05-21  95.17%
    (whole backlog)     24         50%        7  2027-04-23  59.62%
    (whole backlog)     24         85%       10  2027-06-04  90.69%
    (whole backlog)     24         95%       12  2027-07-02  96.93%

Repeat the option to use several calendars, as in `--calendar freezes.csv --calendar breaks.csv`.
They count as if their rows were in one file, and their order doesn't matter. Each needs its own
headings and at least one row, and a bad one is refused by name. The `Calendar:` line counts all
their rows, even repeated ones.

A **break**'s days belong to no sprint, past or future. A sprint's length counts only the other
days, weekends included. So a break has to cover whole weeks to keep sprints ending on their usual
weekday. A holiday that doesn't move the sprint ends isn't a break, so leave it out.

Work goes on in a **freeze**, but no milestone is reached at a sprint that ends inside one. It waits
for the next sprint that ends outside every freeze, and items added meanwhile don't hold it up. In
`chances`, a sprint that ends in a freeze is marked `freeze`, and has the chances of the sprint
before, or 0 if it's the first.

`forecast` and `chances` use every row. In `check`, each past forecast uses only the rows that were
announced by its `as_of`, so a break that was announced later doesn't excuse a missed promise. But
a team knows how long its sprints are, so such a break may still help to give that length.

## The files
The files are CSV in UTF-8, with dates such as 2026-07-31. Each needs the columns below, and any
others are ignored. There's a sample of each in examples/.

| File | Columns | One row for each |
|-|-|-|
| Sprints | `ended,finished,added` | past sprint, oldest first: its last day, and how many items it finished and added |
| Backlog | `item,milestone` | item still to do, in order. A milestone needs every item down to the last one that names it. Leave it blank on the others, if you like |
| Past | `milestone,as_of,items_left,reached` | forecast to check: a sprint's last day, how many items the milestone needed **as counted then**, and the day it was reached |
| Calendar (optional) | `kind,from,to,announced` | `break` or `freeze`, in any order: its first and last days, and the day that the team learned of it, or blank for its first day. They may overlap |

List the past milestones that are still open too, with `reached` blank, or the score will flatter.
When one is reached, fill in that day on all of its rows.

**Write out ditto marks.** In CSV, two bare `"` in a column quote everything between them, which
would lose rows. So in any file and any column, a cell is refused if it holds a line break, and has
the file's separator at one end, and the separator or a line break at the other. The message names
the line where its row starts.

**Don't join two exports.** In any file, a later row is refused if it has all of that file's
required headings among its cells, in whichever columns.

**Names and headings are compared by how they read.** Case, the spacing between words and invisible
characters don't matter, and the characters on each of these lines count as the same:
- `-`, the hyphens and dashes U+2010 to U+2015, and the minus sign U+2212
- `'`, `‘` and `’`
- `"`, `“` and `”`
- `i`, `I`, `ı` and `İ`

A backlog's milestone is printed as its last item spells it.

## Limits to know about
- **List the sprints that have ended, up to the latest, and no planned ones.** Today's date plays no
  part, so neither mistake gets a warning. A stale history can promise a day that has passed, and
  leaves promises `not due`. Planned sprints are drawn like real ones, even if they're all zeros,
  and make promises due too soon.
- **Sprint ends must be evenly spaced, not counting breaks,** and none may be inside a break, or the
  file is refused. If a holiday moved just one end, enter the usual day, in `as_of` too. If a
  milestone was reached at that sprint's end, `reached` takes the usual day as well.
- **A cell names one milestone,** so an item with `Pilot, Launch` counts towards neither.
- **Every row of the backlog that isn't blank is an item,** even a footer or a second paste.
- **A confidence level is a percentage,** so `-c 0.85` means 0.85%, and not 85%.
- **A freeze that was called off, or learned of after it began, can't be recorded as such.** If you
  delete one that was called off, `check` gains hindsight, and if you keep it, later forecasts still
  avoid it. An `announced` after the first day is refused, and entering the first day in its place
  gives hindsight to any forecast in between.
- **Added items go ahead of every open milestone,** and those added in its last sprint hold it up.
  If your team puts new work at the bottom, its early milestones' dates will be too late. The
  sample's Staff pilot takes 4 sprints at 85%, and would take 2.
- **The method is scored by promises kept and by *Error*.** Read both, since a date that's far too
  late is still kept. *Share kept* waits for promises to come due, so on a short history it rests on
  few of them, or none.
- **An open milestone counts in *Mean error* with its error so far,** so that the overdue ones
  aren't hidden. But a recent one can lower the mean: the sample's is 0.49 with Staff pilot, and
  0.65 without. A forecast with no known outcome yet is left out.
- **A short horizon flatters *Error*,** since the sprints beyond it aren't scored. Compare errors
  only at the same horizon.
- **The totals count rows,** so a milestone that's listed often weighs more in *Share kept* and
  *Mean error*.
- **Ditto marks are known only by the cell that they make.** A real note of that shape is refused
  too, so change its first or last character. Marks that make another shape can still lose rows with
  no warning, as when a space follows the first mark in the last column, or two rows hold nothing
  but marks.
- **Any other difference in a name makes a second milestone,** and the first may then be promised
  too early. `Go-live`, `Go live` and `Golive` are three. An accent, a backtick for an apostrophe,
  or a look-alike letter from another alphabet splits a name too. But Turkish words that differ only
  by `ı` and `i`, such as `Sınır` and `Sinir`, are one milestone.
- **A second export is known only by its headings.** If they're missing, or one has another name,
  its rows are read under the first export's headings. A real item is refused if its cells say both
  "Item" and "Milestone", even in ignored columns.
- **A run may use about 1 GB** unless `--memory` says otherwise, and nothing limits its time. See
  "Size and exit codes".

## What's proved, and what's tested
A rule that's proved has been shown by the compiler to hold for every input on which the command
finishes. One that's only tested has been tried on some inputs. The proofs start at a file's cells,
and stop at a report's cells. Between the two, these rules are proved:
- **Items.** A milestone's count runs to the last item that names it. No named milestone is left out
  or listed twice, they come nearest first, and the last needs the whole backlog.
- **Calendar.** Each row is one break or freeze, with that row's days, and there are no others. Combining
  calendars keeps just their breaks and freezes, each as often as it's listed.
- **History.** Each row is one sprint, with that row's date and both of its counts. The sprints end
  outside every break, and are evenly spaced by the days outside breaks.
- **Recent sprints.** With `--recent N`, every forecast in every command draws from just the last N
  sprints of its history, or from all if there are no more. Older sprints' counts can't change a
  chance.
- **Chances.** Each is exact for the sprints drawn from: it's the share of possible futures that
  reach the milestone by then, with a sprint's finished and added counts drawn together. A sprint
  that ends in a freeze has the chance of the sprint before, or 0 if it's the first. More time never
  lowers a chance, and more work never raises one. Percentages are rounded down, by less than 0.01.
- **Dates.** The sprint that's K ahead ends K sprint lengths after the last listed one, counting
  only the days outside breaks. It has no date only if that day is past the year 9999.
- **Promises.** The promised sprint is the earliest that reaches the level, and there's none just
  when no sprint in the horizon does. A higher level never gets an earlier sprint. No promised date
  is inside a break or a freeze that its forecast knew of. A longer horizon never changes a promise
  that a shorter one made, or its chance. `forecast` stops short of the horizon only for a milestone
  that has all of its promises, so a `no promise` row has the chance at the full horizon.
- **Rows.** `forecast` has one row for each milestone and level, whose sprint, date and chance are
  all the promised sprint's. A row of `chances` has its own sprint's date and chances, and is marked
  `freeze` just when that date is inside one.
- **No hindsight.** A past forecast draws only on sprints that had ended by its day. Its promise is
  the earliest sprint that reaches the level, dated from that day. Later sprints' counts can't
  change it, and nor can the day that the milestone was reached, or a calendar row that was
  announced later. But `items_left` and a sprint's length are taken as known then. Without
  `--sprint-days`, the length comes from the gap between the first two sprints, so a break in
  that gap can change a forecast made at the first sprint's end.
- **Verdicts.** A promise is shown with its date, as `not due` if that's after the last listed
  sprint. Otherwise it's `kept` if the milestone was reached by that date, and `missed` if not. If
  one row says that a milestone was reached, no forecast from before that day is scored as waiting
  beyond it. A row as of that day or later counts as a new milestone of the same name.
- **Totals.** Each row of past milestones is one forecast, and none is there twice. At each level,
  each forecast is counted once, under its own verdict, and the level's row shows those counts.
  *Share kept* is rounded down, and whether a promise counts in it never depends on whether or when
  its milestone was reached.

The compiler also checks that making a report reads no clock, random number or environment variable.

These are only tested:
- A file is split into the right rows and cells, each column is found by its heading, and numbers
  and dates are read correctly.
- Spellings that read alike count as one name, and a cell that looks blank is blank. Repeated
  headings and ditto marks are noticed.
- A valid file is accepted. The proofs cover only the files that are.
- A report uses the files and options that you gave, such as the calendars, the horizon and the
  levels. It prints every row that was worked out, with the levels in order.
- Splitting a calendar among files changes no report, and `forecast` counts no further than its last
  promise.
- A bad option, or a horizon that runs past the year 9999, is refused before the work starts.
- *Error* and *Mean error* have the right values. All that's proved is that there's one error to
  average for each forecast with a known outcome.
- The fractions of `--exact`, the levels, and the columns of `check` up to *Error* are written
  correctly.
- The lines above the tables and the layout are right, and the right milestone or level stands over
  each column, and beside each row of totals.
- The exit codes and `--memory` work as the next section says.

The tests compare all three reports, on generated files with and without breaks, freezes and
`--recent`, with a slow model that lists every future and walks the calendar a day at a time. That
the command never crashes isn't proved. Indexes and overflow are checked as it runs, and it's tested
on damaged files.

## Size and exit codes
With 260 sprints of up to 40 items and a backlog of 2,000, a forecast took under 0.1 s, or 2 s with
a horizon of 260. `check` makes a forecast for each row, and 1,000 rows took 10 s, or 33 s with a
horizon of 52. A calendar adds little time. But each forecast in `check` keeps the rows that it
knew, so those 1,000 used 19 MB with 100 calendar rows, and 785 MB with 10,000.

When every row has a promise, `forecast` takes about as long as with a horizon that just holds them
all, however generous `--horizon` is. A few huge counts cost little over a few dozen sprints, but
the work grows quickly with each sprint more. So these runs can still take minutes, or longer:
- `chances` or `check` with a long horizon, since they work out all of it. `check` does so for each
  row.
- `forecast` with a long horizon and even one `no promise` row, which shows the exact chance at the
  horizon. `-c 100` often gives one.
- `forecast` with a promise that's itself far off, even if only because of a long freeze.

With ordinary counts, "long" means thousands of sprints. But with 260 sprints, of which one added
20,000 items and one finished 15,000, working out 26 sprints takes under a second, and 156 take
about two minutes. Many unrelated huge counts can need any amount of time and memory, even within
the default horizon.

The command gives up at `--memory`, or at the limit that the process was given if that's lower, and
its message then follows a trace of where it stopped. Nothing limits the time.

| Exit code | Meaning |
|-|-|
| 0 | A report was printed, even if it has no promise |
| 2 | An option or a file is bad, or there isn't enough memory. Nothing goes to standard output |
| 3 | The report couldn't be written |
| 101 | `--help` couldn't be written, as on a full disk |
| 102 | Memory ran out under a very small process limit, and the usual message wasn't printed |
| 141 | The program that was reading the output went away, as `head` does |

## Working on the code
Start at src/main.stet, which reads the files and runs each command. Each module's own tests are
beside it, and those of the whole command are in src/end_to_end/, with a file for each subject.
NOTES.md has the rules that a change has to keep. To check a change, run `stet prove --thorough` and
then `stet test --thorough --scripts`.
