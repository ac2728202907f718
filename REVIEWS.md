# Reviews

## 2027-01-07, at 13d6b0a
Two bugs, both on unusual input. No fault was found in the chances, dates, verdicts or scores.

### Tried
- All three commands against a separate exact model, on 1,500 random cases that mix `--recent`,
  overlapping breaks and freezes, late announcements, and levels from 0.01 to 100. All agreed, and
  so did README.md's five runs.
- Each option's edges, options given twice, and periods that last to the year 9999.
- Odd names, numbers, dates, quotes and line ends. Files that are joined, doubled, cut short, linked
  or piped, the report as input, and a full disk.
- Size: 1,000,000 items, a 100 MB export, 2,000 milestones, 1,000 past forecasts, long horizons and
  too little memory. Nothing panicked.

### Bugs
**1. Two joined exports are accepted if the second has its columns further along, and the promise
comes too early.** Run `odds forecast examples/sprints.csv joined.csv -c 95` on:

    item,milestone,status,points
    Login,Pilot,open,3
    key,owner,item,milestone
    B-1,Ann,Transfers,Pilot
    B-2,Ann,Cards,Pilot

It should be refused at line 3 with exit code 2, since NOTES.md refuses a file "that repeats its
headings, as two joined exports do". That's what happens with `item,milestone,status` and then
`key,item,milestone`. Pilot's three items would need until 2027-02-12. The program exits with 0:

    Milestone  Items  Confidence  Sprints  Date        Chance
    Pilot          1         95%        2  2027-01-29  95.83%
    owner          2         95%        3  2027-02-12  97.22%
    Ann            4         95%        4  2027-02-26  97.36%

**2. `check` takes minutes for promises that `forecast` makes in seconds.** The input is ten years
of sprints, with one import of 2,000 items and one clear-out of 1,500, and 100 milestones that were
all forecast on one day:

- sprints.csv: for i from 0 to 259, a sprint that ended 14 × i days after 2017-01-06, finished
  (7 × i) mod 41 and added (5 × i) mod 21. But sprint 0 added 2000, and sprint 20 finished 1500.
- past.csv: for k from 1 to 100, an open milestone as of 2026-08-07, with 20 × k items left.

`odds check sprints.csv past.csv --horizon 52` took **154 s** in a release build. It should take
seconds: `forecast` gave the same 300 answers in **1.5 s**, from the sprints up to that day and a
backlog of 2,000 with a milestone every 20 items. README.md warns that time isn't limited, but also
says that "a few huge counts cost little", and that ten times as many rows took 33 s.

### For the owner to decide
Each was seen, and could be meant, but could hurt a user. All but the last two exit with 0.

1. **A second `--calendar` replaces the first, with no warning.** Split the sample calendar, and give
   `--calendar freezes.csv --calendar breaks.csv`. Staff pilot at 95% is promised for 2027-04-09,
   inside the freeze, in place of 2027-04-23. The only sign is `0 freezes` on the `Calendar:` line.
   Likewise `--recent 0 --recent 3` isn't refused. Should a repeat be refused?
2. **Names that look alike can be two milestones, and the first gets too early a date.** `Go-live`
   with a no-break hyphen (U+2011) on item 1, and a plain one on item 8, gets both 2027-01-29 and
   2027-02-26 at 85%. Curly and straight apostrophes split a name too, and so do the Turkish `Canlı`
   and `CANLI`, though NOTES.md says that case doesn't matter.
3. **A name that's reused on the day it was reached is a new milestone.** With
   `A,2026-08-28,12,2026-10-09` and `A,2026-10-09,3,` the second row is scored `missed`, though the
   coach may have meant one milestone.
4. **A backlog that's pasted twice without its headings counts double,** since items may share a
   name. The sample's Staff pilot then needs 32 items, not 8. One that's cut short in its last cell
   is taken as it stands, so `Pil` becomes a milestone and `Pilot` loses that item.
5. **Stale and planned sprints get no warning,** as README.md says. The sample's first six sprints
   promise 2026-12-04, which has passed. Three planned sprints of zeros turn Staff pilot's 50%
   promise from `not due` to `missed`.
6. **A short horizon flatters *Error*.** `A,2026-08-28,12,2027-01-01` scores 5.07 at the default
   horizon, and 0.01 at `--horizon 2`. A recent open milestone lowers the mean too, as README.md says.
7. **Nothing limits time.** `forecast` on the sample took 143 s with `--horizon 9999`, though every
   promise is within 12 sprints. With 1000 it took 0.2 s.
8. **A freeze that the team learned of after it began is refused.** Entering its first day as
   `announced` would give any forecast in between hindsight.
9. **`--help` to a full disk exits with 101,** which README.md doesn't list. A report exits with 3.

### What's called proved
In a scratch copy, all 125 claims were still proved with four slips planted: ignoring `--calendar`,
reading columns by position, reversing the milestones' names over `chances`, and labelling every row
of totals 50%. README.md now names those jobs as only tested. Ignoring `--recent` was caught.
README.md also said that no row has a milestone open on the day that another says it was reached,
which leaves out case 3 above.

## 2027-01-08, at 2f63896
Two small bugs, and neither gives a wrong chance or date. This looked where the review above didn't.
The code hasn't changed since, so that review's two bugs are still open.

### Tried
- The four sample files rewritten 2,000 ways, mixing separators, quotes, line ends, padding, column
  order, blank rows, and ignored cells that hold CSV of their own. All three reports stayed the same.
- A bad cell in 2,000 more such files. All were refused, and all but one named the right line. That
  one had two ignored columns that were each headed `ended,finished,added`, which no export would.
- 500 sets of three past milestones with shared names, in every order. Each was accepted or refused
  as NOTES.md says, and the order changed no score.
- The 22 given cases, and the sample's figures in README.md's prose. All agreed.
- Control characters, wide, right-to-left and very long names, UTF-16, and ways to write a level.
- Every `--memory` from 1 to 40, process limits, one core, another locale and time zone, a slow
  non-blocking pipe, closed output and a file size limit. No report was cut short without an error.
- Five years of one-day sprints with 520 breaks, sprints of up to 15,000 items, 16,000 columns, and a
  horizon of 200,000 with `--recent 1`.

### Bugs
**1. Two large counts make `forecast` take minutes, though README.md says that "a few huge counts cost
little".** Use the sprints.csv of bug 2 above, but with a tracker's migration: sprint 0 added 20000,
and sprint 20 finished 15000. Then run, in a release build:

    odds forecast sprints.csv examples/backlog.csv --horizon 156

It took **146 s**. It should take seconds: every promise is within 9 sprints, and the default horizon
gave the same nine rows in 0.6 s. Without those two counts, a horizon of 156 took 0.6 s too. Unlike
point 7 above, this has neither thing that README.md warns of: "many unrelated huge counts, or a
horizon of many thousands".

README.md's own case, a backlog of 2,000 with `--horizon 260`, took 3 s with neither count, 76 s with
2000 and 1500, and was stopped after 9 minutes with 20000 and 15000. I haven't shown that this longer
forecast can be made in seconds.

**2. Running out of memory under a small process limit exits with 102, and gives no advice.**

    (echo item,milestone; seq 0 1999 | sed 's/.*/I&,M&/') > each.csv
    (ulimit -v 80000; odds forecast examples/sprints.csv each.csv --horizon 260)

It should exit with 2 and say `there isn't enough memory`, since README.md says that it gives up with
its message "at the limit that the process was given if that's lower". It does so with a limit of
100000. With 80000, where the sample still runs, it prints only `task stopped: Memory` and
`stopped: Memory`, and exits with 102, which README.md doesn't list.

### For the owner to decide
Each was seen, exits with 0, and could be meant, but could hurt a user.

1. **Ditto marks lose items with no warning, even in an ignored column.** Give the sample backlog an
   `owner` column, with a bare `"` on items 2 to 7 and `Ann` on the rest. That's valid CSV, in which
   each pair of rows is one. Staff pilot has 5 items, not 8, and is promised at 85% for 2027-02-12,
   not 2027-02-26. Should a cell that holds what looks like a whole row get a warning?
2. **An item that names two milestones counts towards neither name.** With `Pilot` on item 1 and
   `"Pilot, Launch"` on item 8, as a tracker may export it, Pilot has 1 item and is promised at 85%
   for 2027-01-29, not 2027-02-26. `Pilot, Launch` gets rows of its own.
3. **A freeze that was called off can't be recorded, and deleting it gives `check` hindsight.** With
   `freeze,2026-10-05,2026-10-11,2026-08-01`, the sample's Sign-in at 50% is `2026-10-23 kept`. Without
   it, that's `2026-10-09 missed`. If the row stays, forecasts from after it was called off still
   avoid it.
4. **README.md's advice for a sprint end that a holiday moved leaves out `reached`.** If the sprint of
   2026-10-23 really ended on the 26th, and Sign-in has that as `reached`, its 85% promise turns from
   `kept` to `missed`, and its *Error* from 0.42 to 1.20. Should the coach enter the usual day there too?
5. **A milestone that's listed at every sprint outweighs the others.** The totals count rows, so one
   with six rows has six times the say in *Share kept* and *Mean error*, on a single outcome. README.md
   speaks of a share "over many milestones", and the report doesn't say how many there were.
6. **A Markdown table's rule counts as an item.** Bars are allowed as separators, so the sample backlog
   is accepted in that form, and `|---|---|` becomes an item and a milestone. Staff pilot has 9 items,
   and moves from 2027-01-29 to 2027-02-12 at 50%. A footer such as `Total,2` counts too.
7. **`-c 0.85` means 0.85%.** A coach who meant 85% gets 2027-01-29 for Staff pilot, not 2027-02-26. The
   row does say `0.85%`.
8. **A line break or a tab inside a milestone's name is printed as U+FFFD,** as in `Pilot�phase 2`,
   though it counts as a space when names are compared.
