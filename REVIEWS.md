# Reviews

## 2027-01-07, at 13d6b0a
Two bugs, both on unusual input. No fault was found in the chances, dates, verdicts or scores.

### Tried
- All three commands against a separate exact model, on 1,500 random cases that mix `--recent`,
  overlapping breaks and freezes, late announcements, and levels from 0.01 to 100. All agreed, and
  so did README.md's five runs.
- Each option's edges, options given twice, and periods that last to the year 9999.
- Odd names, numbers, dates, quotes and line ends. Files that are joined, doubled, cut short, linked
  or piped, the report as input, and a full disk.
- Size: 1,000,000 items, a 100 MB export, 2,000 milestones, 1,000 past forecasts, long horizons and
  too little memory. Nothing panicked.

### Bugs
**1. Two joined exports are accepted if the second has its columns further along, and the promise
comes too early.** Run `odds forecast examples/sprints.csv joined.csv -c 95` on:

    item,milestone,status,points
    Login,Pilot,open,3
    key,owner,item,milestone
    B-1,Ann,Transfers,Pilot
    B-2,Ann,Cards,Pilot

It should be refused at line 3 with exit code 2, since NOTES.md refuses a file "that repeats its
headings, as two joined exports do". That's what happens with `item,milestone,status` and then
`key,item,milestone`. Pilot's three items would need until 2027-02-12. The program exits with 0:

    Milestone  Items  Confidence  Sprints  Date        Chance
    Pilot          1         95%        2  2027-01-29  95.83%
    owner          2         95%        3  2027-02-12  97.22%
    Ann            4         95%        4  2027-02-26  97.36%

**2. `check` takes minutes for promises that `forecast` makes in seconds.** The input is ten years
of sprints, with one import of 2,000 items and one clear-out of 1,500, and 100 milestones that were
all forecast on one day:

- sprints.csv: for i from 0 to 259, a sprint that ended 14 × i days after 2017-01-06, finished
  (7 × i) mod 41 and added (5 × i) mod 21. But sprint 0 added 2000, and sprint 20 finished 1500.
- past.csv: for k from 1 to 100, an open milestone as of 2026-08-07, with 20 × k items left.

`odds check sprints.csv past.csv --horizon 52` took **154 s** in a release build. It should take
seconds: `forecast` gave the same 300 answers in **1.5 s**, from the sprints up to that day and a
backlog of 2,000 with a milestone every 20 items. README.md warns that time isn't limited, but also
says that "a few huge counts cost little", and that ten times as many rows took 33 s.

### For the owner to decide
Each was seen, and could be meant, but could hurt a user. All but the last two exit with 0.

1. **A second `--calendar` replaces the first, with no warning.** Split the sample calendar, and give
   `--calendar freezes.csv --calendar breaks.csv`. Staff pilot at 95% is promised for 2027-04-09,
   inside the freeze, in place of 2027-04-23. The only sign is `0 freezes` on the `Calendar:` line.
   Likewise `--recent 0 --recent 3` isn't refused. Should a repeat be refused?
2. **Names that look alike can be two milestones, and the first gets too early a date.** `Go-live`
   with a no-break hyphen (U+2011) on item 1, and a plain one on item 8, gets both 2027-01-29 and
   2027-02-26 at 85%. Curly and straight apostrophes split a name too, and so do the Turkish `Canlı`
   and `CANLI`, though NOTES.md says that case doesn't matter.
3. **A name that's reused on the day it was reached is a new milestone.** With
   `A,2026-08-28,12,2026-10-09` and `A,2026-10-09,3,` the second row is scored `missed`, though the
   coach may have meant one milestone.
4. **A backlog that's pasted twice without its headings counts double,** since items may share a
   name. The sample's Staff pilot then needs 32 items, not 8. One that's cut short in its last cell
   is taken as it stands, so `Pil` becomes a milestone and `Pilot` loses that item.
5. **Stale and planned sprints get no warning,** as README.md says. The sample's first six sprints
   promise 2026-12-04, which has passed. Three planned sprints of zeros turn Staff pilot's 50%
   promise from `not due` to `missed`.
6. **A short horizon flatters *Error*.** `A,2026-08-28,12,2027-01-01` scores 5.07 at the default
   horizon, and 0.01 at `--horizon 2`. A recent open milestone lowers the mean too, as README.md says.
7. **Nothing limits time.** `forecast` on the sample took 143 s with `--horizon 9999`, though every
   promise is within 12 sprints. With 1000 it took 0.2 s.
8. **A freeze that the team learned of after it began is refused.** Entering its first day as
   `announced` would give any forecast in between hindsight.
9. **`--help` to a full disk exits with 101,** which README.md doesn't list. A report exits with 3.

### What's called proved
In a scratch copy, all 125 claims were still proved with four slips planted: ignoring `--calendar`,
reading columns by position, reversing the milestones' names over `chances`, and labelling every row
of totals 50%. README.md now names those jobs as only tested. Ignoring `--recent` was caught.
README.md also said that no row has a milestone open on the day that another says it was reached,
which leaves out case 3 above.
