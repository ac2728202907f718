# Notes

## Open questions
None.

## Rules that must always hold
1. The same files and options always give the same report, and so does splitting a calendar's rows
   among several files, in any order.
2. Every chance is exact, with any calendar and for whichever sprints are drawn from: it's the share
   of all possible futures that reach the milestone by then. None is shown as better than it is, or
   rounded to fit in memory.
3. A sprint's finished and added counts are always drawn together.
4. With `--recent N`, no forecast draws from more than N sprints.
5. The promised sprint is the earliest whose exact chance reaches the confidence level, and none is
   promised if the horizon is too short. A longer horizon never changes a promise that a shorter one
   made, or its chance.
6. No promised date is inside a break or a freeze that its forecast knew of.
7. A date and a chance that are shown together belong to the same sprint.
8. A milestone's count includes every item down to the last one that names it, in any of the
   spellings that README.md counts as the same.
9. A past forecast uses only what was known on its `as_of`: the sprints that had ended (or the last
   N of those), the items that the coach counted then, and the calendar rows that had been
   announced. Its verdicts and *Error* use those rows too. The one exception is a sprint's length,
   which a team knows from the start. It may come from the gap after the first sprint, less any
   break there, whenever that was announced.
10. No forecast is scored as still waiting after its milestone was reached.
11. The totals count each past forecast once at each level, under the verdict that its cell shows.
    Whether a promise counts in *Share kept* never depends on whether or when its milestone was
    reached.

## Other rules
### Forecasts
- A milestone's work is done at the end of the first sprint by which the finished items cover its
  own and all those added so far. After that it stays done, whatever is added.
- A day in two breaks counts once, and one that's in both a break and a freeze is a break day.
- A chance that's above 0 but below 0.01% is shown as `<0.01%`.

### Options
- Only `--calendar` and `--confidence` add up when they're repeated. Any other option takes its last
  value.
- A confidence level is above 0 and at most 100, with up to two decimal places. A chance that equals
  it reaches it. Levels are shown lowest first, and once each.
- To see if the horizon runs past the year 9999, `check` counts it from each forecast's day with the
  breaks known then, and from the last listed sprint with none. So a break that no forecast knew of
  can't get the horizon refused.
- The N of `--recent` is a whole number from 1 to 4,294,967,295.
- With `--recent`, the `History:` line still describes the whole file. The `Drawn from:` line has N,
  or the number of sprints listed if that's smaller, even if every forecast in `check` drew from
  fewer.

### Files
- Cells may be separated by commas, semicolons, tabs or bars, and columns may be in any order.
- Blank rows are skipped, and a file with no rows is refused.
- In the rule on ditto marks, a line break is a CR, an LF or both, and a cell isn't trimmed first.
- A count is a whole number up to 4,294,967,295.
- Items may share a name, but it can't be blank.
- A calendar row's `kind` may be in any case. Its `to` can't be before its `from`, nor its
  `announced` after its `from`, even for a break.
- A past milestone needs at least one item left, and is listed only once for each `as_of`. That may
  be any listed sprint's end, however old, even with `--recent`.
- `reached` may be any day after `as_of`, up to the last listed sprint's end. It's taken as given,
  even inside a break or a freeze.
- A milestone's rows have to agree on `reached`, or the file is refused.
