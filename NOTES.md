# Notes

## Open questions
None.

## Rules that must always hold
1. The same files and options always give the same forecast.
2. Every chance is exact: it's the share of all possible futures that reach the milestone by then.
3. A sprint's finished and added counts are always drawn together.
4. The promised sprint is the earliest that reaches the confidence level, and none is promised if
   the horizon is too short.
5. A check on a past forecast uses only the history that was available then.
6. No chance is shown as better than it is.
7. A milestone's count includes every item down to the last one that names it, in any of the
   spellings that README.md counts as the same.
8. A date and a chance that are shown together belong to the same sprint.
9. The totals count each past forecast once at each level, under the verdict that its cell shows.
10. No forecast is scored as still waiting after its milestone was reached.
11. Whether a promise counts in *Share kept* never depends on whether or when its milestone was
    reached.
12. No promised date is inside a break or a freeze that its forecast knew of.
13. A calendar row announced after a past forecast's day never changes what that forecast promised,
    except that a break may help to give a sprint's length, which a team knows from the start.
14. With `--recent N`, no forecast draws from more than N sprints.
15. Splitting a calendar's rows among several files, in any order, changes no report.
16. A longer horizon never changes a promise that a shorter one made, or its chance.

Rules 2 and 4 hold with any calendar, and for whichever sprints are drawn from.

## Other rules
- Added items go ahead of every open milestone, and those added in its last sprint hold it up. So a
  milestone is reached at the end of the first sprint by which the finished items cover its own and
  all those added so far. After that it stays reached, whatever is added. If that sprint ends in a
  freeze, it's reached at the next that ends outside every freeze, whatever is added meanwhile.
- The method is scored by the promises kept at each level, and by *Error*. The coach gives the
  number of items that were left at the time, since working it out later would use hindsight.
- A promise is due when its date is on or before the last listed sprint's last day. Each level is
  judged by its own date, and today's date plays no part.
- A due promise is `kept` if the milestone was reached on or before its date, and otherwise
  `missed`. Any other is `not due`, whether or not the milestone has been reached.
- *Share kept* is Kept out of Kept and Missed together, rounded down, or `-` if no promise is due.
- *Share kept* leaves out promises that aren't due, and *Mean error* leaves out forecasts that have
  no known outcome yet.
- A reached milestone's *Error* covers the whole horizon. An open one counts in *Mean error* with
  its error so far, so that the overdue ones aren't hidden.
- A run may use about 1 GB unless `--memory` says otherwise. Work that needs more is refused, and is
  never rounded to fit. Nothing limits its time.
- A forecast starts from the last listed sprint. A stale history gets no warning, and nor does one
  that runs into the future. The coach lists the sprints that have ended, up to the latest, and no
  planned ones.
- A sprint's length counts only the days outside breaks, weekends included, and it ends on the day
  that completes its length. A day in two breaks counts once, and one in both kinds is a break day.
- The past sprints' last days have to be evenly spaced by that count, and outside every break, or
  the file is refused. For one end that moved for a holiday, the coach enters the usual day.
- A sprint that ends in a freeze has the chances of the sprint before, or 0 if it's the first.
- A past forecast's dates, chances, verdicts and *Error* use only the calendar's rows that were
  announced on or before its `as_of`. `forecast` and `chances` use every row. `reached` is taken as
  given, even inside a break or a freeze.
- A calendar row's `kind` is `break` or `freeze`, in any case. Its `to` can't be before its `from`,
  nor its `announced` after it. A blank `announced` means `from`, but the column has to be there.
- The `Calendar:` line counts all of every calendar's rows, even repeated ones. A calendar with no
  rows is refused, like any other file, even if another calendar has some.
- Only `--calendar` and `--confidence` add up when they're repeated. Any other option takes its last
  value.
- A sprint's length is taken to be known from the start, so a forecast can be checked from the first
  sprint's end, though the length comes from the gap after it, less any break there.
- `--recent N` draws from the last N sprints, all equally likely, or from all if there are no more.
  A break doesn't use one up. N is a whole number from 1 to 4,294,967,295.
- By rule 5, a past forecast draws from the last N sprints that had ended by its `as_of`, and its
  *History* counts those. Its `as_of` may be any listed sprint's end, however old.
- With `--recent`, the whole sprints file is still checked, gives a sprint's length, and is what the
  `History:` line describes. The `Drawn from:` line under it has N, or the number of sprints listed
  if that's smaller. That goes for `check` too, even if every forecast there drew from fewer.
- A count is a whole number up to 4,294,967,295. A horizon that runs past the year 9999 is refused.
  `check` counts it from each forecast's day with the breaks known then, and from the last listed
  sprint with none. So a break that no forecast knew of can't get the horizon refused.
- A confidence level is above 0 and at most 100, with up to two decimal places. A chance that equals
  it reaches it. Levels are shown lowest first, and once each.
- A `no promise` row of a forecast shows the chance at the horizon.
- A chance that's above 0 but below 0.01% is shown as `<0.01%`.
- A cell that looks blank is blank.
- In the rule on ditto marks, a line break is a CR, an LF or both, and a cell isn't trimmed first.
- If the last item names no milestone, the end of the backlog is forecast as `(whole backlog)`.
- Items may share a name, but it can't be blank.
- A past milestone needs at least one item left, and is listed only once for each `as_of`. Its
  `reached` may be any day after `as_of`, up to the last listed sprint's end.
- A milestone's rows have to agree on `reached`, or the file is refused. Its name may be used again
  for a new milestone, from the day that it was reached.
- Cells may be separated by commas, semicolons, tabs or bars. Headings may be in any case or order,
  blank rows are skipped, and a file with no rows is refused. So is one that repeats its headings,
  as two joined exports do, since they may overlap.
