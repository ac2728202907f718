# Notes

## Open questions
- **Where in the backlog do added items go?** The spec doesn't say. Every added item is taken to go
  ahead of every milestone that's still open. That's the cautious reading: if a team puts its new
  work at the bottom, the dates of its early milestones will be too late.
- **Do the items added in a milestone's last sprint hold it up?** They're taken to. A milestone is
  reached at the end of the first sprint by which the finished items cover its own and all those
  added so far. After that it stays reached, whatever is added.
- **What does scoring the method mean?** It's taken to mean how many promises were kept at each
  confidence level, and how far the chances were from what happened. The coach gives the number of
  items that were left at the time, since working it out from later sprints would use hindsight.

## Rules that must always hold
1. The same files and options always give the same forecast.
2. Every chance is exact: it's the share of all possible futures that reach the milestone by then.
3. A sprint's finished and added counts are always drawn together.
4. The promised sprint is the earliest that reaches the confidence level, and none is promised if
   the horizon is too short.
5. A check on a past forecast uses only the history that was available then.
6. No chance is shown as better than it is.

## Other rules
- The sprints' last days have to be evenly spaced. A gap is refused, so a break has to be listed as
  sprints, which are then drawn like any others.
- A forecast starts from the last listed sprint, and never looks at today's date.
- A count is a whole number up to 4,294,967,295. A horizon that runs past the year 9999 is refused.
- Work that needs more memory than `--memory` allows is refused, and is never rounded to fit.
- A confidence level is above 0 and at most 100, with up to two decimal places. A chance that equals
  it reaches it. Levels are shown lowest first, and once each.
- A `no promise` row of a forecast shows the chance at the horizon.
- A chance that's above 0 but below 0.01% is shown as `<0.01%`.
- Milestone names that differ only in case are one milestone. If the last item names none, the end
  of the backlog is forecast as `(whole backlog)`. Items may share a name, but it can't be blank.
- A past milestone needs at least one item left, and is listed only once for each `as_of`. Its
  `reached` may be any day after `as_of`, up to the last listed sprint's end.
- *Share kept* leaves out pending promises, and *Mean error* leaves out forecasts that have no known
  outcome yet.
- Cells may be separated by commas, semicolons, tabs or bars. Headings may be in any case or order,
  blank rows are skipped, and a file with no rows is refused.
