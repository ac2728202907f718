# Notes

## Open questions
- **Should a promise count before its date?** One that was kept early counts at once, while an open
  one with the same date is pending and left out. So *Share kept* leans high, most of all on a short
  history. On 1,000 made-up teams with 12 sprints like the sample's, it gave 76% for the 85%
  promises, where 56% of those that were due had been kept. With 26 sprints it was 83% against 80%.
  Counting only those that are due would be fairer, but slower to give a score.
- **Should an open milestone count in *Mean error*?** It does, with its error so far, which can only
  grow. The sample's mean is 0.49 with its open milestone, and 0.65 without. But leaving them out
  would hide the ones that are badly overdue.
- **Where in the backlog do added items go?** The spec doesn't say. Every added item is taken to go
  ahead of every milestone that's still open. That's the cautious reading: if a team puts its new
  work at the bottom, the dates of its early milestones will be too late. The sample's Staff pilot
  takes 4 sprints at 85%, and would take 2.
- **Do the items added in a milestone's last sprint hold it up?** They're taken to. A milestone is
  reached at the end of the first sprint by which the finished items cover its own and all those
  added so far. After that it stays reached, whatever is added.
- **What does scoring the method mean?** It's taken to mean how many promises were kept at each
  confidence level, and how far the chances were from what happened. The coach gives the number of
  items that were left at the time, since working it out from later sprints would use hindsight.
- **How much memory may a run use?** The spec gives no limit, and exact odds can need any amount.
  It's taken to be about 1 GB unless `--memory` says otherwise. Work that needs more is refused, and
  is never rounded to fit. Nothing limits the time.
- **Should a history that's stale, or runs into the future, get a warning?** It gets none, since a
  forecast starts from the last listed sprint and never looks at today's date. So a stale one can
  promise a day that has passed, and planned sprints that are filled in with zeros are drawn like
  real ones.
- **May a sprint's end move for a holiday?** The spec calls a sprint a fixed period, so an end
  that's a day early is refused, and the coach has to enter the usual day.

## Rules that must always hold
1. The same files and options always give the same forecast.
2. Every chance is exact: it's the share of all possible futures that reach the milestone by then.
3. A sprint's finished and added counts are always drawn together.
4. The promised sprint is the earliest that reaches the confidence level, and none is promised if
   the horizon is too short.
5. A check on a past forecast uses only the history that was available then.
6. No chance is shown as better than it is.
7. A milestone's count includes every item down to the last one that names it.
8. A date and a chance that are shown together belong to the same sprint.
9. The totals count each past forecast once at each level.
10. No forecast is scored as still waiting after its milestone was reached.

## Other rules
- The sprints' last days have to be evenly spaced. A gap is refused, so a break has to be listed as
  sprints, which are then drawn like any others.
- A sprint's length is taken to be known from the start, so a forecast can be checked from the first
  sprint's end, though the length comes from the gap after it.
- A count is a whole number up to 4,294,967,295. A horizon that runs past the year 9999 is refused.
- A confidence level is above 0 and at most 100, with up to two decimal places. A chance that equals
  it reaches it. Levels are shown lowest first, and once each.
- A `no promise` row of a forecast shows the chance at the horizon.
- A chance that's above 0 but below 0.01% is shown as `<0.01%`.
- Milestone names that differ only in case, in the spacing between words or by invisible characters
  are one milestone. A cell that looks blank is blank.
- If the last item names no milestone, the end of the backlog is forecast as `(whole backlog)`.
- Items may share a name, but it can't be blank.
- A past milestone needs at least one item left, and is listed only once for each `as_of`. Its
  `reached` may be any day after `as_of`, up to the last listed sprint's end.
- A milestone's rows have to agree on `reached`, or the file is refused. Its name may be used again
  for a new milestone, from the day that it was reached.
 out pending promises, and *Mean error* leaves out forecasts that have no known
  outcome yet.
- Cells may be separated by commas, semicolons, tabs or bars. Headings may be in any case or order,
  blank rows are skipped, and a file with no rows is refused. So is one that repeats its headings,
  as two joined exports do, since they may overlap.
