# Notes

## Open questions
- **Where in the backlog do added items go?** The spec doesn't say. Every added item is taken to go
  ahead of every milestone that's still open. That's the cautious reading: if a team puts its new
  work at the bottom, the dates of its early milestones will be too late.
- **Do the items added in a milestone's last sprint hold it up?** They're taken to. A milestone is
  reached at the end of the first sprint by which the finished items cover its own and all those
  added so far. After that it stays reached, whatever is added.
- **What does scoring the method mean?** It's taken to mean how many promises were kept at each
  confidence level, and how far the chances were from what happened. The coach gives the number of
  items that were left at the time, since working it out from later sprints would use hindsight.

## Rules that must always hold
1. The same files and options always give the same forecast.
2. Every chance is exact: it's the share of all possible futures that reach the milestone by then.
3. A sprint's finished and added counts are always drawn together.
4. The promised sprint is the earliest that reaches the confidence level, and none is promised if
   the horizon is too short.
5. A check on a past forecast uses only the history that was available then.
6. No chance is shown as better than it is.
