import ./helpers { daily_history, past_header, sprint }
import ./past_milestones

// Every sprint finishes one item, so each forecast is certain of one day for each item.
fn replays_of(rows: Str) -> List<Replay> {
  sprints = daily_history(List.filled(3, sprint(1, 0)))
  past_milestones.parse("{past_header}{rows}", sprints)
    .map(milestone => backtest.replay(sprints, milestone, 3))
}

test "each forecast is counted under its own verdict" {
  replays = replays_of("""
    Early and not due,2026-01-01,3,2026-01-02
    Early and due,2026-01-01,2,2026-01-02
    On the day,2026-01-01,2,2026-01-03
    Late,2026-01-01,1,2026-01-03
    Due today,2026-01-02,1,
    Due tomorrow,2026-01-02,2,
    Just forecast,2026-01-03,1,
    Too far,2026-01-01,4,2026-01-02
    """)
  expect totals(replays, 100) == Totals { kept: 2, missed: 2, not_due: 3, unpromised: 1 }
  expect known_errors(replays) == [2.0, 1.0, 0.0, 1.0, 1.0, 0.0, 3.0]
}

test "the share kept is rounded down, and leaves out what isn't due" {
  expect Totals { kept: 2, missed: 1, not_due: 5, unpromised: 7 }.share_kept() == 66.66
  expect Totals { kept: 0, missed: 0, not_due: 5, unpromised: 7 }.share_kept() is none
}
