// Adds up what became of the replayed forecasts.
import ./backtest { Replay, Verdict }
import ./chance { Confidence, Percent }
import ./history { History }
import ./odds { Horizon }
import ./past_milestones { PastMilestone }

// How many of the forecasts ended each way, at one confidence level.
pub data Totals { kept: Size, missed: Size, not_due: Size, unpromised: Size }

pub fn totals(replays: [Replay], level: Confidence) -> Totals {
  // Each forecast is counted once, under its own verdict.
  claim if succeeds {
    result.kept + result.missed + result.not_due + result.unpromised == replays.size
  }

  claim if succeeds {
    result.kept == replays.count(replay => ends_as(replay, level, :kept))
      and result.missed == replays.count(replay => ends_as(replay, level, :missed))
      and result.not_due == replays.count(replay => ends_as(replay, level, :not_due))
      and result.unpromised == replays.count(replay => replay.judge(level) returns none)
  }

  var found = Totals { kept: 0, missed: 0, not_due: 0, unpromised: 0 }
  for replay in replays {
    match replay.judge(level)?.verdict {
      some(:kept) => found.kept += 1
      some(:missed) => found.missed += 1
      some(:not_due) => found.not_due += 1
      none => found.unpromised += 1
    }
  }

  found
}

spec fn ends_as(replay: Replay, level: Confidence, verdict: Verdict) -> Bool {
  replay.judge(level) returns some(made) and made.verdict == verdict
}

spec fn counts_in_share(replay: Replay, level: Confidence) -> Bool {
  ends_as(replay, level, :kept) or ends_as(replay, level, :missed)
}

// What became of a milestone can't get its promise into the share kept, or keep it out.
pub proof fn counting_ignores_outcome(
  history: History,
  past_milestone: PastMilestone,
  other_outcome: PastMilestone,
  horizon: Horizon,
  level: Confidence,
) {
  require history.sprints.any(sprint => sprint.ended == past_milestone.as_of)
  require other_outcome.as_of == past_milestone.as_of,
    other_outcome.milestone == past_milestone.milestone
  claim if backtest.replay(history, past_milestone, horizon) returns one
      and backtest.replay(history, other_outcome, horizon) returns other {
    counts_in_share(one, level) == counts_in_share(other, level)
  }
}

// The share of the due promises that were kept, or none if no promise is due.
pub fn Totals.share_kept(self) -> Percent? {
  claim (result is none) == (@kept + @missed == 0)

  // Rounding never makes the method look better.
  claim if result is some(share) {
    share.units * (@kept + @missed) <= 10_000 * @kept < (share.units + 1) * (@kept + @missed)
  }

  Percent.from_ratio(100 * @kept, @kept + @missed, :down)
}

// The errors that go into the mean: one for each forecast that has a known outcome.
pub fn known_errors(replays: [Replay]) -> List<F64> {
  claim if succeeds {
    result.size == replays.count(replay => backtest.has_known_outcome(replay))
  }

  var errors = List<F64>()
  for replay in replays {
    if replay.error() is some(error) { errors.push(error) }
  }

  errors
}
