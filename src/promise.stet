// Chooses the sprint to promise at a confidence level.
import ./chance { Chance, Confidence, is_at_least }

// `chances[i]` is the chance of being done within i + 1 sprints. Returns how many sprints to
// promise, or none if the horizon is too short.
pub fn promised_sprint(chances: [Chance], level: Confidence) -> Int? {
  claim (result is none) == every chance in chances { not is_at_least(chance, level) }
  claim if result is some(ahead) {
    1 <= ahead <= chances.size
      and is_at_least(chances[ahead - 1], level)
      and every earlier in 0..ahead - 1 { not is_at_least(chances[earlier], level) }
  }

  for i, chance in chances {
    if chance.reaches(level) { return i + 1 }
  }

  none
}

// Nobody can get an earlier date by asking to be surer.
pub proof fn surer_is_never_sooner(chances: [Chance], lower: Confidence, higher: Confidence) {
  require lower <= higher
  claim if promised_sprint(chances, higher) is some(sure) {
    promised_sprint(chances, lower) is some(hopeful) and hopeful <= sure
  }
}
