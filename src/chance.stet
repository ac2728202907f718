// Exact probabilities, and the confidence levels that they're compared with.
import big { Nat }

pub type Percent = Decimal(2)
pub type Confidence = Percent where 0 < it <= 100, "must be above 0 and at most 100"

// The number of a Percent's units in 100%.
const certain_units = 10_000

// `favorable` out of `possible` equally likely futures. The fraction isn't reduced.
pub data Chance { favorable: Nat, possible: Nat }
  where not possible.is_zero(), favorable.compare(possible) <= 0

// Rounds down, so that a chance never looks better than it is.
pub fn Chance.percent(self) -> Percent {
  claim result.units * @possible.value() <= 10_000 * @favorable.value()
  claim 10_000 * @favorable.value() < (result.units + 1) * @possible.value()

  units = quotient(@favorable.mul(Nat.from_u64(certain_units)), @possible)
  Percent.units(Int(units.to_u64() else panic("a chance is at most 100%")))
}

pub spec fn is_at_least(chance: Chance, level: Confidence) -> Bool {
  10_000 * chance.favorable.value() >= level.units * chance.possible.value()
}

pub fn Chance.reaches(self, level: Confidence) -> Bool {
  // Rounding loses nothing here, since a level has no more places than `percent` keeps.
  claim result == is_at_least(self, level)

  @percent() >= level
}

// Only what's impossible is shown as 0.00%, and only what's certain as 100.00%.
pub fn Chance.percent_text(self) -> Text {
  claim if @favorable.value() > 0 and 10_000 * @favorable.value() < @possible.value() {
    result == "<0.01%"
  } else {
    result == "{@percent()}%"
  }

  percent = @percent()
  if percent == 0 and not @favorable.is_zero() { "<0.01%" } else { "{percent}%" }
}

// Returns the fraction in its lowest terms.
pub fn Chance.fraction_text(self) -> Text {
  common = @favorable.gcd(@possible)
  "{quotient(@favorable, common)}/{quotient(@possible, common)}"
}

// This is for scores. A promise must never depend on a float.
pub fn Chance.to_float(self) -> F64 {
  @favorable.to_integer().divide_to_float(@possible.to_integer())
    else panic("a chance is from 0 to 1")
}

// The share of futures that may miss a promise at this level. It's rounded, so it's only for
// guesses.
pub fn accepted_risk(level: Confidence) -> F64 {
  F64(certain_units - level.units) / F64(certain_units)
}

fn quotient(dividend: Nat, divisor: Nat) -> Nat {
  (dividend.div_rem(divisor) else panic("there's always a possible future")).quotient
}
