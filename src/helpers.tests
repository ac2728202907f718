import big { Nat }
import ./chance { Chance }

pub fn chance_of(favorable: u64, possible: u64) -> Chance {
  Chance { favorable: Nat.from_u64(favorable), possible: Nat.from_u64(possible) }
}
