// A margin is the factor by which all of a combination's loads could grow before something buckles.

import ./ill_conditioned { IllConditioned }

// Under 1, it has buckled already. It's infinite if nothing is in enough compression to buckle.
pub type Margin = F64 where it > 0.0

// A margin this large comes from a compression that may be only rounding error.
pub const unlimited = 1e9

pub fn from_ratio(ratio: F64) -> Margin fails IllConditioned {
  if ratio >= unlimited { return F64.infinity() }
  Margin.of(ratio) else fail IllConditioned {}
}
