// How large a profile's sketches are.

import ./hyperloglog { Precision }
import ./quantiles { Capacity }

pub type CommonCapacity = Size where it >= 1

pub data Options {
  // A distinct-count sketch has 2^precision registers. The default's standard error is 0.8%.
  precision: Precision = 14,

  // How many values fill a level of a quantile sketch. Doubling it about halves the rank error.
  quantile_capacity: Capacity = 2048,

  // How many different values a field with no bitmap can count in full, and the most that it lists.
  common_capacity: CommonCapacity = 1000,
}
