// The types in which a field is asked for a quantile, and gives its counts.

import ./values { Value }

// This is a Decimal because a float would miss some ranks: 0.07 * 100.0 is more than 7.
pub type Fraction = Decimal(9) where 0 <= it <= 1

pub type DistinctCount = exact(Int) | estimate(Int)

DistinctCount is Shown {
  fn text(self) -> Text {
    match self {
      :exact(count) => "{count}"
      :estimate(count) => "~{count}"
    }
  }
}

pub fn DistinctCount.count(self) -> Int {
  match self {
    :exact(count) | :estimate(count) => count
  }
}

pub data CommonValue { value: Value, count: Size }
