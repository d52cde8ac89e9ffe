// Estimates how many distinct hashes it has been given, in a fixed amount of memory.

// A sketch has 2^precision registers of one byte. Its standard error is 1.04 / sqrt(registers).
pub type Precision = Int where 4 <= it <= 18

// The top bits of a hash choose a register, and the rest give it a level, which is 1 more than
// their count of leading zeros. A register holds the highest level that it has seen, or 0.
type Level = u8 where it <= 65

pub type HyperLogLog { pub readonly precision: Precision, registers: List<Level> }
  where registers.size == register_count(precision)

pub fn register_count(precision: Precision) -> Size { 1 << precision }

pub fn HyperLogLog.new(precision: Precision) -> HyperLogLog {
  HyperLogLog { precision, registers: List<Level>.filled(register_count(precision), 0) }
}

// The hash has to be keyed. Anyone who can predict it can choose values that skew the estimate.
pub fn HyperLogLog.add(edit self, hash: u64) {
  register = Int(hash >> (64 - @precision))
  zeros = min((hash <<% @precision).leading_zeros(), 64 - @precision)
  @registers[register] = max(@registers[register], u8(zeros + 1))
}

pub fn HyperLogLog.merge(edit self, other: HyperLogLog) {
  require other.precision == @precision

  for register, level in other.registers { @registers[register] = max(@registers[register], level) }
}

// This is the improved estimator from Otmar Ertl's "New cardinality estimation algorithms for
// HyperLogLog sketches" (2017), which suits small and large counts alike with no table of biases.
// It leaves out the correction for full registers, which only matters near 2^64 values.
pub fn HyperLogLog.estimate(self) -> F64 {
  empty = @registers.count(level => level == 0)
  if empty == @registers.size { return 0.0 }

  size = F64(@registers.size)
  var total = size * sigma(F64(empty) / size)
  for level in @registers {
    if level > 0 { total += F64(0.5).powi(level) }
  }

  size * size / (2.0 * F64(2).ln() * total)
}

// Ertl's correction for the share of registers that are empty, which is less than 1. It's the sum
// of share and each share^(2^k) * 2^(k - 1), whose terms vanish long before the 64th.
fn sigma(share: F64) -> F64 {
  var total = share, power = share
  for step in 0..64 {
    power *= power
    total += power.ldexp(step)
  }

  total
}
