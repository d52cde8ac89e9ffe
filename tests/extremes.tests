import big
import profiles { Options, Profile }
import ./helpers { Usd, field_at, field_of, key }

fn amount(position: Int) -> Usd {
  match position {
    777 => 999_999_999.99
    50_001 => -5000.00
    else => Usd.units(100 + position % 20_000)
  }
}

fn shard_of_amounts(shard: Int) -> Profile<Usd> {
  profiles.of(List.filled_by(25_000, at => amount(shard * 25_000 + at)), key)
}

test "one wild amount at each end shows, in whatever order the shards are merged" {
  shards = List.filled_by(4, shard => shard_of_amounts(shard))
  for number in 0..256 {
    order = List.filled_by(4, at => (number >> (2 * at)) & 3)
    if Set.of(order).size < 4 { continue }

    var profile = Profile<Usd>.new(key)
    for shard in order { profile.merge(shards[shard]) }

    field = field_at(profile, "")
    expect field.least() == :decimal(-500_000, 2) and field.quantile(0) == field.least()
    expect field.greatest() == :decimal(99_999_999_999, 2) and field.quantile(1) == field.greatest()
    expect field.distinct() is some(:estimate(_))
  }
}

test "a big number's extremes are in numeric order" (numbers: List<Int>) {
  bigs = numbers.map(number => big.Integer.from_int(number))
  field = field_of(bigs, Options { quantile_capacity: 2 })
  expect field.least() == numbers.min().map(number => profiles.Value.text("{number}"))
  expect field.greatest() == numbers.max().map(number => profiles.Value.text("{number}"))
}

data Sensor { fault: Int? }
data Reading { sensor: Sensor }

test "a nested record, and a field that's always missing, have no extremes" {
  profile = profiles.of([Reading { sensor: Sensor { fault: none } }], key)
  field = field_at(profile, each("sensor", "sensor.fault"))
  expect field.least() is none and field.greatest() is none
}
