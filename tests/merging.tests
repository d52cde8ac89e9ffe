import parallel
import profiles { Fraction, HashKey, Options, Profile }
import ./helpers { field_at, key }

data Event { month: Int where 1 <= it <= 12, user: Int?, page: Text, tags: List<u8> }

type SmallCapacity = Int where 1 <= it <= 12

fn totals(profile: Profile<Event>) -> List<(Int, Int, profiles.DistinctCount?)> {
  profile.fields().map(field => (Int(field.count), Int(field.missing), field.distinct()))
}

test "merging gives the same answers as profiling together" (
  shards: List<List<Event>>,
  common_capacity: SmallCapacity,
) {
  small = Options { precision: 6, quantile_capacity: 4, common_capacity }
  var merged = Profile<Event>.new(key, small)
  for shard in shards { merged.merge(profiles.of(shard, key, small)) }

  together = profiles.of(shards.flat_map(shard => shard), key, small)
  expect merged.count() == together.count()
  expect totals(merged) == totals(together)
  for field in merged.fields() {
    whole = field_at(together, field.path)
    expect field.least() == whole.least() and field.greatest() == whole.greatest()
    if field.distinct() is some(:exact(_)) {
      expect field.commonest() == whole.commonest()
      for tenths in 0..=10 {
        fraction = Fraction.units(tenths * 100_000_000)
        expect field.quantile(fraction) == whole.quantile(fraction)
      }
    }
  }
}

fn event(number: Int) -> Event {
  Event { month: number.floor_mod(7) + 1, user: number % 5000, page: "/{number % 300}", tags: [] }
}

test "shards can be profiled in parallel" {
  shards = List.filled_by(4, shard => List.filled_by(2500, at => event(shard * 2500 + at)))
  var day = Profile<Event>.new(key)
  for profile in parallel.map(shards, shard => profiles.of(shard, key)) { day.merge(profile) }

  expect day.count() == 10_000
  expect field_at(day, "month").distinct() == :exact(7)

  // Each user is in two shards, so the one at rank r is (r - 1) / 2.
  users = field_at(day, "user")
  expect users.distinct() is some(:estimate(estimate)) and 4900 <= estimate <= 5100
  expect 0 < users.rank_error() <= 10
  expect users.quantile(0.99) is some(:integer(user))
    and (2 * user + 1 - 9900).abs() <= users.rank_error() + 1
}

test "a merge with another key or other options is refused, and changes nothing" {
  var profile = profiles.of([event(1)], key)
  before = totals(profile)

  expect profile.merge(profiles.of([event(2)], HashKey.from_bytes([2; 16]))) fails :different_keys
  options = each(
    Options { precision: 13 },
    Options { quantile_capacity: 100 },
    Options { common_capacity: 999 },
  )
  expect profile.merge(profiles.of([event(2)], key, options)) fails :different_options
  expect totals(profile) == before
}

test "when both the key and the options differ, the refusal names the key" {
  var profile = profiles.of([1.0, 2.0, 3.0], key, Options { common_capacity: 2 })
  printed = {
    profile.merge(profiles.of([4.0], HashKey.from_bytes([2; 16])))
    "merged"
  } catch mismatch {
    "{mismatch}"
  }

  expect printed == "can't merge profiles that were made with different keys"
}
