// Profiles 4 million records with the default options, and checks the answers against ones that are
// known in advance.

import parallel
import profiles { Field, Fraction, Profile }
import ./checks { Wrong, check, key }

const count = 4_000_000
const shard_count = 8

data Event { id: Int, user: Text, month: Int where 1 <= it <= 12, score: F64? }

// The ids are the numbers below `count`, shuffled, since the multiplier shares no factor with it.
fn event(number: Int) -> Event {
  id = number * 2_654_435_761 % count
  score: F64? = if id % 10 == 0 { none } else { F64(id) / 8.0 }
  Event { id, user: "user {(id / 4).zero_pad(7)}", month: id % 11 + 1, score }
}

fn profile_shard(shard: Int) -> Profile<Event> {
  var profile = Profile<Event>.new(key)
  size = count / shard_count
  for number in shard * size..(shard + 1) * size { profile.add(event(number)) }
  profile
}

// Allows three standard errors.
fn has_about(field: Field, distinct: Int) -> Bool {
  field.distinct() is some(:estimate(estimate)) and (estimate - distinct).abs() <= distinct / 41
}

// Each batch is counted in full, with values that repeat, and so has no quantile sketch of its own.
fn check_small_batches(repeats: Int) {
  var merged = Profile<Int>.new(key)
  for batch in List.filled_by(count, at => at / repeats).chunks(1000 * repeats) {
    merged.merge(profiles.of(batch, key))
  }

  field = merged.get("") else fail Wrong { what: "the path" }
  some(:integer(median)) = field.quantile(0.5) else fail Wrong { what: "a median" }
  check(field.rank_error() <= count * 3 / 1000, "the rank error with {repeats} repeats")
  check((median * repeats - count / 2).abs() <= field.rank_error() + repeats, "the merged median")
}

fn main() {
  start = Clock.monotonic()
  var day = Profile<Event>.new(key)
  for profile in parallel.filled_by(shard_count, shard => profile_shard(shard)) {
    day.merge(profile)
  }

  Console.print("{day.table()}\nIt took {Clock.monotonic() - start}.")

  [id, user, month, score] = day.fields() else fail Wrong { what: "the paths" }
  check(day.count() == count and score.missing == count / 10, "the counts")
  check(month.distinct() == :exact(11), "the months")
  check(has_about(id, count) and has_about(user, count / 4), "the distinct counts")
  check(id.rank_error() <= count * 3 / 1000, "the stated rank error")
  check(id.least() == :integer(0) and id.greatest() == :integer(count - 1), "the ids' extremes")
  check(user.greatest() == :text("user 0999999"), "the greatest user")
  check(month.quantile(0.5) == :integer(6) and month.rank_error() == 0, "the median month")
  check(month.commonest().sum(common => common.count) == count, "the months' counts")
  for field in [id, user, score] {
    check(field.commonest().size <= 1000, "the size of {field.path}'s list")
    check(1 <= field.count_error() <= field.count / 1001, "{field.path}'s count error")
  }

  for percent in 1..=100 {
    some(:integer(answer)) = id.quantile(Fraction.units(percent * 10_000_000))
      else fail Wrong { what: "a quantile" }
    check((answer + 1 - count / 100 * percent).abs() <= id.rank_error(), "percentile {percent}")
  }

  for repeats in [1, 7, 255] { check_small_batches(repeats) }
}
