// Checks that a placeholder stands out among a million texts that are otherwise all different,
// whether they're profiled together or in shards.

import parallel
import profiles { Profile }
import ./checks { Wrong, check, key }

const count = 1_000_000

data Address { country: Text }

fn profile_range(start: Int, end: Int) -> Profile<Address> {
  var profile = Profile<Address>.new(key)
  for at in start..end {
    profile.add(Address { country: if at % 20 == 0 { "N/A" } else { "country {at}" } })
  }

  profile
}

fn main() {
  for shard_count in [1, 8] {
    size = count / shard_count
    var profile = Profile<Address>.new(key)
    for shard in parallel.filled_by(shard_count, at => profile_range(at * size, (at + 1) * size)) {
      profile.merge(shard)
    }

    printed = profile.common_table()
    Console.print(printed)

    [country] = profile.fields() else fail Wrong { what: "the paths" }
    (listed, error) = (country.commonest(), country.count_error())
    check(1 <= error <= 999, "the count error")
    check(1 <= listed.size <= 1000 and listed[0].value == :text("N/A"), "the list")
    check(50_000 - error <= listed[0].count <= 50_000, "the placeholder's count")

    [_, row] = printed.lines() else fail Wrong { what: "the number of rows" }
    check(row.starts_with(`country  "N/A"  `) and row.ends_with(" {error}"), "the row")
  }
}
