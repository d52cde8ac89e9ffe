// Marks placeholders in a profile of 4 million records, and compares it with the profile of the
// same feed without them.

import parallel
import profiles { Profile }
import ./checks { Wrong, check, key }

const shard_count = 8
const shard_size = 500_000
const count = shard_count * shard_size

// With its placeholder, the country has as many different values as can be counted in full.
data Person { id: Int, country: Text?, age: Int? }

fn person(id: Int, has_placeholders: Bool) -> Person {
  var person = Person { id, country: "country {id % 999}", age: id % 97 }
  if id % 10 == 0 {
    person.country = if has_placeholders { "N/A" } else { none }
  }

  if id % 20 == 1 {
    person.age = if has_placeholders { -999 } else { none }
  }

  person
}

fn profile_feed(has_placeholders: Bool) -> Profile<Person> {
  shards = parallel.filled_by(shard_count, shard => {
    var profile = Profile<Person>.new(key)
    for id in shard * shard_size..(shard + 1) * shard_size {
      profile.add(person(id, has_placeholders))
    }

    profile
  })

  var feed = Profile<Person>.new(key)
  for shard in shards { feed.merge(shard) }
  feed
}

fn main() {
  var marked = profile_feed(has_placeholders: true), clean = profile_feed(has_placeholders: false)
  start = Clock.monotonic()
  check(marked.mark_missing("country", :text("N/A")) == count / 10, "the countries that moved")
  check(marked.mark_missing("age", :integer(-999)) == count / 20, "the ages that moved")
  Console.print("{marked.table()}\nMarking took {Clock.monotonic() - start}.")

  check(marked.mark_missing("id", :integer(-1)) == 0, "an id that's beyond the extremes")
  moved: Size? = marked.mark_missing("id", :integer(0)) catch :not_counted_in_full { none }
  check(moved is none, "an id that's between the extremes")
  check(marked.table() == clean.table(), "the first table")
  check(marked.common_table(1000) == clean.common_table(1000), "the second table")

  // These are too many to count in full, so the sketches have to answer from here on.
  for id in count..count + 2000 {
    late = Person { id, country: "late {id}", age: id }
    marked.add(late)
    clean.add(late)
  }

  for field in marked.fields() {
    expected = clean.get(field.path) else fail Wrong { what: "the paths" }
    check(field.distinct() is some(:estimate(_)), "whether {field.path} is estimated")
    check(field.distinct() == expected.distinct(), "{field.path}'s estimate")
    check(field.least() == expected.least(), "{field.path}'s least")
    check(field.rank_error() <= count * 3 / 1000, "{field.path}'s rank error")
  }

  // Each age has about 39,000 ranks, and the median's rank is near the middle of 48's.
  check(marked.get("age")?.quantile(0.5) == :integer(48), "the median age")
}
