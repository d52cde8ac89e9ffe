// Checks that a field of a few long texts takes little memory, however often they repeat.

import profiles { Field, Profile }
import unix
import ./checks { Wrong, check, key }

const max_peak = 50_000_000

data Doc { body: Text }

// Prints the first table, and returns the field if the program's memory has stayed small so far.
fn checked_body(profile: Profile<Doc>) -> Field {
  Console.print(profile.table())
  :ok(_, _, peak) = Process.resource_usage() else fail Wrong { what: "reading the peak" }
  check(peak < max_peak, "a peak of {peak / 1_000_000} MB")
  profile.get("body") else fail Wrong { what: "the paths" }
}

fn add_one_text() {
  var profile = Profile<Doc>.new(key)
  for _ in 0..3000 { profile.add(Doc { body: "x".repeat(1_000_000) }) }

  body = checked_body(profile)
  check(body.count == 3000 and body.distinct() == :exact(1), "the one text's counts")
  check(body.quantile(0.5) == :text("x".repeat(1_000_000)), "the median")
}

fn page(number: Int) -> Text { "{number % 5}".repeat(100_000) }

fn add_five_texts() {
  var profile = Profile<Doc>.new(key)
  for number in 0..10_000 { profile.add(Doc { body: page(number) }) }

  body = checked_body(profile)
  check(body.count == 10_000 and body.distinct() == :exact(5), "the five texts' counts")
}

fn merge_and_mark() {
  var profile = Profile<Doc>.new(key)
  for batch in 0..1000 {
    profile.merge(profiles.of(List.filled_by(7, at => Doc { body: page(batch * 7 + at) }), key))
    if batch == 499 {
      check(profile.mark_missing("body", :text(page(0))) == 700, "the mark")
    }
  }

  body = checked_body(profile)
  check(body.count == 6300 and body.distinct() == :exact(5), "the merged counts")
}

fn main() {
  add_one_text()
  add_five_texts()
  merge_and_mark()
}
