import net { Host }
import profiles { Profiled }
import ./helpers { field_at, key }

data Upload { file: Path }

test "a path is profiled as the text that it prints" {
  name = "report.csv"
  profile = profiles.of([Upload { file: "inbox/{name}" }], key)
  expect field_at(profile, "file").quantile(0.5) == :text("inbox/report.csv")
}

fn is_its_text<T: Profiled + Shown + Copy>(value: T) -> Bool {
  profiles.of([value], key).table() == profiles.of(["{value}"], key).table()
    and field_at(profiles.of([value], key), "").quantile(1) == :text("{value}")
}

test "each safe string that prints has the profile of its text" (word: Text) {
  expect is_its_text<Path>("inbox/{word}")
  expect is_its_text<Href>("https://example.com/{word}")
  expect is_its_text<Host>("example.com")
  expect is_its_text<LogLine>("got {word}")
}
