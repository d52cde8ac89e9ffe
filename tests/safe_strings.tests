import net { Host }
import profiles
import ./helpers { field_at, is_its_text, key }

data Upload { file: Path }

test "a path is profiled as the text that it prints" {
  name = "report.csv"
  profile = profiles.of([Upload { file: "inbox/{name}" }], key)
  expect field_at(profile, "file").quantile(0.5) == :text("inbox/report.csv")
}

test "each safe string that prints has the profile of its text" (word: Text) {
  expect is_its_text<Path>(["inbox/{word}"])
  expect is_its_text<Href>(["https://example.com/{word}"])
  expect is_its_text<Host>(["example.com"])
  expect is_its_text<LogLine>(["got {word}"])
}
