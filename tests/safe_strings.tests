import profiles
import ./helpers { field_at, key }

data Upload { file: Path }

test "a path is profiled as the text that it prints" {
  name = "report.csv"
  profile = profiles.of([Upload { file: "inbox/{name}" }], key)
  expect field_at(profile, "file").quantile(0.5) == :text("inbox/report.csv")
}
