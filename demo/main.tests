import system { FakeStdout }

test "the demo prints a row for each path" {
  var stdout = FakeStdout.new()
  code = with Console = edit stdout { main() }
  expect code == 0

  printed = stdout.out.utf8_lossy()
  expect printed.contains("\ncustomer.birth_month  14289     5711         9  ")
  expect printed.lines().count(line => line.starts_with("payment ") and line.contains("%")) == 3
  expect printed.ends_with("1007 of 20000 orders have no customer.\n")
}
