import system { FakeLog, FakeStdout }

test "the demo ends with no guesses, and every reading in tolerance and in its category" {
  var stdout = FakeStdout.new()
  code = with Console = edit stdout, Log = FakeLog.new() { main() }
  expect code == 0

  last_line = stdout.out.utf8_lossy().lines().last() else panic("it prints a table")
  [_, size, _, _, guesses, _, worst_error, wrong_categories] =
    last_line.words().list() else panic("a row has eight cells")
  expect guesses == "0" and worst_error == "10" and wrong_categories == "0"

  // It should stay near two bits for each monitor.
  expect size.to_int() is some(bytes) and bytes < 560
}
