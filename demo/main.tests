import system { FakeStdout }

test "the growth code saves more from the fire, including the first sensor to burn" {
  var stdout = FakeStdout.new()
  with Console = edit stdout { main() }
  printed = stdout.out.utf8_lossy()
  expect printed.contains(
    "0      8 |     440      440          440 |     384      384          384"
  )
  expect printed.ends_with("The first sensor to burn had measured 61.9 degrees.\n")
}
