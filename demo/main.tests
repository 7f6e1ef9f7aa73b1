import system { FakeLog, FakeStdout }

test "the demo flags just the records that were spoiled" {
  var stdout = FakeStdout.new()
  code = with Console = edit stdout, Log = FakeLog.new() { main() }
  printed = stdout.out.utf8_lossy()
  expect code == 0 and printed.count("  row ") == 4
  for row in [97, 98, 99, 17] { expect printed.contains("row {row}:") }
  expect printed.contains("plane: total = 1.2 * goods + shipping\n")
  expect printed.count("suspect height:") == 3 and printed.count("suspect span:") == 3
  expect printed.count("suspect total:") == 1 and not printed.contains("suspect pulse:")
}
