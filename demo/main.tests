import system { FakeLog, FakeStdout }

test "the demo flags just the records that were spoiled" {
  var stdout = FakeStdout.new()
  code = with Console = edit stdout, Log = FakeLog.new() { main() }
  printed = stdout.out.utf8_lossy()
  expect code == 0 and printed.count("  row ") == 5
  for row in [97, 98, 99, 17, 42] { expect printed.contains("row {row}:") }
  expect printed.contains("plane: total = 1.2 * goods + shipping\n")
  expect printed.count("suspect height:") == 3 and printed.count("suspect span:") == 3
  expect printed.count("suspect total:") == 2 and not printed.contains("suspect pulse:")
  expect printed.contains("row 42: goods 80, no shipping, total 89\n")
  expect printed.count("  gap in row ") == 4
  expect printed.contains("gap in row 40: shipping is about 9.5\n")
}
