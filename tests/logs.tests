// Logs whose small columns are tied to large times, and so carry those times' rounding.
import outliers { Report, find }

const names = ["start", "wait", "end", "elapsed"]

fn Report.equations(self) -> List<Text> { @planes.map(plane => plane.equation(names)) }

fn entry(start: F64, wait: F64) -> List<F64> {
  end = start + wait
  [start, wait, end, end - start]
}

fn steady_log() -> List<List<F64>> {
  List.filled_by(40, i => entry(1.8e9 + 100.0 * F64(i), F64(50 + 37 * i % 101) / 10.0))
}

test "a log has both of its planes, with every row on them" {
  report = find(steady_log(), 0.1)
  expect report.equations() == ["end = start + wait", "elapsed = wait"]
  expect report.distances.all(distance => distance.is_finite())
  expect report.outliers.is_empty()
}

test "a row whose elapsed time is a second out is the only one off them" {
  var rows = steady_log()
  rows[7][3] += 1.0
  report = find(rows, 0.1)
  expect report.equations() == ["end = start + wait", "elapsed = wait"]
  expect report.outliers.map(outlier => (outlier.row, outlier.distance)) == [(7, F64.infinity())]
}

test "a tiny, unrelated column isn't taken for the times' rounding" {
  var rows = steady_log()
  for i, edit row in rows { row[3] = F64(i * i % 13) * 1e-8 }
  report = find(rows, 0.1)
  expect report.equations() == ["end = start + wait"]
  expect report.outliers.is_empty()
}
