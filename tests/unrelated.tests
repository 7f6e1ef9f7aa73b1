// Tables with a column that's close to one of an equation's terms, but isn't in the equation.
import outliers { Report, find_with_gaps }
import ../src/samples { gap, with_gaps }

fn Report.equations(self, names: [Str]) -> List<Text> {
  @planes.map(plane => plane.equation(names))
}

test "a rounded tax doesn't put a large entry off the ledger's equation" {
  rows = with_gaps([
    [7157.98, 14.44, 2.89, 7172.42],
    [3350.82, 19.02, 3.8, 3369.84],
    [6197.54, 12.45, 2.49, 6209.99],
    [1092.65, 11.85, 2.37, 1104.5],
    [3005.54, 14.09, 2.82, 3019.63],
    [4703.51, 16.7, 3.34, 4720.21],
    [6179.5, 16.36, 3.27, 6195.86],
    [5000.0, 100.0, 20.0, 5100.0],
    [5000.0, 100.0, gap, 5100.0],
    [5000.0, 100.0, gap, 5100.01],
  ])

  report = find_with_gaps(rows, 0.15)
  expect report.equations(["opening", "amount", "tax", "closing"]) == ["closing = opening + amount"]
  expect report.distances[7..].map(each => each.round_to(4)) == [41.4281, 29.5569, F64.infinity()]
  expect report.estimates.map(each => (each.row, each.value.round_to(4))) == [(8, 19.9496)]
  expect find_with_gaps(rows, 0.15, :distance(1000.0)).outliers.map(each => each.row) == [9]
}

test "a wrong start doesn't move the estimate of a due time" {
  times = [
    [37908.4, 37914.5, 37944.6],
    [50382.0, 50385.7, 50415.8],
    [43720.6, 43723.6, 43753.7],
    [46846.1, 46846.2, 46876.3],
    [42940.8, 42949.3, 42979.4],
    [74553.9, 74557.3, 74587.4],
    [24941.2, 24949.4, 24979.5],
    [23323.4, 23323.6, 23353.7],
  ]

  rows = times.map(row => row.map(time => 1.8e9 + time))
    + [[0.0, 1800000505.0, gap], [1e37, 1800000505.0, gap]]
  report = find_with_gaps(with_gaps(rows), 0.15)
  expect report.equations(["start", "end", "due"]) == ["due = end + 30.1"]
  for row in 8..10 {
    expect report.outliers.any(each => each.row == row and each.distance.is_finite())
    expect report.estimates[row - 8].value.is_near(1800000535.1, 0.001)
  }
}
