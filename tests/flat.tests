// Flat cores, as a caller sees them.
import outliers { Plane, find }
import random
import ../src/plain
import ../src/samples

fn gap(plane: Plane, row: [F64]) -> F64 {
  (
    plain.total(List.filled_by(row.size, j => plane.coefficients[j] * row[j])) - plane.constant
  ).abs()
}

test "a plane that most rows obey is reported, and the rows that break it are flagged" (seed: u16) {
  var rows = samples.on_a_plane(seed, 100)
  for row in 0..10 { rows[row][3] += 0.01 * F64(row + 1) }
  report = find(rows, 0.25, :distance(1e6))
  expect report.planes.map(plane => plane.equation(["a", "b", "c", "d"]))
    == ["d = 2 * a - 3 * c + 5"]
  expect report.outliers.map(outlier => outlier.row) == samples.first_rows(10)
  expect report.log_determinants.last() == -F64.infinity()
}

test "a constant column and a repeated one change no distance" {
  rows = samples.with_clump(1, 60, 2, 8)
  plain_report = find(rows, 0.25)
  padded = find(rows.map(row => row + [0.1, row[0]]), 0.25)
  expect padded.planes.map(plane => plane.equation(["a", "b", "c", "d"])) == ["c = 0.1", "d = a"]
  expect plain.are_near(padded.distances, plain_report.distances, 1e-12)
  expect padded.cutoff == plain_report.cutoff
}

test "a core of identical rows flags every other row" {
  report = find([[1.5, 0.0], [1.5, 0.0], [1.5, 1e-9], [1.5, 0.0], [1.5, 0.0]], 0.2)
  expect report.planes.map(plane => plane.equation(["a", "b"])) == ["a = 1.5", "b = 0"]
  expect report.distances == [0.0, 0.0, F64.infinity(), 0.0, 0.0]
  expect report.outliers.map(outlier => outlier.row) == [2]
}

// Returns the number of dimensions that rows of small integers span, by exact elimination.
fn exact_dimensions(rows: [List<Int>]) -> Int {
  width = rows[0].size
  var left = rows.map(row => List.filled_by(width, j => row[j] - rows[0][j])), dimensions = 0
  for column in 0..width {
    pivot = left[left.find_where(row => row[column] != 0) else continue]
    left =
      left.map(row => List.filled_by(width, j => row[j] * pivot[column] - pivot[j] * row[column]))
    dimensions += 1
  }

  dimensions
}

test "in small tables full of ties, a core has just the planes of exact arithmetic" (seed: u32) {
  var rng = random.new(seed)
  (width, levels) = (1 + rng.below(4), 2 + rng.below(3))
  whole = List.filled_by(8 + rng.below(8), _ => List.filled_by(width, _ => rng.below(levels)))
  rows = whole.map(row => row.map(value => F64(value) / 10.0))
  report = find(rows, 0.4)
  expect report.core.size == rows.size - rows.size * 2 / 5
  expect report.planes.size == width - exact_dimensions(report.core.map(row => whole[row]))
  expect report.core.all(row => report.distances[row].is_finite())
  for row, values in rows {
    is_on_planes = report.planes.all(plane => gap(plane, values) <= plane.tolerance)
    expect report.distances[row].is_finite() == is_on_planes
  }
}
