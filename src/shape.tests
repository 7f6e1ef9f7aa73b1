import ./plain
import ./samples

fn fit_first(rows: [List<F64>], count: Size) -> (Shape, List<F64>) {
  table = samples.as_table(rows)
  shape = Shape(table, samples.first_rows(count))
  (shape, shape.squared_distances(table.values))
}

test "the determinant and the distances match the textbook's" {
  rows = samples.correlated(1, 300, each(1, 2, 5), each(0.0, 0.95))
  (shape, distances) = fit_first(rows, 40)
  (center, spread) = (plain.mean(rows[..40]), plain.covariance(rows[..40]))
  expected = rows.map(row => plain.total(plain.distance_terms(row, center, spread)))
  expect not shape.is_flat()
  expect shape.log_volume().is_near(plain.log_determinant(rows[..40]), 1e-11)
  expect plain.are_near(distances, expected, 1e-11)
}

test "a plane is found, and only the rows that are off it are infinitely far" (seed: u16) {
  far_along = 1e9 / 7.0
  var rows = samples.on_a_plane(seed, 30)
  rows[28][3] += 1e-9
  rows[29] = [far_along, 0.0, 0.1, 2.0 * far_along - 0.3 + 5.0]

  (shape, distances) = fit_first(rows, 20)
  expect shape.cholesky.free_columns == [0, 1, 2]
  expect shape.planes()[0].constant.is_near(5.0, 1e-13)
  expect plain.are_near(shape.planes()[0].coefficients, [-2.0, 0.0, 3.0, 1.0], 1e-13)
  expect shape.planes()[0].coefficients[1] == 0.0
  for row, distance in distances { expect distance.is_finite() == (row != 28) }
}

test "a thin core isn't flat" {
  rows = samples.correlated(2, 50, 2, 0.0).map(row => copy row[..1] + [row[0] + 1e-12 * row[1]])
  expect not fit_first(rows, 50).0.is_flat()
}

test "times that differ by milliseconds aren't taken for one value" {
  rows = samples.correlated(3, 50, 2, 0.5).map(row => row.map(value => 1.8e12 + value))
  expect not fit_first(rows, 50).0.is_flat()
}

test "a small difference of large columns is a plane, despite their rounding" {
  var rows = List<List<F64>>()
  for row in samples.correlated(4, 50, 2, 0.0) {
    start = 1.8e9 + 1000.0 * row[0]
    rows.push([start, start + row[1], row[1]])
  }

  (shape, distances) = fit_first(rows, 30)
  expect plain.are_near(shape.planes()[0].coefficients, [1.0, -1.0, 1.0], 1e-7)
  expect distances.all(distance => distance.is_finite())
}

test "a core row that holds all of a flat core's thickness is still on the plane" {
  var rows = List<List<F64>>.filled(2000, [1.0])
  rows[0] = [1.0 + 3e-13]
  (shape, distances) = fit_first(rows, 2000)
  expect shape.is_flat() and distances[0] == 0.0
}

test "of two cores that are flat in different columns, neither is tighter in any units" {
  unit = each(1e-9, 1e9)
  table = samples.as_table([
    [1.0, 0.0],
    [2.0, 0.0],
    [4.0, 0.0],
    [0.0, unit],
    [0.0, 2.0 * unit],
    [0.0, 4.0 * unit],
  ])
  (level, upright) = (Shape(table, [0, 1, 2]), Shape(table, [3, 4, 5]))
  expect not level.is_tighter_than(upright) and not upright.is_tighter_than(level)
}

test "a row whose distance overflows is infinitely far" {
  var rows = samples.correlated(5, 20, 3, 0.9).map(row => row.map(value => value * 1e-3))
  rows.push(List.filled(3, F64.max_value()))
  expect fit_first(rows, 20).1[20] == F64.infinity()
}
