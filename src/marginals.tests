import random
import ./plain
import ./samples

// Measures the last row against all of the others.
fn squares_of_last(rows: [List<F64>]) -> List<F64> {
  table = samples.as_table(rows)
  shape = Shape(table, samples.first_rows(rows.size - 1))
  Marginals(shape, 1.0).nearest(table.values, rows.size - 1).map(each => each.square)
}

// The same for one column, by a new fit to a table that doesn't have it.
fn refitted_square(rows: [List<F64>], column: Int) -> F64 {
  table = samples.as_table(rows.map(row => plain.without(row, column)))
  Shape(table, samples.first_rows(rows.size - 1)).squared_distances(table.values)[rows.size - 1]
}

test "striking a column out matches a fit that never had it, with any planes" (seed: u32) {
  var rng = random.new(seed)
  rows = samples.with_planes(edit rng)
  for column, square in squares_of_last(rows) {
    expected = refitted_square(rows, column)
    expect square.is_finite() == expected.is_finite()
    expect square == expected or square.is_near(expected, 1e-9 * (1.0 + expected))
  }
}

test "the struck value makes no difference at all" (seed: u32) {
  var rng = random.new(seed)
  unit = F64(10).powi(rng.below(21) - 10)
  var rows = samples.with_planes(edit rng).map(row => row.map(value => value * unit))
  column = rng.below(rows[0].size)
  expected = squares_of_last(rows)[column]
  for value in [0.0, 1e17, -1e30, 1e300, F64.max_value()] {
    rows[19][column] = value
    squares = squares_of_last(rows)
    expect squares[column] == expected and squares.all(square => square >= 0.0)
  }
}

test "a thin core loses no digits when one of its two close columns is struck out" {
  thickness = each(1e-6, 1e-10, 1e-13)
  var rows =
    samples.correlated(1, 30, 2, 0.0).map(row => copy [row[0], row[0] + thickness * row[1]][..])
  rows[29][1] += 1.0
  expected = [refitted_square(rows, 0), refitted_square(rows, 1)]
  expect plain.are_near(squares_of_last(rows), expected, 1e-12)
}

// The times' rounding gives the second clock a small, false term in the plane.
test "a plane doesn't pin down a column that it only has by rounding" {
  rows = samples.correlated(each(0..5), 40, 3, 0.0).map(row => {
    (start, wait) = (1.8e9 + 1e3 * row[0], 10.0 + 3.0 * row[1])
    copy [start, wait, wait + 1e-4 * row[2], start + wait][..]
  })

  expect squares_of_last(rows)[2].is_near(refitted_square(rows, 2), 1e-9)
}
