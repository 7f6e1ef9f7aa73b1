import random
import ./plain
import ./samples

data Measured { square: F64, dimensions: Int, filled: List<F64> }

// Measures the last row against all of the others, without some of its columns.
fn measure_last(rows: [List<F64>], missing: [Int]) -> Measured {
  table = samples.as_table(rows)
  shape = Shape(table, samples.first_rows(rows.size - 1))
  var row = shape.moments.deviations(table.values, [rows.size - 1]).flatten()
  for column in missing { row[column] = 0.0 }
  struck = Struck(shape, missing, row)
  filled = struck.fill(row)
  var values = copy rows[rows.size - 1]
  for j in missing { values[j] = shape.moments.value_at(j, filled.deviations[j]) }
  Measured {
    square: struck.squared_distance(row, filled),
    dimensions: struck.dimensions(),
    filled: values,
  }
}

// The same by a new fit, to a table that doesn't have those columns.
fn refit_last(rows: [List<F64>], missing: [Int]) -> Measured {
  kept = samples.first_rows(rows[0].size).filter(j => not missing.has(j))
  table = samples.as_table(samples.with_columns(rows, kept))
  shape = Shape(table, samples.first_rows(rows.size - 1))
  Measured {
    square: shape.squared_distances(table.values)[rows.size - 1],
    dimensions: shape.dimensions(),
    filled: [],
  }
}

// Returns the last row's squared distance as a complete row, with its estimates filled in.
fn square_when_filled(rows: [List<F64>], missing: [Int]) -> F64 {
  refit_last(rows[..rows.size - 1] + [measure_last(rows, missing).filled], []).square
}

test "striking columns out matches a fit that never had them, with any planes" (seed: u32) {
  var rng = random.new(seed)
  rows = samples.with_planes(edit rng)
  kept = rng.below(rows[0].size)
  missing = samples.first_rows(rows[0].size).filter(j => j != kept and rng.chance(0.5))
  (found, expected) = (measure_last(rows, missing), refit_last(rows, missing))
  expect found.dimensions == expected.dimensions
  expect found.square.is_finite() == expected.square.is_finite()
  if found.square.is_finite() {
    squares = [found.square, square_when_filled(rows, missing)]
    expect plain.are_near([expected.square; 2], squares, 1e-9)
  }
}

test "a row with no values is filled in at the center" (seed: u32) {
  var rng = random.new(seed)
  rows = samples.with_planes(edit rng)
  found = measure_last(rows, samples.first_rows(rows[0].size))
  expect found.square == 0.0 and found.dimensions == 0
  expect plain.are_near(found.filled, plain.mean(rows[..19]), 1e-12)
}

test "a thin core loses no digits when its close columns are struck out" {
  thickness = each(1e-6, 1e-9, 1e-12)
  rows = samples.correlated(1, 30, 4, 0.5)
    .map(row => copy [row[0], row[0] + thickness * row[1], row[2], row[3]][..])

  missing: List<Int> = each([0], [1], [0, 1], [1, 2], [0, 1, 3])
  expect measure_last(rows, missing).square.is_near(refit_last(rows, missing).square, 1e-6)
}

// Each of the two totals has the fee in it.
fn totals(first: F64, second: F64, fee: F64) -> List<F64> {
  [first, second, fee, first + fee, second + fee]
}

test "an estimate comes from the plane whose terms are small in that row" {
  (first, second) = each((1e12 / 7.0, 0.3), (0.3, 1e12 / 7.0))
  rows = samples.correlated(2, 30, 3, 0.0).map(row => totals(row[0], row[1], row[2]))
    + [totals(first, second, 0.7)]

  expect measure_last(rows, [2]).filled[2].is_near(0.7, 1e-14)
  expect square_when_filled(rows, [2]).is_finite()
}

test "a wild value in another column neither excuses a miss nor makes one" {
  var rows =
    samples.correlated(3, 30, 3, 0.5).map(row => row + [row[0] + row[1], row[0] + row[1] + 5.0])

  rows[29][2] = each(1e6, 1e30, 1e100)
  expect measure_last(rows, [0, 1]).square.is_finite()
  rows[29][4] += 0.001
  expect measure_last(rows, [0, 1]).square == F64.infinity()
}

// The times get a pair of tiny terms in `elapsed = wait`, which cancel. If the plane keeps just one
// of them, it can look as if the rounding of the elapsed time gave the times away.
fn times_are_left_free(seed: Int) -> Bool {
  var rng = random.new(seed)
  var rows = List.filled_by(25, _ => {
    (start, wait) =
      ((1.2e9 + 1e3 * rng.float()).round_to(1), (5.0 + 10.0 * rng.float()).round_to(1))
    work = (40.0 * rng.float()).round_to(1)
    end = start + wait + work
    copy [end - start - wait, end, start, work, wait][..]
  })

  rows[24][3] += 1.0
  found = measure_last(rows, [1, 2, 4])
  found.dimensions == 1 and found.square == F64.infinity()
}

test "a plane doesn't fix a column by a term that it only has by rounding" {
  expect samples.first_rows(3000).filter(seed => not times_are_left_free(seed)) == []
}

test "a term that a plane only has by rounding doesn't put a far row with gaps off it" {
  for seed in 0..3000 {
    var rng = random.new(seed)
    var rows = List.filled_by(21, _ => {
      (start, wait) = (1e3 * rng.float(), (5.0 + 10.0 * rng.float()).round_to(1))
      work = (40.0 * rng.float()).round_to(1)
      end = start + wait + work
      copy [start, end, end - start - wait, wait, work][..]
    })

    rows[20][3] += 5000.0
    expect (seed, measure_last(rows, [0, 1]).square.is_finite()) == (seed, true)
  }
}
