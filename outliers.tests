import ./src/plain
import ./src/samples
import ./tests/reports { flagged_rows }

// Brownlee's stack loss data: air flow, water temperature and acid concentration.
const stack_loss = [
  [80, 80, 75, 62, 62, 62, 62, 62, 58, 58, 58, 58, 58, 58, 50, 50, 50, 50, 50, 56, 70],
  [27, 27, 25, 24, 22, 23, 24, 24, 23, 18, 18, 17, 18, 19, 18, 18, 19, 19, 20, 20, 20],
  [89, 88, 90, 87, 87, 87, 93, 93, 87, 80, 89, 88, 82, 93, 89, 86, 72, 79, 80, 82, 91],
]

test "the stack loss data gets its tightest cores, and its four known leverage points" {
  rows = List.filled_by(21, row => stack_loss.map(column => F64(column[row])))

  // These cores come from trying every subset, in exact arithmetic.
  expect find(rows, 0.45).core == [3, 4, 5, 6, 7, 8, 9, 10, 11, 12, 13, 19]
  expect find(rows, 0.25).core == [3, 4, 5, 6, 7, 8, 9, 10, 11, 12, 13, 14, 15, 17, 18, 19]

  distances = find(rows, 0.25).distances
  expect samples.first_rows(21).sorted_by(row => -distances[row])[..4] == [1, 0, 2, 20]
}

test "a clump of ordinary values masks itself from a plain fit, but not from this one" {
  rows = samples.with_clump(1, 200, 4, 40)
  expect rows[..40].all(row => row.all(value => value.abs() < 2.0))
  expect flagged_rows(find(rows, 0.0)).all(row => row >= 40)
  expect flagged_rows(find(rows, 0.25)).first_items(40) == samples.first_rows(40)
}

test "the center, covariance and distances are those of the reported core" (seed: u16) {
  rows = samples.correlated(seed, 40, 2, 0.8)
  report = find(rows, 0.25)
  kept = report.core.map(row => rows[row])
  expect kept.size == 30
  expect plain.are_near(report.center, plain.mean(kept), 1e-13)

  // The inner three quarters of a two-column normal have this much of its variance.
  shrinkage = 1.0 - F64(4).ln() / 3.0
  expected = plain.covariance(kept).flatten().map(entry => entry / shrinkage)
  expect plain.are_near(report.covariance.flatten(), expected, 1e-12)
  for row, values in rows {
    square = plain.total(plain.distance_terms(values, report.center, report.covariance))
    expect report.distances[row].is_near(square.sqrt(), 1e-10)
  }
}

test "a row right at the cutoff isn't flagged, and one just past it is" {
  rows = samples.correlated(2, 20, 2, 0.5)
  distance = find(rows, 0.2).distances[7]
  expect not flagged_rows(find(rows, 0.2, :distance(distance))).has(7)
  expect flagged_rows(find(rows, 0.2, :distance(distance.nextafter(0.0)))).has(7)
}

test "49 copies of a row and any two others are a flat majority of 100, which is the tightest" {
  var rows = samples.correlated(3, 100, 3, 0.5)
  for edit row in rows[..49] { row = [100.0, 100.0, 100.0] }
  report = find(rows, 0.49)
  expect report.core[..49] == samples.first_rows(49) and report.planes.size == 1
}

test "neither the columns' units nor the rows' order matter" {
  rows = samples.with_clump(each(0..5), 60, 3, 8)
  distances = find(rows, 0.25).distances
  var converted = List<List<F64>>()
  for row in reverse rows {
    converted.push([row[0] * 1e100, row[1] * -1e-100, row[2] + 273.15])
  }

  expect plain.are_near(find(converted, 0.25).distances.reversed(), distances, 1e-10)
}

test "clean rows raise about the stated rate of false alarms" {
  (row_count, width, bad_share) = each((50, 2, 0.25), (100, 20, 0.25), (200, 5, 0.45), (20, 3, 0.0))
  var alarms = 0
  for seed in 0..2000 / row_count {
    alarms += find(samples.correlated(seed, row_count, width, 0.5), bad_share).outliers.size
  }

  // 2.5% of the 2,000 rows is 50, and the cutoff errs toward fewer in short tables.
  expect 20 <= alarms <= 70
}

test "bad input is refused, with the place that's at fault" {
  rows = samples.correlated(4, 5, 3, 0.5)
  expect find(rows, 0.2) succeeds
  expect find(rows, 0.4) fails :too_few_rows
  expect find([], 0.2) fails :empty
  expect find([[], []], 0.2) fails :empty
  expect find([[1.0], [2.0], [3.0, 4.0]], 0.2) fails :uneven_row(2)
  expect find([[1.0, 2.0], [3.0], [4.0, 5.0]], 0.2) fails :uneven_row(1)
  expect find([[1.0], [2.0], []], 0.2) fails :uneven_row(2)
  for value in [F64.nan(), F64.infinity()] {
    expect find([[1.0, 2.0], [value, 3.0]], 0.2) fails :not_finite(Cell { row: 1, column: 0 })
  }

  for share in [-0.1, 0.5, F64.nan()] { expect find(rows, share) fails :invalid_bad_share }
  for rate in [0.0, 1e-300, 1.0, F64.nan()] {
    expect find(rows, 0.2, :false_alarm_rate(rate)) fails :invalid_cutoff
  }

  for distance in [-1.0, F64.infinity(), F64.nan()] {
    expect find(rows, 0.2, :distance(distance)) fails :invalid_cutoff
  }
}
