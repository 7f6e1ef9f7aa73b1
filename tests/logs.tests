// Logs whose small columns are tied to large times, and so carry those times' rounding.
import outliers { find, find_with_gaps }
import random
import ../src/matrix { Matrix }
import ../src/plain
import ../src/samples
import ../src/shape { Shape }
import ./reports { equations, filled_in, miss, rounded_outliers }

const names = ["start", "wait", "end", "elapsed"]

fn entry(start: F64, wait: F64) -> List<F64> {
  end = start + wait
  [start, wait, end, end - start]
}

fn steady_log() -> List<List<F64>> {
  List.filled_by(40, i => entry(1.8e9 + 100.0 * F64(i), F64(50 + 37 * i % 101) / 10.0))
}

test "a log has both of its planes, with every row on them" {
  report = find(steady_log(), 0.1)
  expect equations(report, names) == ["end = start + wait", "elapsed = wait"]
  expect report.distances.all(distance => distance.is_finite())
  expect report.outliers.is_empty()
}

test "a row whose elapsed time is a second out is the only one off a log's planes" {
  var rows = steady_log()
  rows[7][3] += 1.0
  report = find(rows, 0.1)
  expect equations(report, names) == ["end = start + wait", "elapsed = wait"]
  expect rounded_outliers(report) == [(7, F64.infinity())]
}

test "a tiny, unrelated column isn't taken for the times' rounding" {
  var rows = steady_log()
  for i, edit row in rows { row[3] = F64(i * i % 13) * 1e-8 }
  report = find(rows, 0.1)
  expect equations(report, names) == ["end = start + wait"]
  expect report.outliers.is_empty()
}

// Ways to work out more columns from a start, a wait and some work.
table Recipe | plane_count: Int {
  elapsed    | 2
  minutes    | 2
  millis     | 2
  billed     | 3
  chained    | 3
  two_ends   | 3
  net_work   | 2
}

fn Recipe.row(self, start: F64, wait: F64, work: F64) -> List<F64> {
  end = start + wait
  match self {
    :elapsed => [start, wait, work, end, end - start]
    :minutes => [start, wait, work, end, end / 60.0 - start / 60.0]
    :millis => [start, wait, work, end, 1000.0 * end - 1000.0 * start]
    :billed => [start, wait, work, end, end - start, 0.7 * wait]
    :chained => [start, wait, work, end, end + work, end + work - start]
    :two_ends => [start, wait, work, end, start + work, start + work - end]
    :net_work => [start, wait, work, end + work, end + work - start - wait]
  }
}

// Draws the times' size and spread, how many values are whole, and the columns' order. Some logs
// have one very long wait.
fn drawn_log(recipe: Recipe, edit rng: random.Rng) -> List<List<F64>> {
  first = (1.0 + 9.0 * rng.float()) * F64(10).powi(4 + rng.below(9))
  span = min(first, F64(10).powi(3 + rng.below(10)))
  whole_share = [0.0, 0.0, 0.9][rng.below(3)]
  var rows = List.filled_by(30 + rng.below(60), row => {
    extra = if row == 0 and rng.chance(0.5) { F64(10).powi(rng.below(8)) } else { 0.0 }
    places = if rng.chance(whole_share) { 0 } else { 1 }
    start = (first + span * rng.float()).round_to(places)
    wait = (extra + 5.0 + 10.0 * rng.float()).round_to(places)
    recipe.row(start, wait, (40.0 * rng.float()).round_to(places))
  })

  _ = samples.shuffle_columns(edit rows, edit rng)
  rows
}

test "rows that obey some equations but for rounding get just those planes, and are all on them" (
  recipe: Recipe,
  seed: u32,
) {
  var rng = random.new(seed)
  rows = drawn_log(recipe, edit rng)
  report = find(rows, F64(rng.below(5)) / 10.0)
  expect report.planes.size == recipe.plane_count
  expect report.distances.all(distance => distance.is_finite())
}

// In this log the rounding happens to be a linear function of the start and the wait, in most rows.
test "every row meets both planes' tolerances, whatever the columns' order" {
  var order = samples.first_rows(4)
  for at in 0..3 { order.swap(at, each(at..4)) }
  rows = samples.with_columns(steady_log()[..each(30, 40)], order)
  report = find(rows, 0.1)
  expect report.planes.size == 2 and report.outliers.is_empty()
  for plane in report.planes {
    expect plane.coefficients.all(factor => factor == 0.0 or factor.abs() == 1.0)
    expect plane.constant == 0.0 and plane.tolerance < 1e-3
    for row in rows { expect miss(plane, row) <= plane.tolerance }
  }
}

test "a row with a far later start, or a far longer wait, is still on both planes" {
  far = each(entry(1.8e12, 7.3), entry(1.8e15, 7.3), entry(1.8e9, 3600.3), entry(1.8e9, 1e7 + 0.3))
  report = find(steady_log() + [far], 0.1)
  expect report.planes.size == 2 and report.distances.all(distance => distance.is_finite())
}

test "a log isn't refused as swamped, though most waits are little more than the times' rounding" {
  var rng = random.new(1)
  rows = List.filled_by(
    40,
    i => entry(1.8e15 + 1e6 * rng.float(), (if i < 30 { 10.0 } else { 1e4 }) * rng.float()),
  )
  report = find(rows, 0.1)
  expect report.planes.size == 2 and report.distances.all(distance => distance.is_finite())
}

test "an equation that's free of the times' rounding is still held to its own digits" {
  places = each(0, 1)
  var rows = steady_log().map(row => entry(row[0], row[1].round_to(places)))
  for edit row in rows { row[3] = 2.0 * row[1] }
  rows[7][3] += 1e-5
  report = find(rows, 0.1)
  expect report.planes.size == 2 and report.planes[1].tolerance < 1e-11
  expect rounded_outliers(report) == [(7, F64.infinity())]
}

test "a second clock that differs by more than the times' rounding gets no plane" (seed: u32) {
  var rng = random.new(seed)
  (jitter, at) = (F64(10).powi(-1 - rng.below(4)), rng.below(4))
  var rows = steady_log().map(row => copy row[..3])
  for edit row in rows { row.insert(at, row[1] + jitter * rng.normal()) }
  expect find(rows, 0.1).planes.size == 1
}

test "a log's two planes together name the one wrong value, whatever its size" {
  var rows = steady_log()
  column = each(0..4)
  rows[7][column] += each(1.0, 1e300)
  [outlier] = find(rows, 0.1).outliers else panic("one row is flagged")
  expect outlier.row == 7 and outlier.suspects.any(each => each.column == column)

  // Only a wrong start and a wrong end look alike.
  expect outlier.suspects.all(each => each.column == column or each.column + column == 2)
}

// Adds a copy of each row for each way of leaving out one or more columns.
fn with_every_gap(rows: [List<F64>]) -> List<List<F64?>> {
  List.filled_by(1 << rows[0].size, bits => rows.map(row => samples.lacking(row, bits))).flatten()
}

test "no gap puts a log's row off its planes, and a lone gap gets its value back" {
  log = steady_log()
  report = find_with_gaps(with_every_gap(log), 0.1, :distance(3.0))
  expect report.distances.size == 640 and report.outliers.is_empty()
  lone = report.estimates.filter(each => each.row / 40 == 1 << each.column)
  expect lone.size == 160
  expect lone.all(each => each.value.is_near(log[each.row % 40][each.column], 0.001))
}

test "a wrong elapsed time shows in any row that has enough to check it by" {
  var wrong = copy steady_log()[7]
  wrong[3] += 1.0
  bits = each(1..16)
  rows = with_every_gap(steady_log()) + [samples.lacking(wrong, bits)]
  report = find_with_gaps(rows, 0.1, :distance(3.0))
  expect (report.distances[640] == F64.infinity()) == (bits is 0b0001 | 0b0010 | 0b0100 | 0b0101)
}

test "in any log, gaps put no row off the planes or farther out" (recipe: Recipe, seed: u32) {
  var rng = random.new(seed)
  log = drawn_log(recipe, edit rng)
  rows = samples.with_gaps(log) + log.map(row => samples.punched(row, 0.4, edit rng))
  report = find_with_gaps(rows, 0.2)
  for row in 0..log.size {
    expect report.distances[log.size + row] <= 1.05 * report.distances[row] + 0.05
  }
}

test "with its estimates, a log's row is on the planes and at its distance" (
  recipe: Recipe,
  seed: u32,
) {
  var rng = random.new(seed)
  log = drawn_log(recipe, edit rng)
  rows = samples.with_gaps(log) + log.map(row => samples.punched(row, 0.4, edit rng))
  report = find_with_gaps(rows, 0.2)
  filled = filled_in(report, rows)

  complete = rows
    .filter(row => row.all(value => value is not none))
    .map(row => row.filter_map(value => value))
  core = report.core.map(row => complete.find(filled[row]) else panic("a core row is complete"))
  shape = Shape(samples.as_table(complete), core)
  inflation = 1.0
    / plain.inner_variance(F64(core.size) / F64(complete.size), shape.cholesky.free_columns.size)
  distances =
    shape.squared_distances(Matrix.of_rows(filled)).map(square => (square / inflation).sqrt())
  expect plain.are_near(report.distances, distances, 0.01)
}
