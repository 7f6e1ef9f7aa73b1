// Flat cores, as a caller sees them.
import outliers { find }
import random
import ../src/plain
import ../src/samples
import ./reports { equations, flagged_rows, is_on_planes, miss }

test "a plane that most rows obey is reported, and the rows that break it are flagged" (seed: u16) {
  var rows = samples.on_a_plane(seed, 100)
  for row in 0..10 { rows[row][3] += 0.01 * F64(row + 1) }
  report = find(rows, 0.25, :distance(1e6))
  expect equations(report, ["a", "b", "c", "d"]) == ["d = 2 * a - 3 * c + 5"]
  expect flagged_rows(report) == samples.first_rows(10)
  expect report.log_determinants.last() == -F64.infinity()
}

// The limits here come from the rows, since a wide tolerance would excuse any equation.
test "core rows obey an equation to 14 digits, and its tolerance is about 13" (seed: u32) {
  var rng = random.new(Int(seed) + 2)
  (width, kind) = (1 + rng.below(5), samples.Kind.all[rng.below(samples.Kind.all.size)])
  rows = samples.of_kind(kind, seed, 20 + rng.below(60), width).map(row => row + [0.7 * row[0]])
  report = find(rows, 0.25)
  kept = report.core.map(row => rows[row])
  expect report.planes.any(plane => plane.column == width)
  for plane in report.planes {
    size = plain.size_of_terms(plane.coefficients, kept)
    expect plain.total(kept.map(row => miss(plane, row))) / F64(kept.size) <= 1e-14 * size
    expect 1e-13 * size <= plane.tolerance <= 2e-13 * size
    expect plane.coefficients[plane.column] == 1.0
    expect plane.coefficients[plane.column + 1..].all(coefficient => coefficient == 0.0)
  }
}

test "a row is on a plane if it misses in the 13th digit, and off it if it misses in the 12th" {
  scale = each(1e-100, 1.0, 3e100)
  var rows = samples.on_a_plane(each(0..4), 60).map(row => row.map(value => value * scale))
  miss = each(1.0, -1.0) * plain.size_of_terms([2.0, 0.0, 3.0, 1.0], rows)
  rows[0][3] += 1e-13 * miss
  rows[1][3] += 6e-13 * miss
  report = find(rows, 0.25, :distance(1e6))
  expect report.planes.size == 1 and flagged_rows(report) == [1]
}

test "a row that's far along a plane is held to as many digits of its own terms" {
  var rows = samples.on_a_plane(1, 60)
  rows[0] = [1e9, 0.0, 0.0, 2e9 + 5.0 + 1e-13 * 4e9]
  rows[1] = [1e9, 0.0, 0.0, 2e9 + 5.0 + 3e-13 * 4e9]
  distances = find(rows, 0.25).distances
  expect distances[0].is_finite() and distances[1] == F64.infinity()
}

test "a tolerance that has to widen for one core row goes little further" {
  var rows = List<List<F64>>.filled(2000, [1.0])
  rows[each(0, 1999)] = [1.0 + each(3e-13, -3e-13)]
  expect 3e-13 <= find(rows, 0.0).planes[0].tolerance <= 3.5e-13
}

test "a long table's tolerance allows for the rounding of its sums" {
  rows = samples.correlated(1, 10_000, 1, 0.0).map(row => row + [0.7 * row[0]])
  plane = find(rows, 0.0).planes[0]
  expect 5e-13 <= plane.tolerance / plain.size_of_terms(plane.coefficients, rows) <= 5.3e-13
}

test "a core is flat if it holds to more than 14 digits, and thin if it holds to 13" {
  seed = each(0..10)
  expect find(samples.near_a_plane(seed, 5e-15), 0.25).planes.size == 1
  expect find(samples.near_a_plane(seed, 5e-14), 0.25).planes.is_empty()
}

test "a core that's only just flat puts no good row off its plane" (seed: u32, step: u8) {
  report = find(samples.near_a_plane(seed, 1e-14 * (1.0 + F64(step) / 255.0)), 0.25)
  expect report.distances.all(distance => distance.is_finite())
}

test "an equation keeps a term and a constant that are small, but more than rounding" {
  rows = samples.correlated(1, 40, 2, 0.0).map(row => row + [row[0] + 2e-13 * row[1] + 3e-13])
  plane = find(rows, 0.25).planes[0]
  expect plane.coefficients[1].is_near(-2e-13, 1e-15) and plane.constant.is_near(3e-13, 1e-15)
}

test "a plane is found beyond a repeated column and a nearly repeated one" (seed: u16) {
  rows = samples.correlated(seed, 30, 3, 0.5).map(row => {
    close = row[1] + 1e-9 * row[2]
    copy [row[0], 0.3 * row[0], row[1], close, row[0] + close][..]
  })

  report = find(rows, 0.0)
  expect report.planes.map(plane => plane.column) == [1, 4]
  expect report.planes.all(plane => rows.all(row => miss(plane, row) < 1e-12))
}

test "a constant column and a repeated one change no distance" {
  rows = samples.with_clump(1, 60, 2, 8)
  plain_report = find(rows, 0.25)
  padded = find(rows.map(row => row + [0.1, row[0]]), 0.25)
  expect equations(padded, ["a", "b", "c", "d"]) == ["c = 0.1", "d = a"]
  expect plain.are_near(padded.distances, plain_report.distances, 1e-12)
  expect padded.cutoff == plain_report.cutoff
}

test "a core of identical rows flags every other row" {
  report = find([[1.5, 0.0], [1.5, 0.0], [1.5, 1e-9], [1.5, 0.0], [1.5, 0.0]], 0.2)
  expect equations(report, ["a", "b"]) == ["a = 1.5", "b = 0"]
  expect report.distances == [0.0, 0.0, F64.infinity(), 0.0, 0.0]
  expect flagged_rows(report) == [2]
}

// Returns the number of dimensions that rows of small integers span, by exact elimination.
fn exact_dimensions(rows: [List<Int>]) -> Int {
  width = rows[0].size
  var left = rows.map(row => List.filled_by(width, j => row[j] - rows[0][j])), dimensions = 0
  for column in 0..width {
    pivot = left[left.find_where(row => row[column] != 0) else continue]
    left =
      left.map(row => List.filled_by(width, j => row[j] * pivot[column] - pivot[j] * row[column]))
    dimensions += 1
  }

  dimensions
}

test "in small tables full of ties, a core has just the planes of exact arithmetic" (seed: u32) {
  var rng = random.new(seed)
  (width, levels) = (1 + rng.below(4), 2 + rng.below(3))
  whole = List.filled_by(8 + rng.below(8), _ => List.filled_by(width, _ => rng.below(levels)))
  rows = whole.map(row => row.map(value => F64(value) / 10.0))
  report = find(rows, 0.4)
  expect report.core.size == rows.size - rows.size * 2 / 5
  expect report.planes.size == width - exact_dimensions(report.core.map(row => whole[row]))
  expect report.core.all(row => report.distances[row].is_finite())
  for row, values in rows {
    expect report.distances[row].is_finite() == is_on_planes(report, values)
  }
}
