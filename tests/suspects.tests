// The columns whose value alone could be an outlier's mistake.
import outliers { Outlier, find }
import random
import ../src/plain
import ../src/samples { Kind, floats, orders, scores }
import ./reports { flagged_rows, rounded_shares, rounded_suspects }

// Adds a tenth row to nine good ones, and returns it as the only outlier.
fn outlier_among(good: [List<Int>], last: [F64]) -> Outlier {
  rows = floats(good) + [copy last]
  report = find(rows, 0.1, :distance(3.0))
  expect report.core == samples.first_rows(9)
  expect flagged_rows(report) == [9]
  report.outliers[0]
}

// Height and span.
const people: List<List<Int>> = [
  [158, 157],
  [162, 163],
  [165, 164],
  [168, 170],
  [171, 170],
  [174, 175],
  [178, 177],
  [182, 183],
  [186, 185],
]

test "an ordinary but wrong value is the suspect, though it has no share" {
  outlier = outlier_among(scores, [25.0, 18.0, 25.0])
  expect outlier.distance.round_to(3) == 8.007
  expect rounded_shares(outlier) == [(0, 0.6866), (2, 0.3134)]
  expect rounded_suspects(outlier) == [(1, 1.2516, 24.8158)]
}

test "either value of an odd pair is a suspect, the nearer first" {
  expect rounded_suspects(outlier_among(people, [181.0, 160.0]))
    == [(1, 0.8733, 180.9457), (0, 1.0655, 160.132)]
}

test "a wild value is the only suspect, at the same distance whatever its size" {
  expect rounded_suspects(outlier_among(people, [181.0, each(1e30, 1e300)]))
    == [(1, 0.8733, 180.9457)]
}

test "a row that no one value accounts for has no suspects" {
  outlier = outlier_among(people, [240.0, 240.0])
  expect outlier.distance.round_to(4) == 6.3352 and outlier.suspects.is_empty()
}

fn suspects_off_plane(order: [F64]) -> List<(Int, F64, F64)> {
  outlier = outlier_among(orders, order)
  expect outlier.distance == F64.infinity()
  rounded_suspects(outlier)
}

test "a row that's off a plane can have suspects, and the plane's own column can be one" {
  expect suspects_off_plane([100.0, 1.0, 110.0, 4.0]) == [(1, 1.0934, 10.0)]
  expect suspects_off_plane([100.0, 10.0, 89.0, 4.0]) == [(0, 0.4701, 79.0), (2, 1.0934, 110.0)]
  expect suspects_off_plane([100.0, 10.0, 89.0, 40.0]).is_empty()
}

test "a huge order with an exact total has a cause, but no suspects" {
  outlier = outlier_among(orders, [400.0, 9.0, 409.0, 4.0])
  expect outlier.distance.round_to(4) == 14.2364
  expect rounded_shares(outlier) == [(0, 1.0)] and outlier.suspects.is_empty()
}

test "a row on the plane can have a suspect outside its equation" {
  outlier = outlier_among(orders, [100.0, 10.0, 110.0, 40.0])
  expect outlier.distance.round_to(4) == 26.8804
  expect rounded_suspects(outlier) == [(3, 1.0896, 4.1208)]
}

test "a suspect has the value that the other columns lead one to expect, whatever its own" {
  outlier = outlier_among(scores, [25.0, each(18.0, 1e300), 25.0])
  expect rounded_suspects(outlier) == [(1, 1.2516, 24.8158)]
}

test "a suspect in an equation is expected to meet it" {
  outlier = outlier_among(orders, [100.0, 10.0, 89.0, 4.0])
  expect rounded_suspects(outlier) == [(0, 0.4701, 79.0), (2, 1.0934, 110.0)]
}

test "with its expected value, a row is at the suspect's textbook distance" (seed: u32) {
  var rng = random.new(Int(seed) + 2)
  rows = samples.of_kind(:skewed, seed, 30, 1 + rng.below(6))
  report = find(rows, 0.25, :false_alarm_rate(0.2))
  rounding = plain.rounding(report.center, report.covariance)
  for outlier in report.outliers {
    for suspect in outlier.suspects {
      var mended = copy rows[outlier.row]
      mended[suspect.column] = suspect.expected
      square = plain.total(plain.distance_terms(mended, report.center, report.covariance))
      expect square.is_near(suspect.distance.powi(2), rounding * (1.0 + square))
    }
  }
}

test "a table's only column is a suspect at distance 0, even right at the cutoff" {
  step = each(0.0, 0.7)
  rows =
    List.filled_by(9, row => List.filled(1, step * F64(row))) + [List.filled(1, each(50.0, 1e300))]
  report = find(rows, 0.1, :distance(each(0.0, 3.0)))
  expect report.outliers.last()?.row == 9
  for outlier in report.outliers {
    expect outlier.suspects.map(each => (each.column, each.distance)) == [(0, 0.0)]
  }
}

test "at a tie, the earlier column is first" {
  twins = List.filled_by(9, row => List<Int>.filled(2, row))
  suspects = outlier_among(twins, each([3.0, 5.0], [5.0, 3.0])).suspects
  expect suspects.map(each => each.column) == [0, 1]
  expect suspects[0].distance == suspects[1].distance
}

test "rounding doesn't break a tie, in a table that's the same with its columns swapped" (
  seed: u32,
) {
  pairs = samples.correlated(seed, 10, 2, 0.9)
  rows = pairs + pairs.map(row => row.reversed()) + [List.filled(2, 50.0)]
  distance = find(rows, 0.05).distances[20]
  outlier = find(rows, 0.05, :distance(distance.nextafter(0.0))).outliers[0]
  expect outlier.suspects.map(each => each.column) == [0, 1]
}

test "suspects are the columns whose textbook distance is within the cutoff" (seed: u32) {
  var rng = random.new(Int(seed) + 2)
  (kind, width) = ([Kind.normal, :clumped, :skewed][rng.below(3)], 1 + rng.below(6))
  rows = samples.of_kind(kind, seed, 20 + rng.below(20), width)
  report = find(rows, 0.25, :false_alarm_rate(0.2))
  rounding = plain.rounding(report.center, report.covariance)
  for outlier in report.outliers {
    distances = List.filled_by(width, j => {
      spread = plain.without(report.covariance, j).map(entries => plain.without(entries, j))
      (values, center) = (plain.without(rows[outlier.row], j), plain.without(report.center, j))
      plain.total(plain.distance_terms(values, center, spread)).sqrt()
    })

    within = samples.first_rows(width).filter(j => distances[j] <= report.cutoff)
    expected = within.sorted_by(j => distances[j])
    expect outlier.suspects.map(each => each.column) == expected
    expect plain.are_near(
      outlier.suspects.map(each => each.distance),
      expected.map(j => distances[j]),
      rounding,
    )
  }
}

test "if one value of a good row is spoiled, it's a suspect, in any kind of table" (
  kind: Kind,
  seed: u32,
) {
  var rng = random.new(Int(seed) + 2)
  rows = samples.of_kind(kind, seed, 40, 1 + rng.below(6))
  var spoiled = copy rows[0]
  column = rng.below(spoiled.size)
  spoiled[column] = rng.normal() * F64(10).powi(rng.below(if rng.chance(0.5) { 8 } else { 300 }))

  report = find(rows + [spoiled], 0.25)
  outlier = report.outliers.first_where(each => each.row == 40) else return
  if report.distances[0] > report.cutoff { return }
  expect outlier.suspects.any(
    each => each.column == column and each.distance <= report.distances[0] + 1e-9
  )
}
