// A count of rows as the cutoff.
import outliers { Problem, Report, find, find_with_gaps }
import random
import ../src/samples { Kind, floats, gap, orders, scores, with_gaps }
import ./reports { flagged_rows, rounded_suspects }

fn ten_scores() -> List<List<F64>> { floats(scores) + [[25.0, 18.0, 25.0]] }

test "a count of 1 flags the farthest row, and the next one's distance is the cutoff" {
  report = find(ten_scores(), 0.15, :count(1))
  expect report.cutoff.round_to(3) == 1.901 and report.cutoff == report.distances[8]
  expect flagged_rows(report) == [9] and report.outliers[0].distance.round_to(3) == 8.007
  expect rounded_suspects(report.outliers[0]) == [(1, 1.2516, 24.8158)]
}

test "the outliers stay in row order, and their suspects go by the count's cutoff" {
  report = find(ten_scores(), 0.15, :count(2))
  expect report.cutoff.round_to(4) == 1.7339 and flagged_rows(report) == [8, 9]
  expect report.outliers[0].suspects.map(each => (each.column, each.distance.round_to(3)))
    == [(0, 1.355), (2, 1.458)]
}

test "a count of 0 gives the greatest distance, and flags nothing" {
  report = find(ten_scores(), 0.15, :count(0))
  expect report.cutoff.round_to(3) == 8.007 and report.outliers.is_empty()
}

fn one_column(count: Int) -> Report {
  find(floats([[1], [2], [3], [4], [5], [6], [7], [20], [20], [30]]), 0.3, :count(count))
}

test "rows that tie are left unflagged until there's room for them all" {
  short = one_column(each(1, 2))
  expect short.cutoff.round_to(4) == 4.1209 and flagged_rows(short) == [9]
  enough = one_column(3)
  expect enough.cutoff.round_to(4) == 0.7727 and flagged_rows(enough) == [7, 8, 9]
}

test "no count flags a row at the center" {
  report = one_column(each(9, 10, 1000, Int.max_value()))
  expect report.cutoff == 0.0 and flagged_rows(report) == [0, 1, 2, 4, 5, 6, 7, 8, 9]
}

test "rows that are infinitely far are always flagged, and use up the count" {
  rows = floats(orders + [[100, 10, 1100, 4], [70, 9, 790, 3]])
  report = find(rows, 0.2, :count(each(0, 1, 2)))
  expect report.cutoff.round_to(3) == 1.758 and flagged_rows(report) == [9, 10]
  for at, total in [110.0, 79.0] {
    expect rounded_suspects(report.outliers[at]).map(each => (each.0, each.2)) == [(2, total)]
  }

  more = find(rows, 0.2, :count(3))
  expect more.cutoff.round_to(4) == 1.5023 and flagged_rows(more) == [8, 9, 10]
  expect more.outliers[0].suspects.is_empty()
}

test "rows with gaps have the count's cutoff too" {
  rows = with_gaps([[25.0, gap, 25.0], [gap, gap, gap]]) + with_gaps(ten_scores())
  report = find_with_gaps(rows, 0.15, :count(1))
  expect report.cutoff.round_to(3) == 1.901 and report.cutoffs == List.filled(12, report.cutoff)
  expect flagged_rows(report) == [11] and report.distances[0].round_to(4) == 1.2516
  expect report.estimates[0].row == 0 and report.estimates[0].value.round_to(4) == 24.8158
}

// Rows with gaps never change another row's results, so they can't take its place in the count.
test "a far row with gaps is flagged on top of the count" {
  rows = with_gaps(ten_scores() + [[each(60.0, 1e300), gap, 25.0]])
  count = each(0, 1, 2)
  report = find_with_gaps(rows, 0.15, :count(count))
  alone = find(ten_scores(), 0.15, :count(count))
  expect report.distances[10] > report.distances[9]
  expect report.cutoff == alone.cutoff and flagged_rows(report) == flagged_rows(alone) + [10]
}

test "both calls refuse a negative count" {
  count = each(-1, Int.min_value())
  expect find(ten_scores(), 0.15, :count(count)) fails :invalid_cutoff
  expect find_with_gaps(with_gaps(ten_scores()), 0.15, :count(count)) fails :invalid_cutoff
  expect "{Problem.invalid_cutoff}".ends_with("or a count from 0 up")
}

test "a count gives the same report as its cutoff does, and one more unflags no row" (
  kind: Kind,
  seed: u32,
) {
  var rng = random.new(Int(seed) + 2)
  (full, count) = (samples.of_kind(kind, seed, 30, 1 + rng.below(4)), rng.below(32))
  report = find(full, 0.2, :count(count))
  expect report == find(full, 0.2, :distance(report.cutoff))
  more = flagged_rows(find(full, 0.2, :count(count + 1)))
  expect flagged_rows(report).all(row => more.has(row))
}

test "with gaps, a count gives the same report as its cutoff does, and one more unflags no row" (
  kind: Kind,
  seed: u32,
) {
  var rng = random.new(Int(seed) + 2)
  (full, count) = (samples.of_kind(kind, seed, 30, 1 + rng.below(4)), rng.below(32))
  rows = full[..10].map(row => samples.punched(row, 0.4, edit rng)) + with_gaps(full[10..])
  report = find_with_gaps(rows, 0.2, :count(count))
  expect report == find_with_gaps(rows, 0.2, :distance(report.cutoff))
  more = flagged_rows(find_with_gaps(rows, 0.2, :count(count + 1)))
  expect flagged_rows(report).all(row => more.has(row))
}
