// The rules that hold for any table with missing values.
import math
import outliers { Cutoff, Outlier, Report, find, find_with_gaps }
import random
import ../src/plain
import ../src/samples { Kind, punched, with_gaps }
import ./reports { filled_in, flagged_rows, is_on_planes }

fn is_complete(values: [F64?]) -> Bool { values.all(value => value is not none) }

// Returns a table with at least 30 complete rows, and some wrong values in the others.
fn drawn_table(kind: Kind, seed: u32) -> List<List<F64?>> {
  var rng = random.new(Int(seed) + 2)
  var full = samples.of_kind(kind, seed, 45, 1 + rng.below(6))
  for edit row in full[30..35] { row[rng.below(row.size)] *= 10.0 }
  var rows = with_gaps(full[..30]) + full[30..].map(row => punched(row, 0.4, edit rng))
  rng.shuffle(edit rows)
  rows
}

fn drawn_cutoff(seed: u32) -> Cutoff {
  match seed % 5 {
    0 => :false_alarm_rate(0.025)
    1 => :false_alarm_rate(0.5)
    2 => :distance(2.0)
    3 => :distance(0.0)
    else => :count(seed / 5 % 12)
  }
}

// Returns what a report would be if its table had only these rows.
fn Report.narrowed(self, kept: [Int]) -> Report {
  Report {
    ..self,
    core: @core.filter_map(row => kept.find(row)),
    distances: kept.map(row => @distances[row]),
    cutoffs: kept.map(row => @cutoffs[row]),
    outliers: @outliers.filter_map(each => Outlier { ..each, row: try kept.find(each.row) }),
    estimates: @estimates.filter_map(each => outliers.Estimate {
      ..each,
      row: try kept.find(each.row),
    }),
  }
}

test "rows with gaps change neither the fit nor any other row's results" (kind: Kind, seed: u32) {
  var rng = random.new(seed)
  (rows, cutoff) = (drawn_table(kind, seed), drawn_cutoff(seed))
  report = find_with_gaps(rows, 0.2, cutoff)
  complete = samples.first_rows(45).filter(row => is_complete(rows[row]))
  alone = find(complete.map(row => rows[row].filter_map(value => value)), 0.2, cutoff)
  expect report.narrowed(complete) == alone

  kept = samples.first_rows(45).filter(row => complete.has(row) or rng.chance(0.5))
  expect report.narrowed(kept) == find_with_gaps(kept.map(row => rows[row]), 0.2, cutoff)
}

test "a table with no gaps gets the same report or problem from either call" (
  rows: List<List<F64>>,
  bad_share: F64,
  kind: Kind,
  seed: u32,
) {
  (chosen, share) = each((rows, bad_share), (rows, 0.1), (samples.of_kind(kind, seed, 12, 3), 0.2))
  given = chosen.map(row => row.map(value => some(value)))
  expected = find(chosen, share, drawn_cutoff(seed)) catch problem {
    expect find_with_gaps(given, share, drawn_cutoff(seed)) fails problem
    return
  }

  expect find_with_gaps(given, share, drawn_cutoff(seed)) == expected
  expect expected.estimates.is_empty()
}

test "a row's distance is the textbook's for the columns that it has" (seed: u32) {
  rows = drawn_table([Kind.normal, :clumped, :skewed][seed % 3], seed)
  report = find_with_gaps(rows, 0.2)
  rounding = plain.rounding(report.center, report.covariance)
  for row, values in rows {
    kept = samples.first_rows(values.size).filter(j => values[j] is not none)
    spread = kept.map(i => kept.map(j => report.covariance[i][j]))
    terms =
      plain.distance_terms(values.filter_map(each => each), kept.map(j => report.center[j]), spread)
    expect plain.are_near([plain.total(terms)], [report.distances[row].powi(2)], rounding)
  }
}

test "a row is flagged by its own cutoff, and explained by its own columns" (
  kind: Kind,
  seed: u32,
) {
  rows = drawn_table(kind, seed)
  report = find_with_gaps(rows, 0.2, drawn_cutoff(seed))
  far_rows = samples.first_rows(45).filter(row => report.distances[row] > report.cutoffs[row])
  expect flagged_rows(report) == far_rows
  for outlier in report.outliers {
    (values, cutoff) = (rows[outlier.row], report.cutoffs[outlier.row])
    expect math.sum_of(outlier.contributions, each => each.share).is_near(1.0, 1e-12)
    expect outlier.contributions.all(each => values[each.column] is not none)
    expect outlier.suspects.all(each => values[each.column] is not none and each.distance <= cutoff)
  }
}

test "with its estimates, a row is on the planes and at its distance" (kind: Kind, seed: u32) {
  rows = drawn_table(kind, seed)
  report = find_with_gaps(rows, 0.2)
  free = samples.first_rows(rows[0].size).filter(j => report.planes.all(each => each.column != j))
  center = free.map(j => report.center[j])
  spread = free.map(i => free.map(j => report.covariance[i][j]))
  filled = filled_in(report, rows)
  for row, values in rows {
    estimates = report.estimates.filter(each => each.row == row)
    is_far = report.distances[row] == F64.infinity()
    gaps = samples.first_rows(values.size).filter(j => values[j] is none and not is_far)
    expect estimates.map(each => each.column) == gaps
    if gaps.is_empty() { continue }

    expect is_on_planes(report, filled[row])
    square = plain.total(plain.distance_terms(free.map(j => filled[row][j]), center, spread))
    expect plain.are_near([square], [report.distances[row].powi(2)], plain.rounding(center, spread))
  }
}

test "a row whose values have no freedom has a cutoff of 0, and is at 0 unless it breaks an equation" {
  complete = samples.correlated(1, 20, 2, 0.5).map(row => row + [0.3])
  rows = with_gaps(complete) + [[none, none, none], [none, none, 0.1 + 0.2], [none, none, 0.4]]
  report = find_with_gaps(rows, each(0.0, 0.25))
  expect report.cutoffs[20..] == [0.0, 0.0, 0.0]
  expect report.distances[20..] == [0.0, 0.0, F64.infinity()]
  [outlier] = report.outliers.filter(each => each.row >= 20) else panic("one of them is flagged")
  expect outlier.row == 22
  expect outlier.suspects.map(each => (each.column, each.distance, each.expected))
    == [(2, 0.0, 0.3)]
}
