// Finds rows that are odd as a combination of their columns, even if each value is ordinary.
//
//     report = outliers.find(rows, 0.2)  // Up to a fifth of the rows may be bad.
//     for outlier in report.outliers { Console.print("row {outlier.row}: {outlier.distance}") }
//
// If some values are missing, call `find_with_gaps` instead.
//
// Rows and columns are counted from 0.

pub module

part with_gaps, count_rules

import math
import parallel
import ./src/balances { ClearedTable }
import ./src/calibration { Calibration }
import ./src/contributions
import ./src/core
import ./src/gaps { Fit }
import ./src/marginals { Marginals }
import ./src/matrix { Matrix }
import ./src/numbering { numbers_below }
import ./src/plane
import ./src/quota
import ./src/refine
import ./src/shape { Shape }
import ./src/suspects

pub type Contribution = contributions.Contribution
pub type Estimate = gaps.Estimate
pub type Plane = plane.Plane
pub type Suspect = suspects.Suspect

// Says how far out a row has to be to be flagged.
pub type Cutoff =
  // As far as about this share of clean, normally distributed rows would be.
  | false_alarm_rate(F64)
  | distance(F64)
  // The least distance that no more than this many complete rows pass. Those that are infinitely
  // far use up the count, and are flagged even if they outnumber it. Rows with gaps are extra.
  | count(Int)

pub data Report {
  // The tightest majority of the complete rows that was found, in row order.
  core: List<Int>,
  // The core's mean.
  center: List<F64>,
  // The core's sample covariance, scaled up to make good the tails that a core leaves out.
  covariance: List<List<F64>>,
  // The planes that the core lies in. There are none unless it's flat.
  planes: List<Plane>,
  // Each row's Mahalanobis distance by that center and covariance. It's infinite for a row that's
  // off a plane, or so far out that its square overflows. A row with gaps is measured by the
  // columns that it has.
  distances: List<F64>,
  // The cutoff for a complete row.
  cutoff: F64,
  // Each row's own cutoff. It differs from that only for a row with gaps, and if a rate was given.
  cutoffs: List<F64>,
  // The rows whose distance is greater than their own cutoff, in row order.
  outliers: List<Outlier>,
  // A value for each gap, by row and then by column. Together, a row's estimates bring it nearest
  // to the center while keeping it on the planes. A row that's infinitely far has none.
  estimates: List<Estimate>,
  // The log of the determinant of the core's sample covariance, at its start and after each step of
  // refinement. It's minus infinity once the core is flat.
  log_determinants: List<F64>,
}

pub data Outlier {
  row: Int,
  distance: F64,
  // The columns that contribute to the distance, largest share first. The shares add up to 1.
  contributions: List<Contribution>,
  // The columns whose value alone could be the mistake, since the row is within its cutoff without
  // it. The least distance is first, and at a tie the earlier column. There may be none.
  suspects: List<Suspect>,
}

pub data Cell { row: Int, column: Int }

// `column` has the most gaps, and is the earlier at a tie.
pub data Shortage { complete_rows: Int, column: Int }

pub type Problem =
  | invalid_bad_share
  | invalid_cutoff
  // There are no rows, or no columns.
  | empty
  // This row isn't as long as the first.
  | uneven_row(Int)
  | not_finite(Cell)
  // A core needs more rows than columns, since fewer lie in a plane whatever their values.
  | too_few_rows
  // The same, in a table with gaps, whose core comes from its complete rows alone.
  | too_few_complete_rows(Shortage)
  // Some core rows are so large that the others are lost in their rounding, and the core only looks
  // flat. That happens when fill values such as 1e37 outnumber the bad share.
  | swamped
  // An F64 can't hold the core's covariance or a plane's equation.
  | out_of_range

Problem is Shown {
  fn text(self) -> Text {
    match self {
      :invalid_bad_share => "the bad share has to be at least 0 and less than 0.5"
      :invalid_cutoff =>
        "the cutoff has to be a finite distance from 0 up, a rate between 0 and 1, or a count "
          + "from 0 up"
      :empty => "there are no values"
      :uneven_row(row) => "row {row} has a different number of values from row 0"
      :not_finite(cell) => "the value in row {cell.row}, column {cell.column} isn't finite"
      :too_few_rows => "the core needs more rows than there are columns"
      :too_few_complete_rows(shortage) =>
        "the core needs more rows than there are columns, but only {shortage.complete_rows} are "
          + "complete, and column {shortage.column} has the most gaps"
      :swamped => "some core rows are so large that they swamp the rest, so raise the bad share"
      :out_of_range => "the core's spread is too large or small for an F64, so rescale the columns"
    }
  }
}

// Fits a center and a covariance to the core, which is all but `bad_share` of the rows, and flags
// the rows that are far from it. The same input always gives the same report.
pub fn find(rows: [List<F64>], bad_share: F64, cutoff: Cutoff = :false_alarm_rate(0.025)) -> Report
    fails Problem {
  claim if succeeds {
    core.is_core(result.core, core.size(rows.size, bad_share), rows.size)
  }

  claim if succeeds { result.describes_its_core(cleared_table(rows)) }
  claim if succeeds { not refine.can_tighten(cleared_table(rows), result.core) }
  claim if succeeds { refine.keep_falling(result.log_determinants) }
  claim if succeeds {
    result.log_determinants.last() is some(last) and last.is_finite() == result.planes.is_empty()
  }

  claim if succeeds { result.distances.size == rows.size }
  claim if succeeds {
    identical(result.cutoffs, List.filled(rows.size, result.cutoff))
  }

  claim if succeeds {
    are_flagged_exactly(result.outliers, result.distances, result.cutoffs)
  }

  claim if succeeds { result.estimates.is_empty() }

  claim if succeeds { result.names_its_suspects(cleared_table(rows)) }
  claim if succeeds and cutoff is :distance(given) { result.cutoff == given }
  claim if succeeds and cutoff is :false_alarm_rate(rate) {
    result.cutoff == calibration_of(cleared_table(rows), result.core).cutoff(rate)
  }

  claim if succeeds and cutoff is :count(count) {
    quota.is_least_cutoff(result.cutoff, result.distances, count)
  }

  // I get no more rows to check than I asked for, unless they're all infinitely far.
  claim if succeeds and cutoff is :count(count) {
    result.outliers.size <= max(count, result.distances.count(each => each == F64.infinity()))
  }

  claim if succeeds {
    every each in result.planes {
      every row in result.core {
        (math.dot(each.coefficients, rows[row]) - each.constant).abs() <= each.tolerance
      }
    }
  }

  // Bad input is always refused, and good input only for numbers that an F64 can't deal with.
  spec is_good = is_good_input(rows, bad_share, cutoff)
  claim if not is_good { fails }
  claim if is_good {
    succeeds
      or fails :swamped
      or fails :out_of_range
      or (cutoff is :false_alarm_rate(_) and fails :invalid_cutoff)
  }

  check_settings(bad_share, cutoff)
  table = checked_table(rows)
  core_size = core.size(rows.size, bad_share)
  if core_size <= table.values.columns.size { fail :too_few_rows }
  prove is_good  // Said here, before the fit, this saves a long search.

  best = refine.tightest(table, core_size)
  calibration = Calibration { row_count: rows.size, core_size, dimensions: best.shape.dimensions() }

  inflation = calibration.inflation()
  distances = best.squared_distances.map(square => (square / inflation).sqrt())
  limit = cutoff.as_distance(calibration, distances)
  report = Report {
    core: best.rows,
    center: best.shape.moments.center(),
    covariance: best.shape.moments.covariance(inflation),
    planes: best.shape.planes(),
    outliers: flag(distances, limit, table.values, best.shape, Marginals(best.shape, inflation)),
    distances,
    cutoff: limit,
    cutoffs: List.filled(rows.size, limit),
    estimates: [],
    log_determinants: best.log_determinants,
  }

  if not report.is_covariance_in_range(best.shape.cholesky.free_columns) { fail :out_of_range }
  if report.is_swamped(table.values, best.shape) { fail :swamped }

  // A coefficient can underflow on its way to the table's units, which leaves a false equation. One
  // that overflows is refused here too, since some core row's miss is then NaN.
  if not report.is_core_on_planes(rows) { fail :out_of_range }
  report
}

// A tolerance that's carried from another plane is judged there, beside the terms that it comes
// from.
fn Report.is_swamped(self, table: Matrix, shape: Shape) -> Bool {
  @planes.any(
    each => not shape.has_carried_rounding(each.column) and plane.is_swamped(each, table, @core)
  )
}

fn Report.is_core_on_planes(self, rows: [List<F64>]) -> Bool {
  @planes.all(each => @core.all(row => plane.is_satisfied(each, rows[row])))
}

fn Report.is_covariance_in_range(self, free_columns: [Int]) -> Bool {
  @covariance.all(entries => entries.all(entry => entry.is_finite()))
    and free_columns.all(column => @covariance[column][column] >= F64.smallest_normal())
}

fn check_settings(bad_share: F64, cutoff: Cutoff) fails Problem {
  if not (0.0 <= bad_share < 0.5) { fail :invalid_bad_share }
  if not cutoff.is_valid() { fail :invalid_cutoff }
}

fn checked_table(rows: [List<F64>]) -> ClearedTable fails Problem {
  claim succeeds == is_table(rows)
  claim if succeeds {
    result.values.row_count == rows.size and result.values.columns.size == rows[0].size
  }

  check_cells(rows, value => not value.is_finite())
  cleared_table(rows)
}

fn cleared_table(rows: [List<F64>]) -> ClearedTable { balances.cleared(Matrix.of_rows(rows)) }

// Refuses a table that's empty or uneven, or has a value that isn't finite.
fn check_cells<T: Owned>(rows: [List<T>], is_not_finite: pure fn(T) -> Bool) fails Problem {
  if rows.all(values => values.is_empty()) { fail :empty }
  for row, values in rows {
    if values.size != rows[0].size { fail :uneven_row(row) }
    if values.find_where(is_not_finite) is some(column) { fail :not_finite(Cell { row, column }) }
  }
}

fn Cutoff.is_valid(self) -> Bool {
  match self {
    :false_alarm_rate(rate) => 0.0 < rate < 1.0
    :distance(distance) => 0.0 <= distance < F64.infinity()
    :count(count) => count >= 0
  }
}

fn Cutoff.as_distance(self, calibration: Calibration, distances: [F64]) -> F64 fails Problem {
  claim if succeeds and self is :distance(given) { result == given }
  claim if self is :count(count) { succeeds and quota.is_least_cutoff(result, distances, count) }

  distance = match self {
    :false_alarm_rate(rate) => calibration.cutoff(rate)
    :distance(given) => given
    :count(count) => quota.cutoff(distances, count)
  }

  // A rate can be so small that its cutoff overflows, and then no row could ever be flagged.
  if not distance.is_finite() { fail :invalid_cutoff }
  distance
}

fn flag(
  distances: [F64],
  cutoff: F64,
  table: Matrix,
  shape: Shape,
  marginals: Marginals,
) -> List<Outlier> {
  claim are_flagged_exactly(result, distances, List.filled(distances.size, cutoff))
  claim result.size == distances.count(each => each > cutoff)
  claim every each in result {
    suspects.are_named_exactly(each.suspects, marginals.candidates(table, each.row), cutoff)
  }

  far_rows = numbers_below(distances.size).filter(row => distances[row] > cutoff)
  parallel.map(far_rows, row => Outlier {
    row,
    distance: distances[row],
    contributions: contributions.of(shape, table, row),
    suspects: suspects.among(marginals.candidates(table, row), cutoff),
  })
}

spec fn is_good_input(rows: [List<F64>], bad_share: F64, cutoff: Cutoff) -> Bool {
  is_good_cutoff = match cutoff {
    :false_alarm_rate(rate) => 0.0 < rate < 1.0
    :distance(distance) => distance.is_finite() and distance >= 0.0
    :count(count) => count >= 0
  }

  is_good_cutoff
    and 0.0 <= bad_share < 0.5
    and is_table(rows)
    and rows[0].size < core.size(rows.size, bad_share)
}

spec fn is_table(rows: [List<F64>]) -> Bool {
  rows.size > 0 and rows[0].size > 0 and every row in rows {
    row.size == rows[0].size and every value in row { value.is_finite() }
  }
}

// Whether fitting the reported core afresh gives just the numbers that were reported.
spec fn Report.describes_its_core(self, table: ClearedTable) -> Bool {
  shape = Shape(table, @core)
  inflation = calibration_of(table, @core).inflation()
  identical(@center, shape.moments.center())
    and identical(@covariance, shape.moments.covariance(inflation))
    and identical(@planes, shape.planes())
    and identical(
      @distances,
      shape.squared_distances(table.values).map(square => (square / inflation).sqrt()),
    )
    and identical(@log_determinants.last(), some(shape.log_determinant()))
}

// Whether each outlier's suspects go by the reported cutoff, and by a fresh fit of the reported
// core.
spec fn Report.names_its_suspects(self, table: ClearedTable) -> Bool {
  marginals = Marginals(Shape(table, @core), calibration_of(table, @core).inflation())
  every each in @outliers {
    suspects.are_named_exactly(each.suspects, marginals.candidates(table.values, each.row), @cutoff)
  }
}

spec fn calibration_of(table: ClearedTable, kept: [Int]) -> Calibration {
  Calibration {
    row_count: table.values.row_count,
    core_size: kept.size,
    dimensions: Shape(table, kept).cholesky.free_columns.size,
  }
}

// Whether the rows past their cutoffs are each listed once, with their distances, and no others
// are.
spec fn are_flagged_exactly(flagged: [Outlier], distances: [F64], cutoffs: [F64]) -> Bool {
  cutoffs.size == distances.size
    and (every row, distance in distances {
      (distance > cutoffs[row]) == flagged.any(each => each.row == row)
    })
    and (every each in flagged {
      0 <= each.row < distances.size and each.distance == distances[each.row]
    })
    and every i in 1..flagged.size { flagged[i - 1].row < flagged[i].row }
}
