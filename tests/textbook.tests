// Reports on tables of many kinds and shapes, set beside the textbook's formulas.
import outliers { Report, find }
import random
import ../src/plain
import ../src/samples { Kind }
import ./reports { miss }

// Returns the values in the columns that no plane determines.
fn Report.free_part(self, row: [F64]) -> List<F64> {
  samples.first_rows(row.size)
    .filter(column => @planes.all(plane => plane.column != column))
    .map(column => row[column])
}

// A sample row is on a plane or well off it, so this doesn't have to trust the reported tolerance.
fn Report.is_near_planes(self, row: [F64]) -> Bool {
  @planes.all(plane => {
    sizes = List.filled_by(row.size, j => {
      plane.coefficients[j].abs() * (row[j].abs() + @covariance[j][j].sqrt())
    })

    miss(plane, row) <= 1e-11 * plain.total(sizes)
  })
}

fn Report.inner_variance(self) -> F64 {
  plain.inner_variance(F64(@core.size) / F64(@distances.size), @center.size - @planes.size)
}

fn check_moments(report: Report, kept: [List<F64>]) {
  (center, spread, inner) = (plain.mean(kept), plain.covariance(kept), report.inner_variance())
  sizes = List.filled_by(center.size, j => center[j].abs() + spread[j][j].sqrt())
  expect report.center.size == center.size and report.covariance.size == center.size
  for i, size in sizes {
    expect report.center[i].is_near(center[i], 1e-13 * size)
    for j, other_size in sizes {
      expect (report.covariance[i][j] * inner).is_near(spread[i][j], 1e-13 * size * other_size)
    }
  }
}

fn check_report(report: Report, rows: [List<F64>]) {
  check_moments(report, report.core.map(row => rows[row]))

  kept = report.core.map(row => report.free_part(rows[row]))
  (center, spread, inner) = (plain.mean(kept), plain.covariance(kept), report.inner_variance())
  rounding = plain.rounding(center, spread)
  for row, values in rows {
    if report.is_near_planes(values) {
      square = inner * plain.total(plain.distance_terms(report.free_part(values), center, spread))
      expect report.distances[row].powi(2).is_near(square, rounding * (1.0 + square))
    } else {
      expect report.distances[row] == F64.infinity()
    }
  }

  // No row that's left out is nearer than the core's farthest, beyond rounding.
  edge = report.core.map(row => report.distances[row]).max() else panic("a core has rows")
  for row, distance in report.distances {
    expect distance >= edge * (1.0 - rounding) or report.core.has(row)
  }

  reached = report.log_determinants[report.log_determinants.size - 1]
  if report.planes.is_empty() {
    expect reached.is_near(plain.log_determinant(kept), rounding)
  } else {
    expect reached == -F64.infinity()
  }
}

test "a report describes a core of the nearest rows, in any small table" (kind: Kind, seed: u32) {
  var rng = random.new(Int(seed) + 2)
  (width, percent) = (1 + rng.below(6), rng.below(50))
  rows = samples.of_kind(kind, seed, 2 * width + rng.below(40), width)
  report = find(rows, F64(percent) / 100.0)
  expect report.core.size == rows.size - rows.size * percent / 100
  check_report(report, rows)
}

test "a report matches the textbook's in tables at the edges of how the work is divided" {
  (row_count, width, bad_share) = each(
    (2, 1, 0.0),       // The smallest table.
    (9, 4, 0.49),      // The smallest core for its width.
    (256, 3, 0.0),     // One whole block of rows.
    (513, 2, 0.4999),  // One row past a block, in both the table and the core.
    (2001, 2, 0.25),   // Long enough for a start to take a sample.
    (60, 17, 0.2),     // Wider than any vector instruction.
  )

  rows = samples.of_kind(each(Kind.all), 1, row_count, width)
  check_report(find(rows, bad_share), rows)
}

test "a report matches the textbook's in a table whose center is 35,000 times its spread" {
  var rows = List<List<F64>>.filled(18, [0.007])
  rows[17] = [0.006999147554442976]
  report = find(rows, 0.0)
  check_report(report, rows)
  expect report.distances[0].powi(2).is_near(1.0 / 18.0, 1e-12)
}

// The spacing widens so gently that the core, which starts around the median, creeps down to row 0.
test "a refinement of over 80 steps runs to its end, and reports each determinant on the way" {
  rows = List.filled_by(400, row => List.filled(1, F64(row).pow(1.05)))
  median = (rows[199][0] + rows[200][0]) / 2.0
  ranked = samples.first_rows(400).sorted_by(row => (rows[row][0] - median).abs())
  cores = plain.refinement(rows, ranked[..204].sorted())
  expected = cores.map(core => plain.log_determinant(core.map(row => rows[row])))

  report = find(rows, 0.49)
  expect report.core == samples.first_rows(204) and cores.size > 80
  expect plain.are_near(report.log_determinants, expected, 1e-13)
}
