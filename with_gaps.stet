// Checks a table that has missing values.

part of outliers

// The same as `find`, for a table in which any value may be missing. The fit is `find`'s for the
// complete rows alone, and each other row is measured by the columns that it has. So a count's
// cutoff comes from the complete rows, and other rows that pass it are flagged on top of the count.
pub fn find_with_gaps(
  rows: [List<F64?>],
  bad_share: F64,
  cutoff: Cutoff = :false_alarm_rate(0.025),
) -> Report fails Problem {
  claim if succeeds { result.distances.size == rows.size }
  claim if succeeds {
    are_flagged_exactly(result.outliers, result.distances, result.cutoffs)
  }

  claim if succeeds and cutoff is :distance(given) {
    every each in result.cutoffs { each == given }
  }

  claim if succeeds and cutoff is :count(_) {
    every each in result.cutoffs { identical(each, result.cutoff) }
  }

  // Rows with gaps change neither the fit nor any other row's results.
  claim if succeeds {
    result.extends(
      find(values_of(rows, rows_where(rows, is_complete: true)), bad_share, cutoff),
      rows_where(rows, is_complete: true),
    )
  }

  claim if succeeds {
    spec complete_values = values_of(rows, rows_where(rows, is_complete: true))
    spec (fit, limits) = refit(complete_values, find(complete_values, bad_share, cutoff), cutoff)
    result.judges_its_gaps(rows, fit, limits)
  }

  check_settings(bad_share, cutoff)
  check_cells(rows, cell => cell is some(value) and not value.is_finite())
  complete = rows_where(rows, is_complete: true)
  if complete.size < rows.size and core.size(complete.size, bad_share) <= rows[0].size {
    fail :too_few_complete_rows(Shortage { complete_rows: complete.size, column: most_gaps(rows) })
  }

  values = values_of(rows, complete)
  report = find(values, bad_share, cutoff)
  if complete.size == rows.size { return report }

  (fit, limits) = refit(values, report, cutoff)

  // This is the fit that the claim names. Saying so saves a long search.
  prove identical((fit, limits), refit(values, find(values, bad_share, cutoff), cutoff))
  report.widened(rows, complete, fit, limits)
}

// Fits a report's core afresh, and works out the cutoffs for rows with gaps.
fn refit(values: [List<F64>], report: Report, cutoff: Cutoff) -> (Fit, List<F64>) {
  claim if cutoff is :distance(given) {
    every each in result.1 { identical(each, given) }
  }

  claim if cutoff is :count(_) {
    every each in result.1 { identical(each, report.cutoff) }
  }

  table = cleared_table(values)
  shape = Shape(table, report.core)
  calibration = Calibration {
    row_count: values.size,
    core_size: report.core.size,
    dimensions: shape.dimensions(),
  }

  limits = cutoff.by_dimensions(calibration, report.cutoff)
  (Fit { table, shape, inflation: calibration.inflation() }, limits)
}

// Returns the cutoff of a row with gaps, for each number of dimensions that it could have.
fn Cutoff.by_dimensions(self, calibration: Calibration, complete_cutoff: F64) -> List<F64> {
  parallel.map(numbers_below(calibration.dimensions + 1), kept => match self {
    :false_alarm_rate(rate) => calibration.cutoff_with_gaps(rate, kept)
    :distance(given) => given
    :count(_) => complete_cutoff
  })
}

// Turns the report on the complete rows into one on the whole table. `limits` has the cutoff of a
// row with gaps for each number of dimensions.
fn Report.widened(self, rows: [List<F64?>], complete: [Int], fit: Fit, limits: [F64]) -> Report {
  proved require are_rows_where(complete, rows, is_complete: true), @distances.size == complete.size
  proved require identical(@cutoffs, List.filled(complete.size, @cutoff))
  proved require are_flagged_exactly(@outliers, @distances, @cutoffs)

  claim result.distances.size == rows.size
  claim are_flagged_exactly(result.outliers, result.distances, result.cutoffs)
  claim every each in result.cutoffs {
    identical(each, @cutoff) or limits.any(limit => identical(each, limit))
  }

  claim result.extends(self, complete)
  claim result.judges_its_gaps(rows, fit, limits)

  incomplete = rows_where(rows, is_complete: false)
  measured = parallel.map(incomplete, row => fit.measure(row, rows[row]))
  var distances = List.filled(rows.size, 0.0), cutoffs = List.filled(rows.size, @cutoff)
  scatter(edit distances, complete, @distances)
  scatter(edit distances, incomplete, measured.map(each => each.distance))
  scatter(edit cutoffs, incomplete, measured.map(each => limits[each.dimensions]))

  renumbered = @outliers.map(each => Outlier { ..each, row: complete[each.row] })
  far_rows = incomplete.filter(row => distances[row] > cutoffs[row])
  added = parallel.map(far_rows, row => Outlier {
    row,
    distance: distances[row],
    contributions: fit.contributions(rows[row]),
    suspects: suspects.among(fit.candidates(rows[row]), cutoffs[row]),
  })

  // Each far row is in one of the two lists.
  prove every row in far_rows { added.any(each => each.row == row) }
  prove every row in complete {
    if distances[row] > cutoffs[row] { renumbered.any(each => each.row == row) }
  }

  prove every row, distance in distances {
    if distance > cutoffs[row] {
      renumbered.any(each => each.row == row) or added.any(each => each.row == row)
    }
  }

  Report {
    ..self,
    core: @core.map(at => complete[at]),
    distances,
    cutoffs,
    outliers: merged(renumbered, added),
    estimates: all_estimates(measured),
  }
}

fn all_estimates(measured: [gaps.Measured]) -> List<Estimate> {
  claim every row in measured {
    every each in row.estimates { result.any(listed => identical(listed, each)) }
  }

  claim every listed in result {
    measured.any(row => row.estimates.any(each => identical(listed, each)))
  }

  measured.flat_map(row => row.estimates)
}

// Puts each value in its row's place.
fn scatter(edit target: List<F64>, rows: [Int], values: [F64]) {
  proved require are_rising(rows), core.is_core(rows, values.size, target.size)

  claim target.size == (old target).size
  claim every at, row in rows { identical(target[row], values[at]) }
  claim every row, value in old target { rows.has(row) or identical(target[row], value) }

  for at, row in rows { target[row] = values[at] }
}

// Joins two lists of different rows, in row order.
fn merged(first: [Outlier], second: [Outlier]) -> List<Outlier> {
  proved require every j in 0..first.size {
    every i in 0..j { first[i].row < first[j].row }
  }

  proved require every j in 0..second.size {
    every i in 0..j { second[i].row < second[j].row }
  }

  proved require every a in first {
    every b in second { a.row != b.row }
  }

  claim every i in 1..result.size { result[i - 1].row < result[i].row }
  claim every each in first { result.any(listed => identical(listed, each)) }
  claim every each in second { result.any(listed => identical(listed, each)) }
  claim every listed in result {
    first.any(each => identical(listed, each)) or second.any(each => identical(listed, each))
  }

  (first + second).sorted_by(each => each.row)
}

fn has_gaps(values: [F64?]) -> Bool { values.any(value => value is none) }

// Returns the complete rows, or else the others.
fn rows_where(rows: [List<F64?>], is_complete: Bool) -> List<Int> {
  claim are_rows_where(result, rows, is_complete)

  numbers_below(rows.size).filter(row => has_gaps(rows[row]) != is_complete)
}

fn values_of(rows: [List<F64?>], complete: [Int]) -> List<List<F64>> {
  claim result.size == complete.size
  claim every at, row in complete {
    result[at].size == rows[row].size
      and every column, value in result[at] { identical(some(value), rows[row][column]) }
  }

  complete.map(row => rows[row].map(value => value else panic("the row is complete")))
}

// Returns the column with the most gaps, and at a tie the earlier.
fn most_gaps(rows: [List<F64?>]) -> Int {
  counts = List.filled_by(rows[0].size, column => rows.count(values => values[column] is none))
  counts.find_min_by(count => -count) else panic("a table has a column")
}

spec fn are_rows_where(chosen: [Int], rows: [List<F64?>], is_complete: Bool) -> Bool {
  are_rising(chosen)
    and (every row in chosen { 0 <= row < rows.size and has_gaps(rows[row]) != is_complete })
    and every row, values in rows { has_gaps(values) == is_complete or chosen.has(row) }
}

spec fn are_rising(rows: [Int]) -> Bool {
  every j in 0..rows.size {
    every i in 0..j { rows[i] < rows[j] }
  }
}

// Whether this has the same fit as a report on the complete rows alone, and the same results for
// those rows.
spec fn Report.extends(self, alone: Report, complete: [Int]) -> Bool {
  identical(@center, alone.center)
    and identical(@covariance, alone.covariance)
    and identical(@planes, alone.planes)
    and identical(@log_determinants, alone.log_determinants)
    and identical(@cutoff, alone.cutoff)
    and @core.size == alone.core.size
    and (every i, at in alone.core { @core[i] == complete[at] })
    and (every at, row in complete {
      identical(@distances[row], alone.distances[at]) and identical(@cutoffs[row], alone.cutoff)
    })
    and every each in alone.outliers {
      @outliers.any(
        listed => listed.row == complete[each.row]
          and identical(listed.contributions, each.contributions)
          and identical(listed.suspects, each.suspects)
      )
    }
}

// Whether each row with gaps is judged by the fit and its own values, and nothing else.
spec fn Report.judges_its_gaps(self, rows: [List<F64?>], fit: Fit, limits: [F64]) -> Bool {
  (every row, values in rows {
    if has_gaps(values) {
      measured = fit.measure(row, values)
      identical(@distances[row], measured.distance)
        and identical(some(@cutoffs[row]), limits.get(measured.dimensions))
        and every each in measured.estimates { @estimates.any(listed => identical(listed, each)) }
    }
  })
    and (every listed in @estimates {
      rows.get(listed.row) is some(values)
        and has_gaps(values)
        and fit.measure(listed.row, values).estimates.any(each => identical(listed, each))
    })
    and every each in @outliers {
      values = rows[each.row]
      if has_gaps(values) {
        identical(each.contributions, fit.contributions(values))
          and suspects.are_named_exactly(each.suspects, fit.candidates(values), @cutoffs[each.row])
      }
    }
}
