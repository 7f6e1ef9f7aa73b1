// Judges rows with gaps by a fit that they had no part in.
import ./balances { ClearedTable }
import ./contributions { Contribution }
import ./numbering { numbers_below }
import ./shape { Shape }
import ./struck { Struck }
import ./suspects { Suspect }

// `table` has the complete rows, and `inflation` is what the core's covariance is multiplied by.
pub data Fit { table: ClearedTable, shape: Shape, inflation: F64 }

// What the value in a gap should be.
pub data Estimate { row: Int, column: Int, value: F64 }

pub data Measured {
  distance: F64,
  // How many of the row's values the planes leave free.
  dimensions: Size,
  // One for each gap, in column order, unless the row is infinitely far.
  estimates: List<Estimate>,
}

// `row` is the row's number in its table.
pub fn Fit.measure(self, row: Int, values: [F64?]) -> Measured {
  claim every each in result.estimates { each.row == row }
  claim result.estimates.map(each => each.column)
    == if result.distance.is_finite() { missing_columns(values) } else { [] }

  (missing, deviations) = (missing_columns(values), @cleared_deviations(values))
  rest = Struck(@shape, missing, deviations)
  filled = rest.fill(deviations)
  distance = @distance_for(rest.squared_distance(deviations, filled))
  estimates = if not distance.is_finite() {
    []
  } else {
    missing.map(column => {
      Estimate { row, column, value: @shape.moments.value_at(column, filled.deviations[column]) }
    })
  }

  Measured { distance, dimensions: rest.dimensions(), estimates }
}

// Shares go by the planes as they'd be written for the row's columns. A row that's far only by what
// those lose in rounding has no terms there, so it gets the ones that it was measured by.
pub fn Fit.contributions(self, values: [F64?]) -> List<Contribution> {
  (missing, deviations) = (missing_columns(values), @cleared_deviations(values))
  exact = Struck(@shape, missing, deviations)
  is_off = not exact.broken_normals(deviations).is_empty()
  found = @shares(Struck.as_written(@shape, missing), deviations, is_off)
  if found.is_empty() { @shares(exact, deviations, is_off) } else { found }
}

fn Fit.shares(self, rest: Struck, deviations: [F64], is_off: Bool) -> List<Contribution> {
  if is_off {
    return contributions.of_planes(rest.broken_normals(deviations), deviations)
  }

  scaled = contributions.direction(deviations)
  (weights, inverse_variances) = rest.apply_inverse(scaled)
  contributions.of_distance(@shape.moments, scaled, weights, inverse_variances)
}

// Returns the row's distance without each column that it has, and the value that it should have
// there.
pub fn Fit.candidates(self, values: [F64?]) -> List<Suspect> {
  claim suspects.are_in_column_order(result)
  claim every each in result { values.get(each.column) is some(some(_)) }
  claim every column, value in values { value is none or result.any(each => each.column == column) }

  // The planes are chosen as for a row at the center, so that a struck value makes no difference.
  rest = Struck(@shape, missing_columns(values), List.filled(values.size, 0.0))
  deviations = @cleared_deviations(values)
  given = numbers_below(values.size).filter(j => values[j] is not none)
  suspects.with_exact_ties(
    given.map(column => @candidate((copy rest).without(column), copy deviations, column))
  )
}

fn Fit.candidate(self, rest: Struck, take deviations: List<F64>, column: Int) -> Suspect {
  claim result.column == column

  deviations[column] = 0.0
  filled = rest.fill(deviations)
  Suspect {
    column,
    distance: @distance_for(rest.squared_distance(deviations, filled)),
    expected: @shape.moments.value_at(column, filled.deviations[column]),
  }
}

fn Fit.distance_for(self, square: F64) -> F64 { (square / @inflation).sqrt() }

// Returns a row's deviations from the mean, once its balances are cleared. A gap's is 0.
fn Fit.cleared_deviations(self, values: [F64?]) -> List<F64> {
  // A balance may have its rounding from a value that's missing, so the center stands in for that.
  center = @shape.moments.center()
  var row = List.filled_by(values.size, column => values[column] else center[column])
  balances.clear_row(edit row, @table.balances)
  List.filled_by(values.size, column => {
    if values[column] is none { 0.0 } else { @shape.moments.deviation_of(column, row[column]) }
  })
}

fn missing_columns(values: [F64?]) -> List<Int> {
  numbers_below(values.size).filter(column => values[column] is none)
}
