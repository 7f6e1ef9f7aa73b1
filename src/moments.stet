// The mean and covariance of some rows of a table.
import math
import ./matrix { Matrix, block_size }

// Each column is measured in a unit of its own, in which the rows' values are under 2, so that no
// sum or square overflows. A unit is a power of two, so dividing by it doesn't round.
pub data Moments {
  units: List<F64>,
  mean: List<F64>,
  // How far each column's farthest value is from its mean.
  reach: List<F64>,
  // The columns of a triangle whose cross products are the covariance.
  root: List<List<F64>>,
}

pub fn Moments.new(table: Matrix, rows: [Int]) -> Moments {
  require rows.size >= 2

  width = table.columns.size
  var moments = Moments {
    units: [],
    mean: [],
    reach: [],
    root: List.filled(width, List.filled(width, 0.0)),
  }

  for column in table.columns {
    var values = rows.map(row => column[row])
    unit = unit_for(values)
    for edit value in values { value /= unit }
    mean = mean_of(values)
    moments.units.push(unit)
    moments.mean.push(mean)
    moments.reach.push(reach_from(mean, values))
  }

  for block in rows.chunks(block_size) {
    deviations = moments.deviations(table, block)
    matrix.fold_into_triangle(edit moments.root, deviations)
  }

  for edit column in moments.root {
    for edit entry in column { entry /= F64(rows.size - 1).sqrt() }
  }

  moments
}

// Returns how far the rows are from the mean, as a list for each column, in that column's unit.
pub fn Moments.deviations(self, table: Matrix, rows: [Int]) -> List<List<F64>> {
  List.filled_by(@units.size, column => {
    values = table.columns[column]
    (unit, mean) = (@units[column], @mean[column])
    rows.map(row => values[row] / unit - mean)
  })
}

// Returns how far a value is from its column's mean, in that column's unit.
pub fn Moments.deviation_of(self, column: Int, value: F64) -> F64 {
  value / @units[column] - @mean[column]
}

// Turns a deviation back into a value in the table's own units.
pub fn Moments.value_at(self, column: Int, deviation: F64) -> F64 {
  (@mean[column] + deviation) * @units[column]
}

// Returns a column's standard deviation, in its unit.
pub fn Moments.spread(self, column: Int) -> F64 { matrix.length(@root[column]) }

// Returns the mean in the table's own units.
pub fn Moments.center(self) -> List<F64> {
  List.filled_by(@units.size, column => @mean[column] * @units[column])
}

// Returns `factor` times the sample covariance, in the table's own units.
pub fn Moments.covariance(self, factor: F64) -> List<List<F64>> {
  matrix.cross_products(List.filled_by(@units.size, column => {
    @root[column].map(entry => entry * factor.sqrt() * @units[column])
  }))
}

fn reach_from(origin: F64, values: [F64]) -> F64 {
  var largest = 0.0
  for value in values {
    difference = (value - origin).abs()
    if difference > largest { largest = difference }
  }

  largest
}

fn unit_for(values: [F64]) -> F64 {
  (_, exponent) = reach_from(0.0, values).frexp()
  F64(0.5).ldexp(exponent)
}

// The second pass takes out the rounding of the first, so equal values get exactly their own mean.
fn mean_of(values: [F64]) -> F64 {
  rough = math.sum(values) / F64(values.size)
  rough + math.sum_of(values, value => value - rough) / F64(values.size)
}
