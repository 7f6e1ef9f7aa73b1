// The Cholesky factor of a core's covariance, which is built one column at a time. A column that
// earlier ones determine is left out, and the others are called free.
//
// Everything here is in the units of the core's moments.
import math
import ./matrix { add_scaled }
import ./moments { Moments }

pub type Cholesky {
  pub readonly free_columns: List<Int> = [],
  // The diagonal of the inverse of their covariance, with 0 for a column that isn't free.
  pub readonly inverse_variances: List<F64>,
  // The factor's rows, each up to its diagonal.
  triangle: List<List<F64>> = [],
  // An orthonormal basis for the free columns of the moments' root.
  basis: List<List<F64>> = [],
}

// A column, split into the part that the free columns explain and the part that they don't.
pub type Split {
  pub readonly column: Int,
  // The normal of the plane that best predicts the column from them.
  pub readonly normal: List<F64>,
  // The standard deviation of what they leave unexplained.
  pub readonly thickness: F64,
  along: List<F64>,
  across: List<F64>,
}

// Starts with none of a table's columns.
pub fn Cholesky.new(width: Size) -> Cholesky {
  Cholesky { inverse_variances: List.filled(width, 0.0) }
}

pub fn Cholesky.split(self, moments: Moments, column: Int) -> Split {
  (along, across) = split_by_basis(moments.root[column], @basis)
  var normal = @solve_transposed(along.map(amount => -amount))
  normal[column] = 1.0
  Split { column, normal, thickness: matrix.length(across), along, across }
}

// Makes the column that was just split a free one.
pub fn Cholesky.add(edit self, split: Split) {
  @free_columns.push(split.column)
  for j, weight in split.normal { @inverse_variances[j] += (weight / split.thickness).powi(2) }
  @triangle.push(split.along + [split.thickness])
  @basis.push(split.across.map(entry => entry / split.thickness))
}

// A free column has some thickness. A NaN would compare as no tighter, and quietly end refinement.
pub type LogVolume = F64 where it.is_finite()

// Returns the log of the determinant of the free columns' covariance, in the table's own units.
pub fn Cholesky.log_volume(self, moments: Moments) -> LogVolume {
  var total = 0.0
  for k, column in @free_columns { total += @triangle[k][k].ln() + moments.units[column].ln() }
  2.0 * total
}

// Measures a block of rows by the free columns alone, and adds their squared distances to
// `squares`.
pub simd fn Cholesky.measure(self, take block: List<List<F64>>, edit squares: [F64]) {
  @whiten(edit block)
  for column in @free_columns {
    for i, value in block[column] { squares[i] += value * value }
  }

  // The values are finite, so a NaN comes from a row so far out that its terms overflowed.
  for edit square in squares {
    if square.is_nan() { square = F64.infinity() }
  }
}

// Returns one row's whitened deviations, whose squares add up to its squared distance.
pub fn Cholesky.whitened(self, deviations: [F64]) -> List<F64> {
  var whitened = List.filled(@free_columns.size, 0.0)
  for k, column in @free_columns {
    explained = math.dot(@triangle[k][..k], whitened[..k])
    whitened[k] = (deviations[column] - explained) / @triangle[k][k]
  }

  whitened
}

// Returns what one unit of each column adds to a row's whitened deviations.
pub fn Cholesky.whitened_axes(self) -> List<List<F64>> {
  var block = matrix.identity(@width())
  @whiten(edit block)
  List.filled_by(block.size, j => @free_columns.map(column => block[column][j]))
}

// Multiplies a row's deviations by the inverse of the free columns' covariance.
pub fn Cholesky.apply_inverse(self, deviations: [F64]) -> List<F64> {
  var block = matrix.as_block(deviations)
  @whiten(edit block)
  @solve_transposed(@free_columns.map(column => block[column][0]))
}

fn Cholesky.width(self) -> Size { @inverse_variances.size }

// Turns the free columns' deviations into ones that are uncorrelated and have variance 1.
simd fn Cholesky.whiten(self, edit block: [List<F64>]) {
  for k, column in @free_columns {
    var values = replace(edit block[column], [])
    for i in 0..k {
      add_scaled(edit values, -@triangle[k][i], block[@free_columns[i]])
    }

    thickness = @triangle[k][k]
    for edit value in values { value /= thickness }
    block[column] = values
  }
}

// Solves a system whose matrix is the factor's transpose. The answer has an entry for every column,
// which is 0 unless that column is free.
fn Cholesky.solve_transposed(self, take known: List<F64>) -> List<F64> {
  var solution = List.filled(@width(), 0.0)
  for k, column in reverse @free_columns {
    solution[column] = known[k] / @triangle[k][k]
    add_scaled(edit known[..k], -solution[column], @triangle[k][..k])
  }

  solution
}

// Returns a vector's coordinates along an orthonormal basis, and the part of it that's left over.
fn split_by_basis(take vector: List<F64>, basis: [List<F64>]) -> (List<F64>, List<F64>) {
  var along = List.filled(basis.size, 0.0)

  // When little is left over, one pass doesn't leave it at right angles to the basis.
  for _ in 0..2 {
    for k, direction in basis {
      amount = math.dot(direction, vector)
      along[k] += amount
      add_scaled(edit vector, -amount, direction)
    }
  }

  (along, vector)
}
