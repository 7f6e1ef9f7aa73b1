// Measures a complete row with each of its columns struck out in turn, to find its suspects.
//
// struck.stet would give the same distances, but it whitens the whole row again for each column.
// This is set up once for a fit, and shares its sums among the columns, so that all of them cost
// about as much as one. gaps.tests compares the two, so keep them apart.
import math
import ./matrix { Matrix, add_scaled }
import ./numbering { numbers_below }
import ./rounding
import ./shape { Shape }
import ./suspects { Suspect }

// The lists have an entry for each column, in the units of the shape's moments.
pub type Marginals {
  shape: Shape,
  // What the core's covariance is multiplied by.
  inflation: F64,
  // What one unit of the column adds to a row's whitened deviations.
  axes: List<List<F64>>,
  // The column's weight in each plane, and the size of that weight.
  weights: List<List<F64>>,
  weight_sizes: List<List<F64>>,
  // The plane that best says what the column's value has to be, if any does.
  pins: List<Int?>,
}

pub fn Marginals.new(shape: Shape, inflation: F64) -> Marginals {
  axes = shape.cholesky.whitened_axes()
  weights = List.filled_by(axes.size, j => shape.constraints.map(each => each.normal[j]))
  Marginals {
    shape,
    inflation,
    pins: List.filled_by(axes.size, j => find_pin(shape, j)),
    weight_sizes: weights.map(column => column.map(weight => weight.abs())),
    axes,
    weights,
  }
}

// A plane says nothing about a column if the other free columns can stand in for it.
fn find_pin(shape: Shape, column: Int) -> Int? {
  planes = shape.constraints
  numbers_below(planes.size)
    .filter(
      k => rounding.is_needed(
        planes[k].normal[column],
        shape.cholesky.inverse_variances[column],
        planes[k].allowed_rounding,
      )
    )
    .min_by(k => planes[k].tolerance / planes[k].normal[column].abs())
}

// Returns the row's distance without each column, and the value that it should have there. The
// distance is infinite if the other values still break an equation.
pub fn Marginals.candidates(self, table: Matrix, row: Int) -> List<Suspect> {
  claim result.size == table.columns.size
  claim every column, each in result { each.column == column }

  nearest = @nearest(table, row)
  suspects.with_exact_ties(List.filled_by(nearest.size, column => Suspect {
    column,
    distance: (nearest[column].square / @inflation).sqrt(),
    expected: @shape.moments.value_at(column, nearest[column].deviation),
  }))
}

// The least squared distance that a row can get by changing one column, and where it gets that.
data Nearest { square: F64, deviation: F64 }

fn Marginals.nearest(self, table: Matrix, row: Int) -> List<Nearest> {
  deviations = @shape.moments.deviations(table, [row]).flatten()
  var whitened = sums_of_others(@axes, deviations)
  misses = sums_of_others(@weights, deviations)
  sizes = sums_of_others(@weight_sizes, deviations.map(deviation => deviation.abs()))
  List.filled_by(table.columns.size, j => @nearest_by(j, edit whitened[j], misses[j], sizes[j]))
}

// Takes what the other columns add up to: the whitened deviations, and each plane's miss and the
// size of its terms.
fn Marginals.nearest_by(
  self,
  column: Int,
  edit whitened: [F64],
  misses: [F64],
  sizes: [F64],
) -> Nearest {
  (axis, weights) = (@axes[column][..], @weights[column][..])
  var value = 0.0, leeway = 0.0
  if @pins[column] is some(pin) {
    value = -misses[pin] / weights[pin]
    leeway = @shape.constraints[pin].tolerance / weights[pin].abs()
    add_scaled(edit whitened, value, axis)
  } else {
    // With a thin core, one pass leaves too much rounding.
    for _ in 0..2 {
      step = -math.dot(whitened, axis) / math.dot(axis, axis)
      value += step
      add_scaled(edit whitened, step, axis)
    }
  }

  // The values are finite, so a NaN comes from terms that overflowed.
  square = math.dot(whitened, whitened)
  unreachable = Nearest { square: F64.infinity(), deviation: value }
  if square.is_nan() { return unreachable }
  for k, constraint in @shape.constraints {
    term = weights[k] * value
    miss = (misses[k] + term).abs() - weights[k].abs() * leeway
    if not constraint.holds(miss, sizes[k] + term.abs(), square) { return unreachable }
  }

  Nearest { square, deviation: value }
}

// Returns a weighted sum of the vectors, with each left out in turn. Taking one back out of the
// whole sum would leave its rounding behind, and that of a wild value would drown the rest.
fn sums_of_others(vectors: [List<F64>], amounts: [F64]) -> List<List<F64>> {
  var sums = List<List<F64>>(), before = List.filled(vectors[0].size, 0.0), after = copy before
  for j, vector in vectors {
    sums.push(before)
    add_scaled(edit before, amounts[j], vector)
  }

  for j, vector in reverse vectors {
    add_scaled(edit sums[j], 1.0, after)
    add_scaled(edit after, amounts[j], vector)
  }

  sums
}
