// Measures a row with gaps, and says what their values should be.
//
// Striking columns out of a covariance gives the same distance as giving the row the values there
// that bring it nearest. So the one fit serves for any gaps, and for a flat core too.
//
// This strikes out any set of columns, and is set up anew for each row. marginals.stet is a faster
// way to strike out just one, for a complete row. gaps.tests compares the two, so keep them apart.
import math
import ./combined { Combined }
import ./matrix { add_scaled, add_scaled_sparse }
import ./numbering { numbers_below }
import ./shape { Shape }

// A shape with some columns struck out. Everything here is in the units of its moments, and a row
// is given by its deviations from the mean, with 0 in each struck column.
pub type Struck {
  shape: read Shape,
  // The planes that still hold among the other columns.
  planes: List<Combined>,
  // One for each struck column.
  moves: List<Move> = [],
}

// A row with its struck columns filled in.
pub data Filled { deviations: List<F64>, whitened: List<F64> }

// The way that a row moves with one struck column, while those that were struck earlier keep their
// best values.
data Move {
  column: Int,
  axis: Filled,
  // The plane that says how far to move. If none does, the row moves to where it's nearest.
  pin: Combined?,
  // What one unit of the move adds to `pull`.
  pull_per_unit: F64,
}

// Of the planes that could fix a column, this uses the one that's most exact for the given row.
pub fn Struck.new(shape: Shape, missing: [Int], row: [F64]) -> Struck {
  Struck.by(shape, missing, (plane, weight) => {
    plane.sum.allowance(plane.size_in_parts(row, shape)) / weight.abs()
  })
}

// This uses the earliest, which leaves the planes as a fit to the other columns would write them.
// Each then gives one column in terms of earlier ones that no plane determines.
pub fn Struck.as_written(shape: Shape, missing: [Int]) -> Struck {
  Struck.by(shape, missing, (plane, _) => F64(plane.sum.column))
}

fn Struck.by(shape: Shape, missing: [Int], rank: fn(Combined, F64) -> F64) -> Struck {
  var struck = Struck { shape, planes: shape.constraints.map(plane => Combined(plane)) }

  // A plane's own column is its last. If that's missing, the plane is combined with no other.
  for column in reverse missing { struck.strike(column, rank) }
  struck
}

// Strikes out one more column, for a row that's near the center.
pub fn Struck.without(take self, column: Int) -> Struck {
  @strike(column, (plane, weight) => plane.sum.tolerance / weight.abs())
  self
}

// `rank` takes a plane and the column's weight in it, and is least for the one to use.
fn Struck.strike(edit self, column: Int, rank: fn(Combined, F64) -> F64) {
  axis = @axis(column)
  weights = @planes.map(plane => plane.sum.miss(axis.deviations))
  inverse_variance = math.dot(axis.whitened, axis.whitened)
  best = numbers_below(weights.size)
    .filter(k => @planes[k].fixes(weights[k], inverse_variance))
    .min_by(k => rank(@planes[k], weights[k]))

  some(at) = best else {
    @moves.push(Move { column, axis, pin: none, pull_per_unit: inverse_variance })
    return
  }

  // The other planes hold without this column, once the pin has been put in for it.
  pin = copy @planes[at]
  for k, weight in weights {
    if k == at or not @planes[k].fixes(weight, inverse_variance) { continue }
    @planes[k] = @planes[k].plus(-weight / weights[at], pin, @shape)
  }

  _ = @planes.remove(at)
  @moves.push(Move { column, axis, pin, pull_per_unit: weights[at] })
}

// Returns what one unit of a column that isn't struck adds to a filled row.
fn Struck.axis(self, column: Int) -> Filled {
  var unit = List.filled(@shape.moments.units.size, 0.0)
  unit[column] = 1.0
  @fill(unit)
}

// Returns how many of the other columns the planes leave free.
pub fn Struck.dimensions(self) -> Size { @shape.moments.units.size - @moves.size - @planes.size }

// Gives the struck columns the values that bring a row nearest, as far as the planes allow.
pub fn Struck.fill(self, take row: List<F64>) -> Filled {
  var filled = Filled { deviations: row, whitened: [] }

  // With a thin core, one pass leaves too much rounding.
  for _ in 0..2 {
    filled.whitened = @shape.cholesky.whitened(filled.deviations)
    for move in @moves {
      amount = -move.pull(filled) / move.pull_per_unit
      add_scaled(edit filled.whitened, amount, move.axis.whitened)
      add_scaled_sparse(edit filled.deviations, amount, move.axis.deviations)
    }
  }

  filled
}

// This is 0 once the move's column has its best value.
fn Move.pull(self, row: Filled) -> F64 {
  if @pin is some(plane) {
    plane.sum.miss(row.deviations)
  } else {
    math.dot(row.whitened, @axis.whitened)
  }
}

// Takes a row before and after it's filled. Its squared distance is infinite if it's off a plane.
pub fn Struck.squared_distance(self, row: [F64], filled: Filled) -> F64 {
  square = @square_within(filled)
  if @planes.all(plane => @is_on(plane, row, filled, square)) { square } else { F64.infinity() }
}

// Returns the normals of the planes that a row is off.
pub fn Struck.broken_normals(self, row: [F64]) -> List<List<F64>> {
  filled = @fill(row)
  square = @square_within(filled)
  @planes.filter(plane => not @is_on(plane, row, filled, square)).map(plane => plane.sum.normal)
}

// Multiplies a row by the inverse of the covariance of the columns that are left free. It also
// returns that inverse's diagonal.
pub fn Struck.apply_inverse(self, row: [F64]) -> (List<F64>, List<F64>) {
  whitened = @fill(row).whitened
  var product = List.filled(row.size, 0.0), diagonal = List.filled(row.size, 0.0)
  for column in 0..row.size {
    if @moves.any(move => move.column == column) { continue }
    axis = @axis(column).whitened
    product[column] = math.dot(axis, whitened)
    diagonal[column] = math.dot(axis, axis)
  }

  (product, diagonal)
}

fn Struck.square_within(self, filled: Filled) -> F64 {
  // Rounding mustn't take a row with no freedom past its cutoff of 0.
  if @dimensions() == 0 { return 0.0 }

  // The values are finite, so a NaN comes from terms that overflowed.
  square = math.dot(filled.whitened, filled.whitened)
  if square.is_nan() { F64.infinity() } else { square }
}

// A struck column's term is too slight to have fixed it, and may be all rounding, so the row can
// meet the plane with or without those. The size of the terms leaves them out too, since a wild
// value in another column makes the estimates wild, and that would excuse any miss.
fn Struck.is_on(self, plane: Combined, row: [F64], filled: Filled, square: F64) -> Bool {
  size = plane.size_in_parts(row, @shape)
  plane.sum.holds(plane.sum.miss(row).abs(), size, square)
    or plane.sum.holds(plane.sum.miss(filled.deviations).abs(), size, square)
}
