// The shape of a core: the planes that it lies in, if any, and its spread within them.
import ./balances { ClearedTable }
import ./cholesky { Cholesky, LogVolume }
import ./constraint { Constraint }
import ./flat
import ./matrix { Matrix, block_size }
import ./moments { Moments }
import ./plane { Plane }
import ./rounding
import ./written

// Everything here is in the units of `moments`.
pub type Shape {
  pub readonly moments: Moments,
  pub readonly cholesky: Cholesky,
  // One for each column that isn't free.
  pub readonly constraints: List<Constraint>,
}

pub fn Shape.new(table: ClearedTable, rows: [Int]) -> Shape {
  moments = Moments(table.values, rows)
  if factor_unless_flat(moments, rows.size) is some(cholesky) {
    return Shape { moments, cholesky, constraints: [] }
  }

  (cholesky, constraints) = flat.fit(table, rows, moments)
  Shape { moments, cholesky, constraints }
}

// Returns none if earlier columns explain all of some column but for rounding.
fn factor_unless_flat(moments: Moments, row_count: Size) -> Cholesky? {
  own_rounding = rounding.own(moments, row_count)
  var fitted = Cholesky(moments.units.size)
  for column in 0..moments.units.size {
    split = fitted.split(moments, column)
    if split.thickness <= rounding.in_sum(split.normal, own_rounding) { return none }
    fitted.add(split)
  }

  fitted
}

pub fn Shape.is_flat(self) -> Bool { not @constraints.is_empty() }

pub fn Shape.plane_count(self) -> Size { @constraints.size }

pub fn Shape.dimensions(self) -> Size { @cholesky.free_columns.size }

// Whether a column's plane has its tolerance from another plane's rounding.
pub fn Shape.has_carried_rounding(self, column: Int) -> Bool {
  @constraints.any(each => each.column == column and each.is_carried)
}

// Returns the equations of the planes, in the table's own units.
pub fn Shape.planes(self) -> List<Plane> {
  claim result.is_empty() == not @is_flat()

  @constraints.map(constraint => written.as_plane(constraint, @moments))
}

// Returns the log of the covariance's determinant, which is minus infinity for a flat core.
pub fn Shape.log_determinant(self) -> F64 {
  claim if @is_flat() { result == -F64.infinity() } else { result.is_finite() }

  if @is_flat() { -F64.infinity() } else { @log_volume() }
}

// Spreads over different columns aren't compared, since the answer would depend on their units.
pub fn Shape.is_comparable_to(self, other: Shape) -> Bool {
  @cholesky.free_columns == other.cholesky.free_columns
}

// Flat cores all have a determinant of 0, so more planes win, and then less spread within them.
pub fn Shape.is_tighter_than(self, other: Shape) -> Bool {
  claim if result { @is_flat() or @log_determinant() < other.log_determinant() }
  claim if @log_determinant() < other.log_determinant() {
    result or (not @is_flat() and @cholesky.free_columns != other.cholesky.free_columns)
  }

  if @constraints.size != other.constraints.size {
    return @constraints.size > other.constraints.size
  }

  @is_comparable_to(other) and @log_volume() < other.log_volume()
}

fn Shape.log_volume(self) -> LogVolume { @cholesky.log_volume(@moments) }

// Returns each row's squared Mahalanobis distance, which is infinite for a row that's off a plane.
pub fn Shape.squared_distances(self, table: Matrix) -> List<F64> {
  claim result.size == table.row_count

  var distances = List.filled(table.row_count, 0.0)
  for first in 0..table.row_count by block_size {
    rows = List.filled_by(min(block_size, table.row_count - first), i => first + i)
    @measure_block(@moments.deviations(table, rows), edit distances[first..first + rows.size])
  }

  distances
}

simd fn Shape.measure_block(self, take block: List<List<F64>>, edit distances: [F64]) {
  by_plane = @constraints.map(constraint => constraint.misses(block))
  @cholesky.measure(block, edit distances)
  for k, constraint in @constraints {
    (misses, sizes) = by_plane[k]
    for i, edit distance in distances {
      if not constraint.holds(misses[i].abs(), sizes[i], distance) { distance = F64.infinity() }
    }
  }
}

// Returns the normals of the planes that a row is off, given its deviations from the mean.
pub fn Shape.broken_normals(self, deviations: [F64]) -> List<List<F64>> {
  block = matrix.as_block(deviations)
  var within = [0.0]
  if @is_flat() { @cholesky.measure(block, edit within) }
  @constraints.filter_map(constraint => {
    (misses, sizes) = constraint.misses(block)
    if constraint.holds(misses[0].abs(), sizes[0], within[0]) { none } else { constraint.normal }
  })
}
