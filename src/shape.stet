// The shape of a core: the planes that it lies in, if any, and its spread within them.
import ./cholesky { Cholesky, LogVolume }
import ./constraint { Constraint }
import ./matrix { Matrix, add_scaled, block_size }
import ./moments { Moments }
import ./noise { precision }
import ./plane { Plane }
import ./terms { Terms }
import ./written

// Noise that's carried from another plane explains at most this share of a column's spread.
// Otherwise columns that are only correlated could pass for a plane.
const max_carried_share = 1.0 / 256.0

// Everything here is in the units of `moments`.
pub type Shape {
  pub readonly moments: Moments,
  pub readonly cholesky: Cholesky,
  // One for each column that isn't free.
  pub readonly constraints: List<Constraint> = [],
}

pub fn Shape.new(table: Matrix, rows: [Int]) -> Shape {
  moments = Moments(table, rows)
  rounding = List.filled_by(table.columns.size, j => rounding_of(moments, j, rows.size))
  no_noise = List.filled(rounding.size, 0.0)
  var shape = Shape.fit(table, moments, rounding, no_noise, stops_at_plane: true)
  if not shape.is_flat() { return shape }

  // One plane's rounding can hide another plane, or bend it.
  shape = Shape.fit(table, moments, rounding, noise.carried(moments, rounding))
  widest = shape.widest_misses(table, rows)
  for k, edit constraint in shape.constraints {
    constraint.widen_for(widest[k])
    written.snap(edit constraint, moments, widest[k])
  }

  shape
}

// `rounding` is each column's own, and `carried` is what it may have from larger columns.
fn Shape.fit(
  table: Matrix,
  moments: Moments,
  rounding: [F64],
  carried: [F64],
  stops_at_plane: Bool = false,
) -> Shape {
  var shape = Shape { moments, cholesky: Cholesky(rounding.size) }
  for column in 0..table.columns.size {
    split = shape.cholesky.split(moments, column)
    own = noise.in_sum(split.normal, rounding)
    passed = min(noise.in_sum(split.normal, carried), max_carried_share * moments.spread(column))
    if split.thickness > max(own, passed) {
      shape.cholesky.add(split)
    } else {
      whole = Terms(split, shape.cholesky)
      shape.constraints.push(shape.plane_for(whole, own, passed, table))
      if stops_at_plane { break }
    }
  }

  shape
}

// Carried noise is allowed for only if it shows. Every row is asked, since a core can be free of it
// by chance, or fit it with slightly wrong weights.
fn Shape.plane_for(self, whole: Terms, own: F64, passed: F64, table: Matrix) -> Constraint {
  strict = Constraint(whole, @moments, own, noise.of_plane(own, whole.thickness))
  if whole.thickness <= own and passed <= strict.tolerance { return strict }
  loose = Constraint { ..Constraint(whole, @moments, passed, passed), is_carried: true }
  is_noisy = whole.thickness > own or has_miss_over(loose, strict.tolerance, @moments, table)
  if is_noisy { loose } else { strict }
}

// Whether a row misses the written equation by more than `least`, but by no more than a few steps
// of arithmetic on the larger columns could explain.
fn has_miss_over(loose: Constraint, least: F64, moments: Moments, table: Matrix) -> Bool {
  var snapped = copy loose
  written.snap(edit snapped, moments, widest_miss: 0.0)
  (plane, unit) = (written.as_plane(snapped, moments), moments.units[loose.column])
  var misses = List.filled(table.row_count, -plane.constant)
  for j, coefficient in plane.coefficients {
    if coefficient != 0.0 { add_scaled(edit misses, coefficient, table.columns[j]) }
  }

  misses.any(miss => least * unit < miss.abs() <= 2.0 * loose.rounding * unit)
}

pub fn Shape.is_flat(self) -> Bool { not @constraints.is_empty() }

pub fn Shape.plane_count(self) -> Size { @constraints.size }

pub fn Shape.dimensions(self) -> Size { @cholesky.free_columns.size }

// Whether a column's plane has its tolerance from another plane's rounding.
pub fn Shape.has_carried_noise(self, column: Int) -> Bool {
  @constraints.any(each => each.column == column and each.is_carried)
}

// Returns the equations of the planes, in the table's own units.
pub fn Shape.planes(self) -> List<Plane> {
  claim result.is_empty() == not @is_flat()

  @constraints.map(constraint => written.as_plane(constraint, @moments))
}

// Returns the log of the covariance's determinant, which is minus infinity for a flat core.
pub fn Shape.log_determinant(self) -> F64 {
  claim if @is_flat() { result == -F64.infinity() } else { result.is_finite() }

  if @is_flat() { -F64.infinity() } else { @log_volume() }
}

// Spreads over different columns aren't compared, since the answer would depend on their units.
pub fn Shape.is_comparable_to(self, other: Shape) -> Bool {
  @cholesky.free_columns == other.cholesky.free_columns
}

// Flat cores all have a determinant of 0, so more planes win, and then less spread within them.
pub fn Shape.is_tighter_than(self, other: Shape) -> Bool {
  claim if result { @is_flat() or @log_determinant() < other.log_determinant() }
  claim if @log_determinant() < other.log_determinant() {
    result or (not @is_flat() and not @is_comparable_to(other))
  }

  if @constraints.size != other.constraints.size {
    return @constraints.size > other.constraints.size
  }

  @is_comparable_to(other) and @log_volume() < other.log_volume()
}

fn Shape.log_volume(self) -> LogVolume { @cholesky.log_volume(@moments) }

// Returns each row's squared Mahalanobis distance, which is infinite for a row that's off a plane.
pub fn Shape.squared_distances(self, table: Matrix) -> List<F64> {
  claim result.size == table.row_count

  var distances = List.filled(table.row_count, 0.0)
  for first in 0..table.row_count by block_size {
    rows = List.filled_by(min(block_size, table.row_count - first), i => first + i)
    @measure_block(@moments.deviations(table, rows), edit distances[first..first + rows.size])
  }

  distances
}

// Returns the normals of the planes that a row is off, given its deviations from the mean.
pub fn Shape.broken_normals(self, deviations: [F64]) -> List<List<F64>> {
  block = matrix.as_block(deviations)
  var within = [0.0]
  if @is_flat() { @cholesky.measure(block, edit within) }
  @constraints.filter_map(constraint => {
    (gaps, sizes) = constraint.gaps(block)
    if constraint.holds(gaps[0].abs(), sizes[0], within[0]) { none } else { constraint.normal }
  })
}

simd fn Shape.measure_block(self, take block: List<List<F64>>, edit distances: [F64]) {
  misses = @constraints.map(constraint => constraint.gaps(block))
  @cholesky.measure(block, edit distances)
  for k, constraint in @constraints {
    (gaps, sizes) = misses[k]
    for i, edit distance in distances {
      if not constraint.holds(gaps[i].abs(), sizes[i], distance) { distance = F64.infinity() }
    }
  }
}

// Returns the most that a core row misses each plane by.
fn Shape.widest_misses(self, table: Matrix, core: [Int]) -> List<F64> {
  var widest = List.filled(@constraints.size, 0.0)
  for rows in core.chunks(block_size) {
    block = @moments.deviations(table, rows)
    for k, constraint in @constraints {
      (misses, _) = constraint.gaps(block)
      for miss in misses { widest[k] = max(widest[k], miss.abs()) }
    }
  }

  // The equations are for the values as they were given, before any were cleared.
  cleared = List.filled_by(@moments.units.size, j => table.cleared_under[j] / @moments.units[j])
  for k, constraint in @constraints { widest[k] += noise.in_sum(constraint.normal, cleared) }
  widest
}

// Returns the typical error in a column: that of its values, and that of summing over the rows.
fn rounding_of(moments: Moments, column: Int, row_count: Size) -> F64 {
  spread = moments.spread(column)
  precision * moments.mean[column].hypot(spread) + F64.epsilon() * F64(row_count).sqrt() * spread
}
