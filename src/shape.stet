// The shape of a core: the planes that it lies in, if any, and its spread within them.
import math
import ./cholesky { Cholesky, LogVolume }
import ./digits
import ./matrix { Matrix, add_scaled, block_size }
import ./moments { Moments }
import ./noise { precision }
import ./plane { Plane }
import ./terms { Terms }

// A row has to miss a plane by this many times the rounding that a flat core may have. Otherwise a
// core that was only just flat would put many good rows off its plane.
const plane_margin = 16.0

// Noise that's carried from another plane explains at most this share of a column's spread.
// Otherwise columns that are only correlated could pass for a plane.
const max_carried_share = 1.0 / 256.0

// Everything here is in the units of `moments`.
pub type Shape {
  pub readonly moments: Moments,
  pub readonly cholesky: Cholesky,
  // One for each column that isn't free.
  pub readonly constraints: List<Constraint> = [],
}

// A plane through the mean. Its normal is 1 at `column`, and otherwise 0 outside the free columns,
// unless it comes from `combine`.
pub type Constraint {
  pub readonly column: Int,
  pub readonly normal: List<F64>,
  pub readonly rounding: F64,
  // How much of that rounding may really be in the core, and the share of a weight that it leaves
  // in doubt.
  noise: F64,
  doubt: F64,
  // The total spread of the terms that `combine` left out for being under the rounding.
  left_out: F64 = 0.0,
  // Whether the rounding comes from larger columns that aren't in the equation.
  is_carried: Bool = false,
  // How far any row may miss the plane.
  pub readonly tolerance: F64,
}

pub fn Shape.new(table: Matrix, rows: [Int]) -> Shape {
  moments = Moments(table, rows)
  rounding = List.filled_by(table.columns.size, j => rounding_of(moments, j, rows.size))
  no_noise = List.filled(rounding.size, 0.0)
  var shape = Shape.fit(table, moments, rounding, no_noise, stops_at_plane: true)
  if not shape.is_flat() { return shape }

  // One plane's rounding can hide another plane, or bend it.
  shape = Shape.fit(table, moments, rounding, noise.carried(moments, rounding))
  widest = shape.widest_misses(table, rows)
  for k, edit constraint in shape.constraints {
    constraint.widen_for(widest[k])
    constraint.snap(moments, widest[k])
  }

  shape
}

// `rounding` is each column's own, and `carried` is what it may have from larger columns.
fn Shape.fit(
  table: Matrix,
  moments: Moments,
  rounding: [F64],
  carried: [F64],
  stops_at_plane: Bool = false,
) -> Shape {
  var shape = Shape { moments, cholesky: Cholesky(rounding.size) }
  for column in 0..table.columns.size {
    split = shape.cholesky.split(moments, column)
    own = noise.in_sum(split.normal, rounding)
    passed = min(noise.in_sum(split.normal, carried), max_carried_share * moments.spread(column))
    if split.thickness > max(own, passed) {
      shape.cholesky.add(split)
    } else {
      whole = Terms(split, shape.cholesky)
      shape.constraints.push(shape.plane_for(whole, own, passed, table))
      if stops_at_plane { break }
    }
  }

  shape
}

// Carried noise is allowed for only if it shows. Every row is asked, since a core can be free of it
// by chance, or fit it with slightly wrong weights.
fn Shape.plane_for(self, whole: Terms, own: F64, passed: F64, table: Matrix) -> Constraint {
  strict = @constraint_for(whole, own, noise.of_plane(own, whole.thickness))
  if whole.thickness <= own and passed <= strict.tolerance { return strict }
  loose = Constraint { ..@constraint_for(whole, passed, passed), is_carried: true }
  is_noisy = whole.thickness > own or loose.has_miss_over(strict.tolerance, @moments, table)
  if is_noisy { loose } else { strict }
}

// Whether a row misses the written equation by more than `least`, but by no more than a few steps
// of arithmetic on the larger columns could explain.
fn Constraint.has_miss_over(self, least: F64, moments: Moments, table: Matrix) -> Bool {
  var snapped = copy self
  snapped.snap(moments, widest_miss: 0.0)
  (written, unit) = (snapped.as_plane(moments), moments.units[@column])
  var misses = List.filled(table.row_count, -written.constant)
  for j, coefficient in written.coefficients {
    if coefficient != 0.0 { add_scaled(edit misses, coefficient, table.columns[j]) }
  }

  misses.any(miss => least * unit < miss.abs() <= 2.0 * @rounding * unit)
}

pub fn Shape.is_flat(self) -> Bool { not @constraints.is_empty() }

pub fn Shape.plane_count(self) -> Size { @constraints.size }

pub fn Shape.dimensions(self) -> Size { @cholesky.free_columns.size }

// Whether a column's plane has its tolerance from another plane's rounding.
pub fn Shape.has_carried_noise(self, column: Int) -> Bool {
  @constraints.any(each => each.column == column and each.is_carried)
}

// Returns the equations of the planes, in the table's own units.
pub fn Shape.planes(self) -> List<Plane> {
  claim result.is_empty() == not @is_flat()

  @constraints.map(constraint => constraint.as_plane(@moments))
}

// Takes the rounding out of the weights, so that it doesn't pass for a factor. That uses only part
// of the room that the core's rows leave within the tolerance. Rows are then measured and filled in
// by the very numbers that are reported.
fn Constraint.snap(edit self, moments: Moments, widest_miss: F64) {
  room = @tolerance - widest_miss - @rounding
  per_term = room / 2.0 / F64(@normal.count(weight => weight != 0.0))
  for j, edit weight in @normal[..@column] {
    if weight == 0.0 { continue }
    ratio = moments.units[@column] / moments.units[j]
    factor = digits.snapped(weight * ratio, per_term / moments.reach[j] * ratio)
    if factor == weight * ratio { continue }

    // The true factor may not be round after all, so this is one more tilt.
    shift = (factor / ratio - weight).abs()
    @noise += shift * moments.spread(j)
    @doubt += shift / weight.abs()
    weight = factor / ratio
  }
}

// The constant has no more digits than the rows support.
fn Constraint.as_plane(self, moments: Moments) -> Plane {
  unit = moments.units[@column]
  coefficients = List.filled_by(@normal.size, j => {
    if j == @column or @normal[j] == 0.0 {
      @normal[j]
    } else {
      @normal[j] * unit / moments.units[j]
    }
  })

  // A column of one value has no rounding to take out.
  allowance = min(@rounding / 2.0, moments.reach[@column]) * unit
  constant = digits.shortest(math.dot(coefficients, moments.center()), allowance)
  Plane { column: @column, coefficients, constant, tolerance: @tolerance * unit }
}

// Returns the log of the covariance's determinant, which is minus infinity for a flat core.
pub fn Shape.log_determinant(self) -> F64 {
  claim if @is_flat() { result == -F64.infinity() } else { result.is_finite() }

  if @is_flat() { -F64.infinity() } else { @log_volume() }
}

// Spreads over different columns aren't compared, since the answer would depend on their units.
pub fn Shape.is_comparable_to(self, other: Shape) -> Bool {
  @cholesky.free_columns == other.cholesky.free_columns
}

// Flat cores all have a determinant of 0, so more planes win, and then less spread within them.
pub fn Shape.is_tighter_than(self, other: Shape) -> Bool {
  claim if result { @is_flat() or @log_determinant() < other.log_determinant() }
  claim if @log_determinant() < other.log_determinant() {
    result or (not @is_flat() and not @is_comparable_to(other))
  }

  if @constraints.size != other.constraints.size {
    return @constraints.size > other.constraints.size
  }

  @is_comparable_to(other) and @log_volume() < other.log_volume()
}

fn Shape.log_volume(self) -> LogVolume { @cholesky.log_volume(@moments) }

// Returns each row's squared Mahalanobis distance, which is infinite for a row that's off a plane.
pub fn Shape.squared_distances(self, table: Matrix) -> List<F64> {
  claim result.size == table.row_count

  var distances = List.filled(table.row_count, 0.0)
  for first in 0..table.row_count by block_size {
    rows = List.filled_by(min(block_size, table.row_count - first), i => first + i)
    @measure_block(@moments.deviations(table, rows), edit distances[first..first + rows.size])
  }

  distances
}

// Returns the normals of the planes that a row is off, given its deviations from the mean.
pub fn Shape.broken_normals(self, deviations: [F64]) -> List<List<F64>> {
  block = matrix.as_block(deviations)
  var within = [0.0]
  if @is_flat() { @cholesky.measure(block, edit within) }
  @constraints.filter_map(constraint => {
    (gaps, sizes) = constraint.gaps(block)
    if constraint.holds(gaps[0].abs(), sizes[0], within[0]) { none } else { constraint.normal }
  })
}

// Adds a multiple of one plane to another. The sum has the rounding of all of its parts, and no
// term that's under that.
pub fn Shape.combine(self, plane: Constraint, factor: F64, other: Constraint) -> Constraint {
  var sum = Constraint {
    ..plane,
    rounding: 0.0,
    noise: 0.0,
    doubt: 0.0,
    left_out: plane.left_out + factor.abs() * other.left_out,
    is_carried: false,
    tolerance: 0.0,
  }

  add_scaled(edit sum.normal, factor, other.normal)
  for part in @constraints {
    times = sum.multiple_of(part)
    if times == 0.0 { continue }
    sum.tolerance += times * part.tolerance
    sum.rounding += times * part.rounding
    sum.noise += times * part.noise
    sum.doubt += part.doubt
    sum.is_carried = sum.is_carried or part.is_carried
  }

  for j in 0..sum.normal.size {
    if j == sum.column or sum.normal[j] == 0.0 { continue }
    spread = sum.normal[j].abs() * @moments.spread(j)
    if spread <= sum.rounding {
      sum.normal[j] = 0.0
      sum.left_out += spread
    }
  }

  sum.noise += sum.left_out  // Leaving a term out tilts the plane.
  sum
}

// Returns the total size of a row's terms in the planes that one was combined from. Terms that
// cancel in the sum still leave their rounding there.
pub fn Shape.size_in_parts(self, plane: Constraint, deviations: [F64]) -> F64 {
  math.sum_of(@constraints, part => {
    times = plane.multiple_of(part)
    if times == 0.0 { return 0.0 }
    times * math.sum_of_pairs(part.normal, deviations, (weight, each) => term(weight, each).abs())
  })
}

// Returns how much of one of the core's planes is in this one. No other has that plane's column.
fn Constraint.multiple_of(self, part: Constraint) -> F64 { @normal[part.column].abs() }

// Whether the plane says how far to go in a direction. A term that was left out may have canceled
// one that was kept, which would then pass for a real one.
pub fn Constraint.fixes(self, weight: F64, inverse_variance: F64) -> Bool {
  noise.is_needed(weight, inverse_variance, @rounding + @left_out)
}

// Returns how far one row is from the plane.
pub fn Constraint.gap(self, deviations: [F64]) -> F64 {
  math.sum_of_pairs(@normal, deviations, (weight, deviation) => term(weight, deviation))
}

// A column that isn't in an equation adds nothing, even if its deviation has overflowed.
fn term(weight: F64, deviation: F64) -> F64 {
  if weight == 0.0 { 0.0 } else { weight * deviation }
}

simd fn Shape.measure_block(self, take block: List<List<F64>>, edit distances: [F64]) {
  misses = @constraints.map(constraint => constraint.gaps(block))
  @cholesky.measure(block, edit distances)
  for k, constraint in @constraints {
    (gaps, sizes) = misses[k]
    for i, edit distance in distances {
      if not constraint.holds(gaps[i].abs(), sizes[i], distance) { distance = F64.infinity() }
    }
  }
}

// `error` is how much of the rounding may really be in the core.
fn Shape.constraint_for(self, take whole: Terms, rounding: F64, error: F64) -> Constraint {
  Terms { column, normal, inverse_variances, .. } = whole.trimmed(@moments, rounding, error)
  var doubt = 0.0
  for j, weight in normal[..column] {
    if weight != 0.0 {
      doubt = max(doubt, error * inverse_variances[j].sqrt() / weight.abs())
    }
  }

  Constraint { column, normal, rounding, noise: error, doubt, tolerance: plane_margin * rounding }
}

// Returns the most that a core row misses each plane by.
fn Shape.widest_misses(self, table: Matrix, core: [Int]) -> List<F64> {
  var widest = List.filled(@constraints.size, 0.0)
  for rows in core.chunks(block_size) {
    block = @moments.deviations(table, rows)
    for k, constraint in @constraints {
      (misses, _) = constraint.gaps(block)
      for miss in misses { widest[k] = max(widest[k], miss.abs()) }
    }
  }

  // The equations are for the values as they were given, before any were cleared.
  cleared = List.filled_by(@moments.units.size, j => table.cleared_under[j] / @moments.units[j])
  for k, constraint in @constraints { widest[k] += noise.in_sum(constraint.normal, cleared) }
  widest
}

// Flatness is judged on average, so one row of a large core may miss by more than the margin. The
// extra is for what's rounded off the written constant, and for the caller's own arithmetic.
fn Constraint.widen_for(edit self, miss: F64) {
  @tolerance = max(@tolerance, miss + 2.0 * @rounding)
}

// Returns how far each row of a block is from the plane, and the total size of that sum's terms.
simd fn Constraint.gaps(self, block: [List<F64>]) -> (List<F64>, List<F64>) {
  var gaps = List.filled(block[0].size, 0.0), sizes = List.filled(block[0].size, 0.0)
  for column, weight in @normal {
    if weight == 0.0 { continue }
    add_scaled(edit gaps, weight, block[column])
    for i, deviation in block[column] { sizes[i] += (weight * deviation).abs() }
  }

  (gaps, sizes)
}

// Whether a row is on the plane. The written constant may be off the mean's by up to the rounding.
// With the slack on the left, a row that overflowed gives a NaN, and so is off it.
pub fn Constraint.holds(self, miss: F64, size: F64, squared_distance: F64) -> Bool {
  miss - @slack(size, squared_distance) <= @tolerance + @rounding
}

// Returns how much a row may miss by for rounding alone, given the size of its terms.
pub fn Constraint.allowance(self, size: F64) -> F64 { @tolerance + @slack(size, 0.0) }

// Returns how much more a row may miss by for being far along the plane, given the size of its
// terms. They have rounding of their own, and the core's noise may have tilted the plane.
fn Constraint.slack(self, size: F64, squared_distance: F64) -> F64 {
  own = plane_margin * precision * size

  // A wild value in another column excuses nothing, unless the rounding may come from there.
  most = if @is_carried { F64.max_value() } else { @doubt * size }
  if most > own { max(own, min(most, @noise * squared_distance.sqrt())) } else { own }
}

// Returns the typical error in a column: that of its values, and that of summing over the rows.
fn rounding_of(moments: Moments, column: Int, row_count: Size) -> F64 {
  spread = moments.spread(column)
  precision * moments.mean[column].hypot(spread) + F64.epsilon() * F64(row_count).sqrt() * spread
}
