// Finds the planes of a core that's flat, and sets their tolerances.
import ./cholesky { Cholesky }
import ./constraint { Constraint }
import ./matrix { Matrix, add_scaled, block_size }
import ./moments { Moments }
import ./noise
import ./terms { Terms }
import ./written

// Noise that's carried from another plane explains at most this share of a column's spread.
// Otherwise columns that are only correlated could pass for a plane.
const max_carried_share = 1.0 / 256.0

// Returns the factor of the core's free columns, and a plane for each other column. `rounding` is
// each column's own.
pub fn fit(
  table: Matrix,
  core: [Int],
  moments: Moments,
  rounding: [F64],
) -> (Cholesky, List<Constraint>) {
  // One plane's rounding can hide another plane, or bend it.
  carried = noise.carried(moments, rounding)
  var fitted = Cholesky(rounding.size), planes = List<Constraint>()
  for column in 0..rounding.size {
    split = fitted.split(moments, column)
    own = noise.in_sum(split.normal, rounding)
    passed = min(noise.in_sum(split.normal, carried), max_carried_share * moments.spread(column))
    if split.thickness > max(own, passed) {
      fitted.add(split)
    } else {
      planes.push(plane_for(Terms(split, fitted), own, passed, moments, table))
    }
  }

  widest = widest_misses(planes, moments, table, core)
  for k, edit plane in planes {
    plane.widen_for(widest[k])
    written.snap(edit plane, moments, widest[k])
  }

  (fitted, planes)
}

// Carried noise is allowed for only if it shows. Every row is asked, since a core can be free of it
// by chance, or fit it with slightly wrong weights.
fn plane_for(whole: Terms, own: F64, passed: F64, moments: Moments, table: Matrix) -> Constraint {
  strict = Constraint(whole, moments, own, noise.of_plane(own, whole.thickness))
  if whole.thickness <= own and passed <= strict.tolerance { return strict }
  loose = Constraint { ..Constraint(whole, moments, passed, passed), is_carried: true }
  is_noisy = whole.thickness > own or has_miss_over(loose, strict.tolerance, moments, table)
  if is_noisy { loose } else { strict }
}

// Whether a row misses the written equation by more than `least`, but by no more than a few steps
// of arithmetic on the larger columns could explain.
fn has_miss_over(loose: Constraint, least: F64, moments: Moments, table: Matrix) -> Bool {
  var snapped = copy loose
  written.snap(edit snapped, moments, widest_miss: 0.0)
  (plane, unit) = (written.as_plane(snapped, moments), moments.units[loose.column])
  var misses = List.filled(table.row_count, -plane.constant)
  for j, coefficient in plane.coefficients {
    if coefficient != 0.0 { add_scaled(edit misses, coefficient, table.columns[j]) }
  }

  misses.any(miss => least * unit < miss.abs() <= 2.0 * loose.rounding * unit)
}

// Returns the most that a core row misses each plane by.
fn widest_misses(planes: [Constraint], moments: Moments, table: Matrix, core: [Int]) -> List<F64> {
  var widest = List.filled(planes.size, 0.0)
  for rows in core.chunks(block_size) {
    block = moments.deviations(table, rows)
    for k, plane in planes {
      (misses, _) = plane.misses(block)
      for miss in misses { widest[k] = max(widest[k], miss.abs()) }
    }
  }

  // The equations are for the values as they were given, before any were cleared.
  cleared = List.filled_by(moments.units.size, j => table.cleared_under[j] / moments.units[j])
  for k, plane in planes { widest[k] += noise.in_sum(plane.normal, cleared) }
  widest
}
