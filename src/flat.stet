// Finds the planes of a core that's flat, and sets their tolerances.
import ./balances { ClearedTable }
import ./cholesky { Cholesky }
import ./constraint { Constraint }
import ./matrix { Matrix, add_scaled, block_size }
import ./moments { Moments }
import ./rounding
import ./terms { Terms }
import ./written

// Rounding that's carried from another plane explains at most this share of a column's spread.
// Otherwise columns that are only correlated could pass for a plane.
const max_share_of_spread = 1.0 / 256.0

// Returns the factor of the core's free columns, and a plane for each other column.
pub fn fit(table: ClearedTable, core: [Int], moments: Moments) -> (Cholesky, List<Constraint>) {
  // One plane's rounding can hide another plane, or bend it.
  own_by_column = rounding.own(moments, core.size)
  carried_by_column = rounding.carried(moments, own_by_column)

  var fitted = Cholesky(moments.units.size), planes = List<Constraint>()
  for column in 0..moments.units.size {
    split = fitted.split(moments, column)
    own_rounding = rounding.in_sum(split.normal, own_by_column)
    most = max_share_of_spread * moments.spread(column)
    carried_rounding = min(rounding.in_sum(split.normal, carried_by_column), most)
    if split.thickness > max(own_rounding, carried_rounding) {
      fitted.add(split)
    } else {
      whole = Terms(split, fitted)
      planes.push(plane_for(whole, own_rounding, carried_rounding, moments, table.values))
    }
  }

  widest = widest_misses(planes, moments, table, core)
  for k, edit plane in planes {
    plane.widen_for(widest[k])
    written.snap(edit plane, moments, widest[k])
  }

  (fitted, planes)
}

// Carried rounding is allowed for only if it shows. Every row is asked, since a core can be free of
// it by chance, or fit it with slightly wrong weights.
fn plane_for(
  whole: Terms,
  own_rounding: F64,
  carried_rounding: F64,
  moments: Moments,
  table: Matrix,
) -> Constraint {
  strict = Constraint(whole, moments, own_rounding, rounding.likely(own_rounding, whole.thickness))
  if whole.thickness <= own_rounding and carried_rounding <= strict.tolerance { return strict }

  var loose = Constraint(whole, moments, carried_rounding, likely_rounding: carried_rounding)
  loose.is_carried = true
  shows = whole.thickness > own_rounding or has_miss_over(loose, strict.tolerance, moments, table)
  if shows { loose } else { strict }
}

// Whether a row misses the written equation by more than `least`, but by no more than a few steps
// of arithmetic on the larger columns could explain.
fn has_miss_over(loose: Constraint, least: F64, moments: Moments, table: Matrix) -> Bool {
  var snapped = copy loose
  written.snap(edit snapped, moments, widest_miss: 0.0)
  (plane, unit) = (written.as_plane(snapped, moments), moments.units[loose.column])
  var misses = List.filled(table.row_count, -plane.constant)
  for j, coefficient in plane.coefficients {
    if coefficient != 0.0 { add_scaled(edit misses, coefficient, table.columns[j]) }
  }

  misses.any(miss => least * unit < miss.abs() <= 2.0 * loose.allowed_rounding * unit)
}

// Returns the most that a core row misses each plane by.
fn widest_misses(
  planes: [Constraint],
  moments: Moments,
  table: ClearedTable,
  core: [Int],
) -> List<F64> {
  var widest = List.filled(planes.size, 0.0)
  for rows in core.chunks(block_size) {
    block = moments.deviations(table.values, rows)
    for k, plane in planes {
      (misses, _) = plane.misses(block)
      for miss in misses { widest[k] = max(widest[k], miss.abs()) }
    }
  }

  // The equations are for the values as they were given, before any were cleared.
  var cleared = List.filled(moments.units.size, 0.0)
  for each in table.balances {
    cleared[each.column] = each.limit / moments.units[each.column]
  }

  for k, plane in planes { widest[k] += rounding.in_sum(plane.normal, cleared) }
  widest
}
