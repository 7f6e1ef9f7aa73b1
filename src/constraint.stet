// A plane that a core lies in, and how far a row may miss it. This is the form that the fit works
// with. written.stet turns it into the `Plane` that's reported.
import math
import ./matrix { add_scaled }
import ./moments { Moments }
import ./rounding { precision }
import ./terms { Terms }

// A row has to miss a plane by this many times the rounding that a flat core may have. Otherwise a
// core that was only just flat would put many good rows off its plane.
const plane_margin = 16.0

// A plane through the mean, in the units of the core's moments. As it's fitted, its normal is 1 at
// `column`, and otherwise 0 outside the free columns.
pub data Constraint {
  column: Int,
  normal: List<F64>,
  // rounding.stet says how these two differ.
  allowed_rounding: F64,
  likely_rounding: F64,
  // The share of a weight that the likely rounding leaves in doubt.
  doubt: F64,
  // Whether the rounding comes from larger columns that aren't in the equation.
  is_carried: Bool = false,
  // How far any row may miss the plane.
  tolerance: F64,
}

pub fn Constraint.new(
  take whole: Terms,
  moments: Moments,
  allowed_rounding: F64,
  likely_rounding: F64,
) -> Constraint {
  Terms { column, normal, inverse_variances, .. } =
    whole.trimmed(moments, allowed_rounding, likely_rounding)
  var doubt = 0.0
  for j, weight in normal[..column] {
    if weight != 0.0 {
      doubt = max(doubt, likely_rounding * inverse_variances[j].sqrt() / weight.abs())
    }
  }

  tolerance = plane_margin * allowed_rounding
  Constraint { column, normal, allowed_rounding, likely_rounding, doubt, tolerance }
}

// Flatness is judged on average, so one row of a large core may miss by more than the margin. The
// extra is for what's rounded off the written constant, and for the caller's own arithmetic.
pub fn Constraint.widen_for(edit self, miss: F64) {
  @tolerance = max(@tolerance, miss + 2.0 * @allowed_rounding)
}

// Returns how far one row misses the plane, with a sign for the side that it's on.
pub fn Constraint.miss(self, deviations: [F64]) -> F64 {
  math.sum_of_pairs(@normal, deviations, (weight, deviation) => term(weight, deviation))
}

// A column that isn't in an equation adds nothing, even if its deviation has overflowed.
pub fn term(weight: F64, deviation: F64) -> F64 {
  if weight == 0.0 { 0.0 } else { weight * deviation }
}

// Returns the miss of each row in a block, and the total size of that row's terms.
pub simd fn Constraint.misses(self, block: [List<F64>]) -> (List<F64>, List<F64>) {
  var misses = List.filled(block[0].size, 0.0), sizes = List.filled(block[0].size, 0.0)
  for column, weight in @normal {
    if weight == 0.0 { continue }
    add_scaled(edit misses, weight, block[column])
    for i, deviation in block[column] { sizes[i] += (weight * deviation).abs() }
  }

  (misses, sizes)
}

// Whether a row is on the plane. The written constant may be off the mean's by up to the rounding.
// With the slack on the left, a row that overflowed gives a NaN, and so is off it.
pub fn Constraint.holds(self, miss: F64, size: F64, squared_distance: F64) -> Bool {
  miss - @slack(size, squared_distance) <= @tolerance + @allowed_rounding
}

// Returns how much a row may miss by for rounding alone, given the size of its terms.
pub fn Constraint.allowance(self, size: F64) -> F64 { @tolerance + @slack(size, 0.0) }

// Returns how much more a row may miss by for being far along the plane, given the size of its
// terms. They have rounding of their own, and the core's rounding may have tilted the plane.
fn Constraint.slack(self, size: F64, squared_distance: F64) -> F64 {
  own = plane_margin * precision * size

  // A wild value in another column excuses nothing, unless the rounding may come from there.
  most = if @is_carried { F64.max_value() } else { @doubt * size }
  if most > own {
    max(own, min(most, @likely_rounding * squared_distance.sqrt()))
  } else {
    own
  }
}
