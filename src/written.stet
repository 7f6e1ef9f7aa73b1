// Gives a plane the round numbers that its equation is written with.
import math
import ./constraint { Constraint }
import ./digits
import ./moments { Moments }
import ./plane { Plane }

// Takes the rounding out of the weights, so that it doesn't pass for a factor. That uses only part
// of the room that the core's rows leave within the tolerance. Rows are then measured and filled in
// by the very numbers that are reported.
pub fn snap(edit plane: Constraint, moments: Moments, widest_miss: F64) {
  room = plane.tolerance - widest_miss - plane.allowed_rounding
  per_term = room / 2.0 / F64(plane.normal.count(weight => weight != 0.0))
  for j, edit weight in plane.normal[..plane.column] {
    if weight == 0.0 { continue }
    ratio = moments.units[plane.column] / moments.units[j]
    factor = digits.snapped(weight * ratio, per_term / moments.reach[j] * ratio)
    if factor == weight * ratio { continue }

    // The true factor may not be round after all, so this is one more tilt.
    shift = (factor / ratio - weight).abs()
    plane.likely_rounding += shift * moments.spread(j)
    plane.doubt += shift / weight.abs()
    weight = factor / ratio
  }
}

// The constant has no more digits than the rows support.
pub fn as_plane(plane: Constraint, moments: Moments) -> Plane {
  unit = moments.units[plane.column]
  coefficients = List.filled_by(plane.normal.size, j => {
    if j == plane.column or plane.normal[j] == 0.0 {
      plane.normal[j]
    } else {
      plane.normal[j] * unit / moments.units[j]
    }
  })

  // A column of one value has no rounding to take out.
  allowance = min(plane.allowed_rounding / 2.0, moments.reach[plane.column]) * unit
  constant = digits.shortest(math.dot(coefficients, moments.center()), allowance)
  Plane { column: plane.column, coefficients, constant, tolerance: plane.tolerance * unit }
}
