// Adds up a core's planes, to get an equation that doesn't need some of their columns.
import math
import ./constraint { Constraint, term }
import ./matrix { add_scaled }
import ./rounding
import ./shape { Shape }

// A sum of multiples of a shape's planes.
pub type Combined {
  pub readonly sum: Constraint,
  // The total spread of the terms that were left out for being under the rounding.
  left_out: F64,
}

// Starts with one of the shape's own planes.
pub fn Combined.new(take plane: Constraint) -> Combined { Combined { sum: plane, left_out: 0.0 } }

// Adds a multiple of another. The sum has the rounding of all of its parts, and no term that's
// under that.
pub fn Combined.plus(self, factor: F64, other: Combined, shape: Shape) -> Combined {
  var normal = copy @sum.normal
  add_scaled(edit normal, factor, other.sum.normal)
  var sum = from_parts(@sum.column, normal, shape)
  var left_out = @left_out + factor.abs() * other.left_out
  for j in 0..sum.normal.size {
    if j == sum.column or sum.normal[j] == 0.0 { continue }
    spread = sum.normal[j].abs() * shape.moments.spread(j)
    if spread <= sum.allowed_rounding {
      sum.normal[j] = 0.0
      left_out += spread
    }
  }

  sum.likely_rounding += left_out  // Leaving a term out tilts the plane.
  Combined { sum, left_out }
}

// Gives a normal the rounding and the tolerance of the planes that it's a sum of.
fn from_parts(column: Int, take normal: List<F64>, shape: Shape) -> Constraint {
  var sum = Constraint {
    column,
    normal,
    allowed_rounding: 0.0,
    likely_rounding: 0.0,
    doubt: 0.0,
    tolerance: 0.0,
  }

  for part in shape.constraints {
    times = multiple_of(part, sum)
    if times == 0.0 { continue }
    sum.tolerance += times * part.tolerance
    sum.allowed_rounding += times * part.allowed_rounding
    sum.likely_rounding += times * part.likely_rounding
    sum.doubt += part.doubt
    sum.is_carried = sum.is_carried or part.is_carried
  }

  sum
}

// Returns how much of one of the core's planes is in a sum. No other has that plane's column.
fn multiple_of(part: Constraint, sum: Constraint) -> F64 { sum.normal[part.column].abs() }

// Returns the total size of a row's terms in the planes that this is a sum of. Terms that cancel in
// the sum still leave their rounding there.
pub fn Combined.size_in_parts(self, deviations: [F64], shape: Shape) -> F64 {
  math.sum_of(shape.constraints, part => {
    times = multiple_of(part, @sum)
    if times == 0.0 { return 0.0 }
    times * math.sum_of_pairs(part.normal, deviations, (weight, each) => term(weight, each).abs())
  })
}

// Whether the plane says how far to go in a direction. A term that was left out may have canceled
// one that was kept, which would then pass for a real one.
pub fn Combined.fixes(self, weight: F64, inverse_variance: F64) -> Bool {
  rounding.is_needed(weight, inverse_variance, @sum.allowed_rounding + @left_out)
}
