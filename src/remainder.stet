// Fits columns to one another, one at a time.
import math
import ./matrix { add_scaled }
import ./moments { Moments }

// The part of a column that the fitted ones don't explain, and the sum of columns that gives it.
pub data Remainder { normal: List<F64>, across: List<F64>, thickness: F64, spread: F64 }

// Starts with the whole column.
pub fn Remainder.new(moments: Moments, column: Int) -> Remainder {
  var normal = List.filled(moments.units.size, 0.0)
  normal[column] = 1.0
  spread = moments.spread(column)
  Remainder { normal, across: moments.root[column], thickness: spread, spread }
}

// Takes this out of the columns that are left. `inverse_variances` is 1 over the variance that each
// fitted column shares with no other fitted one.
pub fn Remainder.fit(self, edit left: [Remainder], edit inverse_variances: [F64]) {
  for j, weight in @normal { inverse_variances[j] += (weight / @thickness).powi(2) }
  for edit each in left {
    amount = math.dot(each.across, @across) / @thickness / @thickness
    add_scaled(edit each.across, -amount, @across)
    add_scaled(edit each.normal, -amount, @normal)
    each.thickness = matrix.length(each.across)
  }
}
