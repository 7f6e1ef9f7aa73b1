// Follows rounding from large columns into the small ones that a plane ties to them. If
// `end = start + wait`, a wait that's worked out from those times is no better than their last bit.
import math
import ./moments { Moments }
import ./remainder { Remainder }

// Values are trusted to 14 digits, which allows for some arithmetic and a trip through a CSV file.
pub const precision = 1e-14

// A column that's this much thinner than another waits its turn. It may be a near copy of an
// earlier one, and an equation can't tell how to share a term between two of those.
const thin_share = 1e-3

// Returns each column's own rounding: that of its values, and that of summing over the core's rows.
pub fn own(moments: Moments, row_count: Size) -> List<F64> {
  List.filled_by(moments.units.size, column => {
    spread = moments.spread(column)
    precision * moments.mean[column].hypot(spread) + F64.epsilon() * F64(row_count).sqrt() * spread
  })
}

// Returns the error in a weighted sum, given that of each column.
pub fn in_sum(weights: [F64], errors: [F64]) -> F64 {
  math.sum_of_pairs(weights, errors, (weight, error) => weight.abs() * error)
}

// Returns how much of the rounding that a plane is allowed may really be there. That's the last bit
// of its terms, unless the core shows more.
pub fn of_plane(rounding: F64, thickness: F64) -> F64 {
  min(rounding, max(rounding / precision * F64.epsilon() / 2.0, 2.0 * thickness))
}

// Whether a plane needs a column: the part of its term that no other column shares is more than
// rounding.
pub fn is_needed(weight: F64, inverse_variance: F64, rounding: F64) -> Bool {
  weight.abs() > rounding * inverse_variance.sqrt()
}

// Returns the most noise that a plane passes to each column, given each column's own rounding.
pub fn carried(moments: Moments, rounding: [F64]) -> List<F64> {
  var noise = List.filled(rounding.size, 0.0), inverse_variances = List.filled(rounding.size, 0.0)
  var left = List.filled_by(rounding.size, j => Remainder(moments, j))
  loop {
    for flat in left.filter(each => is_flat(each, rounding)) {
      allowed = in_sum(flat.normal, rounding)
      passed = of_plane(allowed, flat.thickness)
      for j, weight in flat.normal {
        if is_needed(weight, inverse_variances[j], allowed) {
          noise[j] = max(noise[j], passed / weight.abs())
        }
      }
    }

    left.retain(each => not is_flat(each, rounding))
    fitted = left.remove(next_to_fit(left) else return noise)
    fitted.fit(edit left, edit inverse_variances)
  }
}

fn is_flat(rest: Remainder, rounding: [F64]) -> Bool {
  rest.thickness <= in_sum(rest.normal, rounding)
}

fn next_to_fit(left: [Remainder]) -> Int? {
  shares = left.map(each => each.thickness / each.spread)
  largest = try shares.max()
  shares.find_where(share => share >= thin_share * largest)
}
