// Works out how much rounding the columns and planes of a core have.
//
// A column's *own* rounding comes from the size of its values. It may also have rounding that's
// *carried* from larger columns that a plane ties it to. If `end = start + wait`, a wait that's
// worked out from those times is no better than their last bit.
//
// A plane is *allowed* the rounding of all of its terms, which errs on the high side. Its *likely*
// rounding is as much of that as may really be in the core.
import math
import ./moments { Moments }
import ./remainder { Remainder }

// Values are trusted to 14 digits, which allows for some arithmetic and a trip through a CSV file.
pub const precision = 1e-14

// A column that's this much thinner than another waits its turn. It may be a near copy of an
// earlier one, and an equation can't tell how to share a term between two of those.
const thin_share = 1e-3

// Returns each column's own rounding: that of its values, and that of summing over the core's rows.
pub fn own(moments: Moments, row_count: Size) -> List<F64> {
  List.filled_by(moments.units.size, column => {
    spread = moments.spread(column)
    precision * moments.mean[column].hypot(spread) + F64.epsilon() * F64(row_count).sqrt() * spread
  })
}

// Returns the rounding in a weighted sum, given that of each column.
pub fn in_sum(weights: [F64], by_column: [F64]) -> F64 {
  math.sum_of_pairs(weights, by_column, (weight, each) => weight.abs() * each)
}

// Returns a plane's likely rounding, which is the last bit of its terms unless the core shows more.
pub fn likely(allowed_rounding: F64, thickness: F64) -> F64 {
  min(allowed_rounding, max(allowed_rounding / precision * F64.epsilon() / 2.0, 2.0 * thickness))
}

// Whether a plane needs a column: the part of its term that no other column shares is more than
// rounding.
pub fn is_needed(weight: F64, inverse_variance: F64, rounding: F64) -> Bool {
  weight.abs() > rounding * inverse_variance.sqrt()
}

// Returns the most rounding that any plane carries to each column.
pub fn carried(moments: Moments, own_rounding: [F64]) -> List<F64> {
  width = own_rounding.size
  var most = List.filled(width, 0.0), inverse_variances = List.filled(width, 0.0)
  var left = List.filled_by(width, j => Remainder(moments, j))
  loop {
    for flat in left.filter(each => is_flat(each, own_rounding)) {
      allowed_rounding = in_sum(flat.normal, own_rounding)
      likely_rounding = likely(allowed_rounding, flat.thickness)
      for j, weight in flat.normal {
        if is_needed(weight, inverse_variances[j], allowed_rounding) {
          most[j] = max(most[j], likely_rounding / weight.abs())
        }
      }
    }

    left.retain(each => not is_flat(each, own_rounding))
    fitted = left.remove(next_to_fit(left) else return most)
    fitted.fit(edit left, edit inverse_variances)
  }
}

fn is_flat(rest: Remainder, own_rounding: [F64]) -> Bool {
  rest.thickness <= in_sum(rest.normal, own_rounding)
}

fn next_to_fit(left: [Remainder]) -> Int? {
  shares = left.map(each => each.thickness / each.spread)
  largest = try shares.max()
  shares.find_where(share => share >= thin_share * largest)
}
