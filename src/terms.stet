// Leaves out of an equation the columns that have only rounding to do with it.
//
// Rounding gives every column some weight, and a column that's close to a real term takes a part of
// that term's weight. So the others have to be fitted again without it.
import ./cholesky { Cholesky, Split }
import ./moments { Moments }
import ./numbering { numbers_below }
import ./remainder { Remainder }
import ./rounding

// A short core can show less rounding than it has, so a term has to be this many times as large.
const term_margin = 4.0

// A column in terms of earlier ones. `thickness` is what they leave unexplained, and
// `inverse_variances` is 1 over the variance that each of them shares with no other.
pub data Terms { column: Int, normal: List<F64>, thickness: F64, inverse_variances: List<F64> }

// Starts with all of the free columns that a column was split by.
pub fn Terms.new(split: Split, fitted: Cholesky) -> Terms {
  Terms {
    column: split.column,
    normal: split.normal,
    thickness: split.thickness,
    inverse_variances: fitted.inverse_variances,
  }
}

pub fn Terms.trimmed(
  take self,
  moments: Moments,
  allowed_rounding: F64,
  likely_rounding: F64,
) -> Terms {
  least = min(allowed_rounding, term_margin * likely_rounding)
  loop {
    slight = @columns()
      .filter(j => {
        @normal[j].abs() * moments.spread(j) <= allowed_rounding
          or not rounding.is_needed(@normal[j], @inverse_variances[j], least)
      })
      .sorted_by(j => @normal[j].abs() / @inverse_variances[j].sqrt())
    if slight.is_empty() { return self }

    // Two columns may each stand in for the other, and then the plane can't do without both.
    var count = slight.size, rest = @without(moments, slight)
    while count > 1 and rest.thickness > @thickness + allowed_rounding {
      count /= 2
      rest = @without(moments, slight[..count])
    }

    self = rest
  }
}

fn Terms.columns(self) -> List<Int> {
  numbers_below(@normal.size).filter(j => j != @column and @normal[j] != 0.0)
}

fn Terms.without(self, moments: Moments, dropped: [Int]) -> Terms {
  kept = @columns().filter(j => not dropped.has(j))
  var left = (kept + [@column]).map(j => Remainder(moments, j))
  var inverse_variances = List.filled(@normal.size, 0.0)
  for _ in kept { left.remove(0).fit(edit left, edit inverse_variances) }
  Terms { column: @column, normal: left[0].normal, thickness: left[0].thickness, inverse_variances }
}
