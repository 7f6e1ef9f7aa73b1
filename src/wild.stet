// Finds the rows that are too large for any start to take.
import parallel
import sorted
import ./matrix { Matrix }
import ./robust

// This is well past the tail of a skewed column, so that an ordinary table has no wild rows.
const wild_ratio = 1000.0

// Returns the rows that are far larger than a core of `count` rows has any need to take. A row's
// size is that of its farthest value, in its column's scale.
pub fn rows(table: Matrix, count: Size) -> List<Int> {
  var sizes = List.filled(table.row_count, 0.0)
  for j, scale in parallel.map(table.columns, column => scale_of(column, count)) {
    for row, value in table.columns[j] {
      sizes[row] = max(sizes[row], half_gap(value, scale.center) / scale.unit)
    }
  }

  limit = wild_ratio * reach(sizes, count)
  var found = List<Int>()
  for row, size in sizes {
    if size > limit { found.push(row) }
  }

  found
}

data Scale { center: F64, unit: F64 }

// The unit is how far a core has to reach from the median. A median deviation wouldn't do, since
// it's only rounding if just over half of the values agree, and all of the others would then look
// wild.
fn scale_of(column: [F64], count: Size) -> Scale {
  center = robust.median(column)
  gaps = column.map(value => half_gap(value, center))
  least_gap = gaps.filter(gap => gap > 0.0).min() else 1.0
  Scale { center, unit: max(reach(gaps, count), least_gap) }
}

// Halves can't overflow.
fn half_gap(a: F64, b: F64) -> F64 { (a / 2.0 - b / 2.0).abs() }

// Returns the least limit that `count` of the sizes are within.
fn reach(take sizes: List<F64>, count: Size) -> F64 {
  sorted.select_nth(edit sizes, count - 1, (a, b) => a < b)
  sizes[count - 1]
}
