// Sizes up rows by their values one at a time, and finds those too large for any start to take.
import parallel
import sorted
import ./matrix { Matrix }
import ./robust

// This is well past the tail of a skewed column, so that an ordinary table has no wild rows.
const wild_ratio = 1000.0

// A value counts as at least this large if it differs from one that a whole core could share. That
// puts its row after the ordinary ones, but before those that are far out.
const stray_size = 10.0

// No scale can tell a fill value among zeros from a "yes", so it's known by having this size.
const least_fill = 1e15

// Returns the rows that have a fill value, or are far larger than a core of `count` rows has any
// need to take. A row's size is that of its farthest value, in its column's scale.
pub fn rows(table: Matrix, count: Size) -> List<Int> {
  has_fill = find_fills(table, count)
  var sizes = has_fill.map(is_filled => if is_filled { F64.infinity() } else { 0.0 })
  for j, scale in parallel.map(table.columns, column => scale_of(column, count)) {
    for row, value in table.columns[j] { sizes[row] = max(sizes[row], scale.size_of(value)) }
  }

  limit = wild_ratio * reach(sizes, count)
  var found = List<Int>()
  for row, size in sizes {
    if has_fill[row] or size > limit { found.push(row) }
  }

  found
}

// Says which rows have a fill value in a column that a whole core could have as 0.
fn find_fills(table: Matrix, count: Size) -> List<Bool> {
  var has_fill = List.filled(table.row_count, false)
  for column in table.columns {
    if column.count(value => value == 0.0) < count { continue }
    if column.all(value => value.abs() < least_fill) { continue }

    // If a start took a value that's nearly as large, refinement would draw the fill values in.
    for row, value in column {
      if value.abs() >= least_fill / wild_ratio { has_fill[row] = true }
    }
  }

  // If those outnumber the bad share, some are good rows, and would crowd out the wild ones.
  if has_fill.count(is_filled => not is_filled) < count {
    return List.filled(table.row_count, false)
  }

  has_fill
}

// Guesses how far out each row is by its farthest values. In a sum of squares, a tight clump that's
// central in many columns could make up for being far out in one. Taking just the farthest value
// would leave many ties, which the rows' order would settle.
pub fn guess(table: Matrix, count: Size) -> List<F64> {
  claim result.size == table.row_count

  var totals = List.filled(table.row_count, 0.0)
  for j, scale in parallel.map(table.columns, column => scale_of(column, count)) {
    for row, value in table.columns[j] {
      var size = scale.size_of(value)
      if scale.is_shared and size > 0.0 { size = max(size, stray_size) }
      totals[row] += size.powi(8)
    }
  }

  totals
}

// `is_shared` says that a whole core could have the center as its value.
data Scale { center: F64, unit: F64, is_shared: Bool }

fn Scale.size_of(self, value: F64) -> F64 { half_difference(value, @center) / @unit }

// The unit is how far a core has to reach from the median. A median deviation wouldn't do, since
// it's only rounding if just over half of the values agree, and all of the others would then look
// wild.
fn scale_of(column: [F64], count: Size) -> Scale {
  center = robust.median(column)
  differences = column.map(value => half_difference(value, center))
  needed = reach(differences, count)
  if needed > 0.0 { return Scale { center, unit: needed, is_shared: false } }

  // Every difference may be a fill value's, so the center's own difference from 0 counts as one.
  least = (differences + [half_difference(center, 0.0)])
      .filter(difference => difference > 0.0)
      .min()
    else 1.0
  Scale { center, unit: least, is_shared: true }
}

// Halves can't overflow.
fn half_difference(a: F64, b: F64) -> F64 { (a / 2.0 - b / 2.0).abs() }

// Returns the least limit that `count` of the sizes are within.
fn reach(take sizes: List<F64>, count: Size) -> F64 {
  sorted.select_nth(edit sizes, count - 1, (a, b) => a < b)
  sizes[count - 1]
}
