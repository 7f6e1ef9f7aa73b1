// Finds columns that are mostly one value but for rounding. If that rounding set a column's scale,
// its other values would seem farther out than any wild row.
import parallel
import ./matrix { Matrix }
import ./rounding { precision }
import ./robust

// This is about as much as a row may miss a plane by.
const own_rounding_share = 1e-13

// A difference has the rounding of the larger columns that it came from. Values that differ by more
// than this share of their median are never put down to that, since a column may just be in tiny
// units.
const max_share_of_median = 1e-5

// Where most of a column agrees with its median but for rounding, this makes them agree exactly.
pub fn restored(table: Matrix) -> Matrix {
  claim result.row_count == table.row_count

  medians = parallel.map(table.columns, column => robust.median(column))
  largest = medians.map(median => median.abs()).max() else panic("a table has a column")
  Matrix(table.row_count, List.filled_by(medians.size, j => {
    (values, median) = (table.columns[j][..], medians[j])
    carried_rounding = min(precision * largest, max_share_of_median * median.abs())
    limit = max(own_rounding_share * median.abs(), carried_rounding)
    is_shared = 2 * values.count(value => value.is_near(median, limit)) > values.size
    values.map(value => if is_shared and value.is_near(median, limit) { median } else { value })
  }))
}
