// Decides how many rows the core holds, and which.
import sorted

// Returns the number of rows that are left when the bad share of them, rounded down, is set aside.
pub fn size(row_count: Size, bad_share: F64) -> Size {
  require 0.0 <= bad_share < 0.5

  claim result <= row_count
  claim row_count == 0 or 2 * result > row_count

  // No more than the share is set aside, and one more row would pass it or leave no majority.
  claim result == row_count or F64(row_count - result) / F64(row_count) <= bad_share
  claim 2 * (result - 1) <= row_count
    or not F64(row_count - result + 1) / F64(row_count) <= bad_share

  // This compares quotients, since a product can fall just short: 0.29 * 100.0 is under 29.
  var bad = 0
  while 2 * (bad + 1) < row_count and F64(bad + 1) / F64(row_count) <= bad_share { bad += 1 }
  row_count - bad
}

// Returns the `count` rows with the least distances, in row order. The earlier row wins a tie.
pub fn nearest(distances: [F64], count: Size) -> List<Int> {
  require 1 <= count <= distances.size

  claim is_core(result, count, distances.size)
  claim are_nearest(result, distances)

  var ranked = copy distances
  sorted.select_nth(edit ranked, count - 1, (a, b) => a < b)
  limit = ranked[count - 1]
  rows_within(distances, limit, count - distances.count(distance => distance < limit))
}

// Returns the rows that are nearer than the limit, and the first `tie_count` of those right at it.
fn rows_within(distances: [F64], limit: F64, tie_count: Int) -> List<Int> {
  require 0 <= tie_count <= distances.count(each => each == limit)

  claim is_core(result, distances.count(each => each < limit) + tie_count, distances.size)
  claim are_nearest(result, distances)

  var rows = List<Int>(), ties = 0
  for row, distance in distances {
    invariant ties == min(tie_count, distances[..row].count(each => each == limit))
    invariant is_core(rows, distances[..row].count(each => each < limit) + ties, row)
    invariant every kept in rows { distances[kept] <= limit }
    invariant every other in 0..row {
      rows.has(other)
        or not (distances[other] < limit or (distances[other] == limit and ties < tie_count))
    }

    invariant are_nearest(rows, distances[..row])

    if distance < limit {
      rows.push(row)
    } else if distance == limit and ties < tie_count {
      rows.push(row)
      ties += 1
    }
  }

  rows
}

// Whether `rows` are exactly `count` different rows of a table, in ascending order.
pub spec fn is_core(rows: [Int], count: Int, row_count: Int) -> Bool {
  rows.size == count
    and (every row in rows { 0 <= row < row_count })
    and every i in 1..rows.size { rows[i - 1] < rows[i] }
}

// Whether no row that's left out is nearer than one of `rows`, or as near and earlier.
pub spec fn are_nearest(rows: [Int], distances: [F64]) -> Bool {
  every kept in rows {
    0 <= kept < distances.size
      and not distances[kept].is_nan()
      and every other, distance in distances {
        if distance < distances[kept] or (distance == distances[kept] and other < kept) {
          rows.has(other)
        }
      }
  }
}
