// Rows for the tests.
import math
import random
import ./balances { ClearedTable }
import ./matrix { Matrix }
import ./plain

// Returns normal rows around 0. Each column has variance 1, and each pair the given correlation.
pub fn correlated(seed: Int, row_count: Size, width: Size, correlation: F64) -> List<List<F64>> {
  var rng = random.new(seed)
  List.filled_by(row_count, _ => {
    common = correlation.sqrt() * rng.normal()
    List.filled_by(width, _ => common + (1.0 - correlation).sqrt() * rng.normal())
  })
}

// Returns a table of just these values, as if it had no balances.
pub fn as_table(rows: [List<F64>]) -> ClearedTable {
  ClearedTable { values: Matrix.of_rows(rows), balances: [] }
}

pub fn first_rows(count: Size) -> List<Int> { List.filled_by(count, row => Int(row)) }

// Returns rows of three unrelated columns, and a fourth that is 2 * first - 3 * third + 5.
pub fn on_a_plane(seed: Int, row_count: Size) -> List<List<F64>> {
  correlated(seed, row_count, 3, 0.0).map(row => row + [2.0 * row[0] - 3.0 * row[2] + 5.0])
}

// Returns rows whose last column is 2 * first - 3 * second + 5, but for an error of about
// `thickness` times the size of those terms.
pub fn near_a_plane(seed: Int, thickness: F64) -> List<List<F64>> {
  correlated(seed, 40, 3, 0.0)
    .map(row => row[..2] + [2.0 * row[0] - 3.0 * row[1] + 5.0 + 11.0 * thickness * row[2]])
}

// Returns rows whose columns rise and fall together, but for a tight clump at the front. Its values
// are alternately high and low by about one standard deviation, so each is ordinary.
pub fn with_clump(seed: Int, row_count: Size, width: Size, clump_size: Size) -> List<List<F64>> {
  var rows = correlated(seed, row_count, width, 0.97)
  for edit row in rows[..clump_size] {
    for j, edit value in row {
      value = 0.2 * value + (if j % 2 == 0 { 1.0 } else { -1.0 })
    }
  }

  rows
}

// Returns whole numbers with up to three planes. The last row has up to two wrong values.
pub fn with_planes(edit rng: random.Rng) -> List<List<F64>> {
  free_count = 2 + rng.below(3)
  var rows = List.filled_by(20, _ => List.filled_by(free_count, _ => F64(rng.below(100))))
  for _ in 0..rng.below(4) {
    factors = rows[0].map(_ => if rng.chance(0.4) { 0.0 } else { F64(rng.below(7) - 3) })
    (at, constant) = (rng.below(factors.size + 1), F64(rng.below(3)))
    for edit row in rows { row.insert(at, math.dot(factors, row) + constant) }
  }

  for _ in 0..rng.below(3) { rows[19][rng.below(rows[0].size)] += F64(1 + rng.below(50)) }
  rows
}

pub type Kind = normal | clumped | skewed | tied | flat

// Returns rows of a kind, with each column moved off 0 and put in a unit of its own.
pub fn of_kind(kind: Kind, seed: Int, row_count: Size, width: Size) -> List<List<F64>> {
  var rng = random.new(seed + 1)
  normal = correlated(seed, row_count, width, 0.6)
  var rows = match kind {
    :normal => normal
    :clumped => with_clump(seed, row_count, width, row_count / 6)
    :skewed => normal.map(row => row.map(value => value.exp()))
    :tied => normal.map(row => row.map(value => value.round()))
    :flat => flattened(normal, rng.below(width))
  }

  for column in 0..width {
    (offset, unit) = (F64(rng.below(10)), F64(10).powi(rng.below(13) - 6))
    for edit row in rows { row[column] = (row[column] + offset) * unit }
  }

  rng.shuffle(edit rows)
  rows
}

// Makes a column the sum of those before it, in all but the first tenth of the rows.
fn flattened(take rows: List<List<F64>>, column: Int) -> List<List<F64>> {
  for edit row in rows[rows.size / 10..] { row[column] = plain.total(row[..column]) }
  rows
}

// Returns the rows with just these columns, in this order.
pub fn with_columns(rows: [List<F64>], columns: [Int]) -> List<List<F64>> {
  rows.map(row => columns.map(column => row[column]))
}

// Returns the place that each column had before.
pub fn shuffle_columns(edit rows: List<List<F64>>, edit rng: random.Rng) -> List<Int> {
  var order = first_rows(rows[0].size)
  rng.shuffle(edit order)
  rows = with_columns(rows, order)
  order
}

pub fn floats(rows: [List<Int>]) -> List<List<F64>> {
  rows.map(row => row.map(value => F64(value)))
}

pub const scores: List<List<Int>> = [
  [10, 11, 10],
  [12, 12, 13],
  [14, 13, 14],
  [16, 17, 17],
  [18, 18, 17],
  [20, 19, 20],
  [22, 23, 22],
  [24, 24, 25],
  [26, 25, 24],
]

// Goods, shipping, their total, and weight.
pub const orders: List<List<Int>> = [
  [50, 8, 58, 3],
  [60, 11, 71, 5],
  [65, 7, 72, 4],
  [70, 10, 80, 2],
  [80, 9, 89, 6],
  [85, 12, 97, 3],
  [95, 8, 103, 5],
  [100, 10, 110, 4],
  [115, 6, 121, 4],
]

// Stands for a gap in `with_gaps`.
pub const gap = -999.0

pub fn with_gaps(rows: [List<F64>]) -> List<List<F64?>> {
  rows.map(row => row.map(value => if value == gap { none } else { some(value) }))
}

// Leaves out each value with the given chance.
pub fn punched(values: [F64], chance: F64, edit rng: random.Rng) -> List<F64?> {
  values.map(value => if rng.chance(chance) { none } else { some(value) })
}

// Leaves out the columns whose bits are set.
pub fn lacking(row: [F64], bits: Int) -> List<F64?> {
  List.filled_by(row.size, j => if ((bits >> j) & 1) == 1 { none } else { some(row[j]) })
}
