// A table of numbers. It's stored by columns, so that the inner loops run along many rows.
import math

// Work is done on this many rows at a time, so that it stays in the cache.
pub const block_size = 256

pub type Matrix { pub readonly row_count: Size, pub readonly columns: List<List<F64>> }
  where every column in columns { column.size == row_count }

pub fn Matrix.new(row_count: Size, take columns: List<List<F64>>) -> Matrix {
  Matrix { row_count, columns }
}

pub fn Matrix.of_rows(rows: [List<F64>]) -> Matrix {
  require rows.size > 0

  Matrix(rows.size, List.filled_by(rows[0].size, column => rows.map(row => row[column])))
}

pub fn Matrix.row(self, row: Int) -> List<F64> { @columns.map(column => column[row]) }

// Replaces each value in a column whose size is under the limit with 0.
pub fn Matrix.clear_under(edit self, column: Int, limit: F64) {
  @columns[column] = @columns[column].map(value => if value.abs() < limit { 0.0 } else { value })
}

// Turns one row into a block, which has a list for each column.
pub fn as_block(row: [F64]) -> List<List<F64>> { row.map(value => List.filled(1, value)) }

pub fn identity(size: Size) -> List<List<F64>> {
  List.filled_by(size, i => List.filled_by(size, j => if i == j { 1.0 } else { 0.0 }))
}

// Adds `factor` times `source` to `target`.
pub simd fn add_scaled(edit target: [F64], factor: F64, source: [F64]) {
  require target.size == source.size

  for i in 0..target.size { target[i] += factor * source[i] }
}

// The same, but where `source` is 0 it leaves `target` alone, even if the factor has overflowed.
pub simd fn add_scaled_sparse(edit target: [F64], factor: F64, source: [F64]) {
  require target.size == source.size

  for i in 0..target.size {
    target[i] += if source[i] == 0.0 { 0.0 } else { factor * source[i] }
  }
}

pub fn length(vector: [F64]) -> F64 { math.dot(vector, vector).sqrt() }

// Returns the dot product of each pair of columns.
pub fn cross_products(columns: [List<F64>]) -> List<List<F64>> {
  columns.map(a => columns.map(b => math.dot(a, b)))
}

// Folds a block of rows into the columns of an upper triangle, by Householder reflections, so that
// the triangle's cross products grow by the block's. Adding up the cross products themselves would
// lose half of the digits, and then a thin core couldn't be told from a flat one.
pub fn fold_into_triangle(edit triangle: [List<F64>], take block: List<List<F64>>) {
  require triangle.size == block.size

  for j in 0..block.size {
    pivot = replace(edit block[j], [])
    squares = math.dot(pivot, pivot)
    if squares < negligible_squares { continue }

    corner = triangle[j][j]
    reflected = -(corner * corner + squares).sqrt().copysign(corner)
    head = corner - reflected
    triangle[j][j] = reflected
    for k in j + 1..block.size {
      amount = 2.0 * (head * triangle[k][j] + math.dot(pivot, block[k])) / (head * head + squares)
      triangle[k][j] -= amount * head
      add_scaled(edit block[k], -amount, pivot)
    }
  }
}

// Callers scale their columns to about 1, so this is far below rounding. A reflection that was made
// from squares near underflow would distort the other columns.
const negligible_squares = 1e-200
