// First guesses at which rows are central, after the DetMCD method of Hubert, Rousseeuw and
// Verdonck (2012). Each is fooled by a different kind of bad row, and none uses random numbers.
import parallel
import ./eigen
import ./matrix { Matrix }
import ./robust
import ./ties
import ./wild

type Start =
  // Ignores how the columns relate.
  | ball
  // The correlation after each score is squashed to between -1 and 1.
  | squashed
  // Spearman's correlation.
  | ranks
  // The scatter of the rows' directions from the median.
  | directions
  // The scatter of the half of the rows that are nearest the median.
  | inner_half
  // Gnanadesikan and Kettenring's covariance, from the spread of each pair's sum and difference.
  | pairwise

// The pairwise start takes two medians for each pair of columns, so it samples a longer table.
const pairwise_sample_size = 2000

// Returns each start's guess at how far out the rows are, and then one by their farthest values.
pub fn guesses(given: Matrix, count: Size) -> List<List<F64>> {
  table = ties.restored(given)
  (by_farthest, wild_rows) = (wild.guess(table, count), wild.rows(table, count))
  scores = standardize(table)
  var all = parallel.map(Start.all, start => start.guess(scores))
  all.push(by_farthest)

  // If most rows tie along an axis, its spread is just rounding. The good rows that don't tie would
  // then seem farther than wild ones that do.
  for row in wild_rows {
    for edit guess in all { guess[row] = F64.infinity() }
  }

  all
}

// Puts the columns on one scale, so that their units don't matter.
fn standardize(take table: Matrix) -> Matrix {
  claim result.row_count == (old table).row_count

  Matrix(table.row_count, table.columns.map(column => robust.scores(column)))
}

// Guesses each row's squared distance. Only the axes of the start's scatter are used, and the
// center and spread along each axis come from medians.
fn Start.guess(self, scores: Matrix) -> List<F64> {
  claim result.size == scores.row_count

  var distances = List.filled(scores.row_count, 0.0)
  for axis in eigen.axes(@scatter(scores)) {
    var positions = List.filled(scores.row_count, 0.0)
    for j, column in scores.columns { matrix.add_scaled(edit positions, axis[j], column) }
    add_squares(edit distances, robust.scores(positions))
  }

  distances
}

fn Start.scatter(self, scores: Matrix) -> List<List<F64>> {
  columns = scores.columns
  match self {
    :ball => matrix.identity(columns.size)
    :squashed => cosines(columns.map(column => column.map(score => score.tanh())))
    :ranks => cosines(columns.map(column => robust.centered_ranks(column)))
    :directions => {
      weighted_scatter(scores, radii(scores)
        .map(radius => if radius > 0.0 { 1.0 / radius } else { 0.0 }))
    }
    :inner_half => {
      all = radii(scores)
      limit = robust.median(all)
      weighted_scatter(scores, all.map(radius => if radius <= limit { 1.0 } else { 0.0 }))
    }
    :pairwise => pairwise_scatter(scores)
  }
}

// Returns the cosine of the angle between each pair of columns, or 0 if either is all zeros.
fn cosines(take columns: List<List<F64>>) -> List<List<F64>> {
  for edit column in columns {
    length = matrix.length(column)
    if length == 0.0 { continue }
    for edit value in column { value /= length }
  }

  matrix.cross_products(columns)
}

fn radii(scores: Matrix) -> List<F64> {
  var squares = List.filled(scores.row_count, 0.0)
  for column in scores.columns { add_squares(edit squares, column) }
  squares.map(square => square.sqrt())
}

fn weighted_scatter(scores: Matrix, weights: [F64]) -> List<List<F64>> {
  matrix.cross_products(scores.columns.map(column => {
    List.filled_by(column.size, row => column[row] * weights[row])
  }))
}

fn pairwise_scatter(scores: Matrix) -> List<List<F64>> {
  count = min(scores.row_count, pairwise_sample_size)
  sample = scores.columns.map(column => List.filled_by(count, i => column[i * column.size / count]))
  var scatter = matrix.identity(sample.size)
  for i, a in sample {
    for j, b in sample[..i] {
      sum = robust.median(List.filled_by(count, row => (a[row] + b[row]).abs()))
      difference = robust.median(List.filled_by(count, row => (a[row] - b[row]).abs()))
      scatter[i][j] = (sum * sum - difference * difference) / 4.0
      scatter[j][i] = scatter[i][j]
    }
  }

  scatter
}

fn add_squares(edit totals: [F64], values: [F64]) {
  require totals.size == values.size

  for i, value in values { totals[i] += value * value }
}
