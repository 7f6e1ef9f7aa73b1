// The textbook formulas, which share nothing with the code that they check.

pub fn total(values: [F64]) -> F64 {
  var sum = 0.0
  for value in values { sum += value }
  sum
}

pub fn are_near(a: [F64], b: [F64], tolerance: F64) -> Bool {
  a.size == b.size and every i, value in a { value.is_near(b[i], tolerance * (1.0 + value.abs())) }
}

pub fn without<T: Copy + Owned>(items: [T], at: Int) -> List<T> { items[..at] + items[at + 1..] }

pub fn mean(rows: [List<F64>]) -> List<F64> {
  List.filled_by(rows[0].size, j => total(rows.map(row => row[j])) / F64(rows.size))
}

pub fn covariance(rows: [List<F64>]) -> List<List<F64>> {
  center = mean(rows)
  List.filled_by(center.size, i => List.filled_by(center.size, j => {
    total(rows.map(row => (row[i] - center[i]) * (row[j] - center[j]))) / F64(rows.size - 1)
  }))
}

// Returns the determinant and the inverse of a covariance, by Gauss-Jordan elimination.
fn eliminate(square: [List<F64>]) -> (F64, List<List<F64>>) {
  size = square.size
  var rows = List.filled_by(size, i => square[i] + List.filled_by(size, j => F64(Int(i == j))))
  var product = 1.0
  for i in 0..size {
    pivot = rows[i][i]
    product *= pivot
    rows[i] = rows[i].map(entry => entry / pivot)
    for other in 0..size {
      if other == i { continue }
      rows[other] = List.filled_by(2 * size, j => rows[other][j] - rows[other][i] * rows[i][j])
    }
  }

  (product, rows.map(row => copy row[size..]))
}

pub fn log_determinant(rows: [List<F64>]) -> F64 { eliminate(covariance(rows)).0.ln() }

// Returns each column's term of a squared Mahalanobis distance.
pub fn distance_terms(row: [F64], center: [F64], spread: [List<F64>]) -> List<F64> {
  (_, inverse) = eliminate(spread)
  List.filled_by(row.size, i => {
    total(
      List.filled_by(row.size, j => (row[i] - center[i]) * inverse[i][j] * (row[j] - center[j]))
    )
  })
}

// Returns the size of each column's term, but no more than the greater of its squared distance
// alone and what the row's loses without it.
pub fn capped_terms(row: [F64], center: [F64], spread: [List<F64>]) -> List<F64> {
  terms = distance_terms(row, center, spread)
  List.filled_by(row.size, j => {
    others = without(spread, j).map(entries => without(entries, j))
    loss = total(terms) - total(distance_terms(without(row, j), without(center, j), others))
    min(terms[j].abs(), max((row[j] - center[j]).powi(2) / spread[j][j], loss))
  })
}

// Returns how far rounding may move a squared distance or a determinant, relative to its size. The
// first term is for the covariance's rounding, and the second for the center's.
pub fn rounding(center: [F64], spread: [List<F64>]) -> F64 {
  (_, inverse) = eliminate(spread)
  total(List.filled_by(spread.size, i => {
    1e-12 * spread[i][i] * inverse[i][i] + 1e-14 * center[i].abs() * inverse[i][i].sqrt()
  }))
}

// Returns how much of a normal distribution's variance is found in its innermost `share`.
pub fn inner_variance(share: F64, dimensions: Int) -> F64 {
  if share == 1.0 or dimensions == 0 { return 1.0 }
  var low = 0.0, high = 1000.0
  for _ in 0..70 {
    middle = (low + high) / 2.0
    if chi_squared(middle, dimensions) < share { low = middle } else { high = middle }
  }

  chi_squared(high, dimensions + 2) / share
}

// This is the recurrence of Abramowitz and Stegun 26.4.8.
fn chi_squared(x: F64, degrees: Int) -> F64 {
  if degrees == 0 { return 1.0 }
  if degrees == 1 { return (x / 2.0).sqrt().erf() }
  half = F64(degrees) / 2.0
  chi_squared(x, degrees - 2) - (x / 2.0).pow(half - 1.0) * (-x / 2.0).exp() / half.gamma()
}

// Keeps the nearest rows until they stop changing. Returns each core along the way.
pub fn refinement(rows: [List<F64>], take core: List<Int>) -> List<List<Int>> {
  var cores = List<List<Int>>()
  while not cores.has(core) {
    cores.push(core)
    kept = core.map(row => rows[row])
    (center, spread) = (mean(kept), covariance(kept))
    squares = rows.map(row => total(distance_terms(row, center, spread)))
    ranked = List.filled_by(rows.size, row => Int(row)).sorted_by(row => squares[row])
    core = ranked[..core.size].sorted()
  }

  cores
}

// Returns the total size of an equation's terms, taking each at its root mean square over the rows.
pub fn size_of_terms(coefficients: [F64], rows: [List<F64>]) -> F64 {
  squares = mean(rows.map(row => row.map(value => value * value)))
  total(List.filled_by(squares.size, j => coefficients[j].abs() * squares[j].sqrt()))
}

// Returns the rows that are over 1,000 times as far from the columns' medians as a core has to
// reach. A column that a core could share goes by its least difference, counting the median's
// from 0.
pub fn wild_rows(rows: [List<F64>], core_size: Int) -> List<Int> {
  var sizes = List.filled(rows.size, 0.0)
  for j in 0..rows[0].size {
    values = rows.map(row => row[j]).sorted_by(value => value)
    median = (values[(rows.size - 1) / 2] + values[rows.size / 2]) / 2.0
    differences = rows.map(row => (row[j] - median).abs())
    var unit = differences.sorted_by(difference => difference)[core_size - 1]
    if unit == 0.0 {
      unit = (differences + [median.abs()]).filter(difference => difference > 0.0).min() else 1.0
    }

    for row, difference in differences { sizes[row] = max(sizes[row], difference / unit) }
  }

  reach = sizes.sorted_by(size => size)[core_size - 1]
  List.filled_by(rows.size, row => Int(row)).filter(row => sizes[row] > 1000.0 * reach)
}
