// The textbook formulas, which share nothing with the code that they check.

pub fn total(values: [F64]) -> F64 {
  var sum = 0.0
  for value in values { sum += value }
  sum
}

pub fn are_near(a: [F64], b: [F64], tolerance: F64) -> Bool {
  a.size == b.size and every i, value in a { value.is_near(b[i], tolerance * (1.0 + value.abs())) }
}

pub fn mean(rows: [List<F64>]) -> List<F64> {
  List.filled_by(rows[0].size, j => total(rows.map(row => row[j])) / F64(rows.size))
}

pub fn covariance(rows: [List<F64>]) -> List<List<F64>> {
  center = mean(rows)
  List.filled_by(center.size, i => List.filled_by(center.size, j => {
    total(rows.map(row => (row[i] - center[i]) * (row[j] - center[j]))) / F64(rows.size - 1)
  }))
}
