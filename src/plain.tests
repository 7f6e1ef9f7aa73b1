// The textbook formulas, which share nothing with the code that they check.

pub fn total(values: [F64]) -> F64 {
  var sum = 0.0
  for value in values { sum += value }
  sum
}

pub fn are_near(a: [F64], b: [F64], tolerance: F64) -> Bool {
  a.size == b.size and every i, value in a { value.is_near(b[i], tolerance * (1.0 + value.abs())) }
}
