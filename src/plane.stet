// The equation of a plane that a core lies in.

// Says that the sum of `coefficients[j] * row[j]` is `constant`.
pub data Plane {
  // The column that the equation determines. Its coefficient is 1, and those after it are 0.
  column: Int,
  coefficients: List<F64>,
  constant: F64,
  // The allowance for rounding. No core row misses the equation by more.
  tolerance: F64,
}
