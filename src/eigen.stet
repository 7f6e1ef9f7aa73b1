// The principal axes of a scatter matrix.
import math
import ./matrix

// The rotations settle in about ten sweeps, but a singular matrix can keep turning on its rounding.
// The axes are at right angles whenever they stop.
const max_sweeps = 30

// Returns unit eigenvectors of a symmetric matrix, in no particular order. This is the one-sided
// Jacobi method, which rotates pairs of columns until all of them are at right angles.
pub fn axes(take columns: List<List<F64>>) -> List<List<F64>> {
  size = columns.size
  var found = matrix.identity(size)
  for _ in 0..max_sweeps {
    var is_settled = true
    for i in 0..size {
      for j in 0..i {
        angle = angle_to_square(columns[i], columns[j]) else continue
        columns.edit_two(i, j, (edit a, edit b) => rotate(edit a, edit b, angle))
        found.edit_two(i, j, (edit a, edit b) => rotate(edit a, edit b, angle))
        is_settled = false
      }
    }

    if is_settled { break }
  }

  found
}

// Returns the rotation that puts two vectors at right angles, or none if they already are.
fn angle_to_square(a: [F64], b: [F64]) -> F64? {
  (aa, ab, bb) = (math.dot(a, a), math.dot(a, b), math.dot(b, b))
  if ab.abs() <= 1e-12 * (aa * bb).sqrt() { return none }
  0.5 * (2.0 * ab / (aa - bb)).atan()
}

simd fn rotate(edit a: [F64], edit b: [F64], angle: F64) {
  require a.size == b.size

  (cosine, sine) = (angle.cos(), angle.sin())
  for i in 0..a.size {
    (a[i], b[i]) = (cosine * a[i] + sine * b[i], cosine * b[i] - sine * a[i])
  }
}
