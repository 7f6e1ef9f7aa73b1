import ./plain
import ./samples

// With fewer than 5 entries in each vector, the matrix is singular.
test "the axes are orthonormal, and the matrix only stretches them" (seed: u16) {
  scatter = matrix.cross_products(samples.correlated(seed, 5, Int(seed) % 8, 0.3))
  found = axes(scatter)
  for i, axis in found {
    for j, other in found {
      expect math.dot(axis, other).is_near(F64(Int(i == j)), 1e-12)
    }

    image = scatter.map(row => math.dot(row, axis))
    expect plain.are_near(image, axis.map(entry => entry * math.dot(image, axis)), 1e-8)
  }
}

test "two columns of equal variance have the diagonals as axes" {
  expect axes([[1.0, 0.5], [0.5, 1.0]]).flatten().all(entry => (entry * entry).is_near(0.5, 1e-15))
}
