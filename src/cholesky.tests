test "what's left of a vector is at right angles to the basis, however little is left" {
  basis: List<List<F64>> = [[2.0 / 7.0, 3.0 / 7.0, 6.0 / 7.0]]
  (_, across) = split_by_basis([0.2, 0.3, 0.6 + 1e-13], basis)
  expect math.dot(across, basis[0]).abs() <= 1e-14 * matrix.length(across)
}
