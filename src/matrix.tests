import ./plain
import ./samples

test "rows come back as they went in" {
  table = Matrix.of_rows([[1.0, 2.0], [3.0, 4.0], [5.0, 6.0]])
  expect table.columns[1] == [2.0, 4.0, 6.0]
  expect table.row(2) == [5.0, 6.0]
}

test "a triangle has the cross products of all the blocks that were folded into it" (seed: u16) {
  rows = samples.correlated(seed, 12, 4, 0.5)
  split = Int(seed) % 11 + 1
  var triangle = List.filled(4, List.filled(4, 0.0))
  fold_into_triangle(edit triangle, Matrix.of_rows(rows[..split]).columns)
  fold_into_triangle(edit triangle, Matrix.of_rows(rows[split..]).columns)

  for i, products in cross_products(triangle) {
    expected = List.filled_by(4, j => plain.total(rows.map(row => row[i] * row[j])))
    expect plain.are_near(products, expected, 1e-13)
    expect triangle[i][i + 1..].all(entry => entry == 0.0)
  }
}

test "a column near underflow doesn't distort the next one" {
  var triangle = List.filled(2, List.filled(2, 0.0))
  fold_into_triangle(edit triangle, [[3e-162, 2e-162], [3.0, 4.0]])
  expect length(triangle[1]).is_near(5.0, 1e-14)
}
