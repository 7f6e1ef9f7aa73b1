test "a row is wild when it's over a thousand times as far out as a core has to reach" {
  table = Matrix(7, [[0.0, -1.0, 1.0, -2.0, 2000.0, -2001.0, 1e50]])
  expect rows(table, 4) == [5, 6]
  expect rows(table, 5) == [6]
  expect rows(table, 7).is_empty()
}

test "each column has its own scale, even one that's mostly or wholly one value" {
  table =
    Matrix(5, [[1e9, 2e9, 3e9, 4e9, 5e9], [0.0, 0.0, 0.0, 1e-9, 1e-3], [7.0, 7.0, 7.0, 7.0, 7.0]])

  expect rows(table, 3) == [4]
}

test "a row that leaves a shared value is guessed to be past the ordinary ones, but not the far ones" {
  guessed =
    guess(Matrix(6, [[0.0, 1.0, -1.0, 3.0, 0.0, -999.0], [0.0, 0.0, 0.0, 0.0, 1.0, 0.0]]), 4)
  expect guessed[3] < guessed[4] < guessed[5]
}

test "a value among zeros is wild from a size of 1e15, if a core could be all zeros" {
  table = Matrix(5, [
    [1.0, 2.0, 3.0, 4.0, 5.0],
    [0.0, -0.0, 0.0, 0.0, -1e15],
    [0.0, 0.0, 0.0, 1e15 - 1.0, 0.0],
  ])
  expect rows(table, each(3, 4)) == [4]
  expect rows(table, 5).is_empty()
}

test "values of 1e15 among zeros don't hide a wild row when there are too many to be bad" {
  table =
    Matrix(5, [[1e15, 0.0, 0.0, 0.0, 0.0], [0.0, 1e15, 0.0, 0.0, 0.0], [1.0, 2.0, 3.0, 4.0, 1e9]])
  expect rows(table, 4) == [4]
}
