import ./plain
import ./samples

test "moments match the textbook's, for rows that fill any number of blocks" {
  count = each(2, 3, block_size - 1, block_size, block_size + 1, 600)
  rows = samples.correlated(count, 2 * count, 3, 0.7)
    .map(row => { copy [row[0] + 1000.0, row[1] * 50.0, row[2]][..] })

  odd_rows = List.filled_by(count, i => 2 * i + 1)
  chosen = odd_rows.map(row => rows[row])
  moments = Moments(Matrix.of_rows(rows), odd_rows)
  expect plain.are_near(moments.center(), plain.mean(chosen), 1e-13)
  expect plain.are_near(
    moments.covariance(1.0).flatten(),
    plain.covariance(chosen).flatten(),
    1e-12,
  )
}

test "a column of one value has that mean and no spread, whatever its size" {
  value = each(0.0, 0.1, -7.3, 5e-324, F64.max_value())
  moments = Moments(Matrix(1000, [List.filled(1000, value)]), samples.first_rows(1000))
  expect moments.center() == [value]
  expect moments.spread(0) == 0.0
}
