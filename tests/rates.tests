// Tables with a column that's mostly one value, but for the rounding of working it out.
import outliers { find }
import random

test "the last bit of one tax rate doesn't let a wild row into the core" {
  rows: List<List<F64>> = [
    [83.0, 0.07, 3.0],
    [72.0, 0.07, 6.0],
    [14.0, 0.07, 2.0],
    [28.0, 0.19, 9.0],
    [57.0, 0.19, 7.0],
    [12.0, 0.18999999999999997, 6.0],
    [72.0, 0.19, 5.0],
    [62.0, 0.19, 3.0],
    [34.0, 0.19, 6.0],
    [94.0, 0.19, 3.0],
    [64.0, 0.19, 7.0],
    [21.0, 0.19, 1e9],
  ]

  report = find(rows, 0.25)
  expect not report.core.has(11) and report.center[2] < 10.0
  expect report.outliers.map(outlier => outlier.row) == [11] and report.distances[11] > 1e8
}

test "nor do the last bits of a thousand" {
  var rng = random.new(each(0..5))
  rows = List.filled_by(1000, row => {
    goods = (10.0 + 90.0 * rng.float()).round_to(2)
    tax = goods * (if row < 230 { 0.07 } else { 0.19 })
    copy [goods, tax / goods, if row < 950 { F64(2 + rng.below(8)) } else { 1e9 }][..]
  })

  expect find(rows, 0.25).core.all(row => row < 950)
}
