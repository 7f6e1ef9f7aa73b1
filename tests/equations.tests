// Equations as a person reads them.
import outliers { find }
import ../src/samples

test "a column of one value is written with all of its digits" {
  value = each(1800000000123.0, 1800000000123456.0, 0.1 + 0.2)
  rows = samples.correlated(1, 20, 1, 0.0).map(row => row + [value])
  expect find(rows, 0.1).planes[0].equation(["size", "batch"]) == "batch = {value}"
}

test "the rounding of large columns doesn't show up as a constant or a factor" {
  spread = each(1e3, 1e5, 1e7)
  rows = samples.correlated(each(0..4), 60, 2, 0.0).map(row => {
    (start, wait) = (1.8e9 + spread * row[0], 30.0 + 5.0 * row[1])
    copy [start, wait, start + wait][..]
  })

  expect find(rows, 0.1).planes[0].equation(["start", "wait", "end"]) == "end = start + wait"
}
