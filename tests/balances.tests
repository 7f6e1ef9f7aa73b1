// Tables with a balance: a column that's worked out to be 0, and is so but for rounding.
import outliers { Report, find }

// Goods, shipping and their total. The last order is ten times the rest.
const orders = [
  [52.5, 3.1, 55.6],
  [53.1, 8.3, 61.4],
  [59.3, 4.1, 63.4],
  [41.3, 5.9, 47.2],
  [45.8, 2.5, 48.3],
  [30.9, 5.6, 36.5],
  [11.5, 2.6, 14.1],
  [15.5, 4.2, 19.7],
  [14.7, 8.1, 22.8],
  [20.6, 8.5, 29.1],
  [34.5, 2.3, 36.8],
  [500.0, 5.0, 505.0],
]

fn with_balances() -> List<List<F64>> { orders.map(row => row[..] + [row[2] - (row[0] + row[1])]) }

fn Report.flagged(self) -> List<(Int, F64)> {
  @outliers.map(outlier => (outlier.row, outlier.distance.round_to(4)))
}

test "rounding in a balance flags no row, and doesn't hide a large order" {
  rows = with_balances()
  expect rows.count(row => row[3] != 0.0) == 3
  expect find(rows, 0.25).flagged() == [(11, 26.4596)]
  expect find(rows, 0.25).center[0].round_to(4) == 35.0111
  expect find(rows, 0.1).flagged() == [(11, 24.1013)]
  expect find(rows, 0.4, :count(1)).flagged() == [(11, 18.4768)]
}

test "a balance of a cent still counts" {
  var rows = with_balances()
  rows[6][3] = 0.01
  report = find(rows, 0.25)
  expect report.flagged() == [(6, F64.infinity()), (11, 26.4596)]
  suspects = report.outliers[0].suspects
  expect suspects.map(each => (each.column, each.distance.round_to(4), each.expected))
    == [(3, 2.0357, 0.0)]
}

test "so does a column that's in tiny units" {
  weights = [3, 5, 4, 2, 6, 3, 50, 4, 4, 5, 3, 4]
  rows = List.filled_by(12, row => orders[row][..] + [F64(weights[row]) * 1e-20])
  expect find(rows, 0.25).flagged() == [(6, 45.4359), (11, 22.6564)]
}

test "and a yes/no column beside large times" {
  waits = [20, 35, 12, 28, 41, 17, 30, 24, 38, 26]
  rows = List.filled_by(10, row => {
    (start, wait) = (1.8e12 + 1000.0 * F64(row), F64(waits[row]))
    copy [start, start + wait, wait, F64(Int(row == 2 or row == 7))][..]
  })

  expect find(rows, 0.2).flagged() == [(2, F64.infinity()), (7, F64.infinity())]
}
