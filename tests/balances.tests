// Tables with a balance: a column that's worked out to be 0, and is so but for rounding.
import outliers { Report, find, find_with_gaps }
import random
import ../src/plain
import ../src/samples
import ./reports { equations, is_on_planes, rounded_outliers }

// Goods, shipping and their total. The last order is ten times the rest.
const twelve_orders = [
  [52.5, 3.1, 55.6],
  [53.1, 8.3, 61.4],
  [59.3, 4.1, 63.4],
  [41.3, 5.9, 47.2],
  [45.8, 2.5, 48.3],
  [30.9, 5.6, 36.5],
  [11.5, 2.6, 14.1],
  [15.5, 4.2, 19.7],
  [14.7, 8.1, 22.8],
  [20.6, 8.5, 29.1],
  [34.5, 2.3, 36.8],
  [500.0, 5.0, 505.0],
]

fn with_balances() -> List<List<F64>> {
  twelve_orders.map(row => row[..] + [row[2] - (row[0] + row[1])])
}

test "rounding in a balance flags no row, and doesn't hide a large order" {
  rows = with_balances()
  expect rows.count(row => row[3] != 0.0) == 3
  expect rounded_outliers(find(rows, 0.25)) == [(11, 26.4596)]
  expect find(rows, 0.25).center[0].round_to(4) == 35.0111
  expect rounded_outliers(find(rows, 0.1)) == [(11, 24.1013)]
  expect rounded_outliers(find(rows, 0.4, :count(1))) == [(11, 18.4768)]
}

test "each of two balances gets its own plane" {
  report = find(with_balances().map(row => row + [row[0] - (row[2] - row[1])]), 0.25)
  expect equations(report, ["goods", "shipping", "total", "a", "b"])
    == ["total = goods + shipping", "a = 0", "b = 0"]
  expect rounded_outliers(report) == [(11, 26.4596)]
}

test "a row with gaps has its balance's rounding cleared, but not a real balance" {
  rows = samples.with_gaps(with_balances())
    + [[none, none, none, 7e-15], [none, none, none, 0.0005], [40.0, 5.0, 45.0, none]]
  report = find_with_gaps(rows, 0.25)
  expect rounded_outliers(report) == [(11, 26.4596), (13, F64.infinity())]
  expect report.distances[12] == 0.0 and report.distances[14].round_to(4) == 0.3034
  expect report.estimates.map(each => (each.row, each.column, each.value.round_to(4)))
    == [(12, 0, 35.0111), (12, 1, 4.9222), (12, 2, 39.9333), (14, 3, 0.0)]
}

test "a balance of a cent still counts" {
  var rows = with_balances()
  rows[6][3] = 0.01
  report = find(rows, 0.25)
  expect rounded_outliers(report) == [(6, F64.infinity()), (11, 26.4596)]
  suspects = report.outliers[0].suspects
  expect suspects.map(each => (each.column, each.distance.round_to(4), each.expected))
    == [(3, 2.0357, 0.0)]
}

test "a column in tiny units isn't taken for a balance's rounding" {
  weights = [3, 5, 4, 2, 6, 3, 50, 4, 4, 5, 3, 4]
  rows = List.filled_by(12, row => twelve_orders[row][..] + [F64(weights[row]) * 1e-20])
  expect rounded_outliers(find(rows, 0.25)) == [(6, 45.4359), (11, 22.6564)]
}

test "a yes beside large times isn't taken for a balance's rounding" {
  waits = [20, 35, 12, 28, 41, 17, 30, 24, 38, 26]
  rows = List.filled_by(10, row => {
    (start, wait) = (1.8e12 + 1000.0 * F64(row), F64(waits[row]))
    copy [start, start + wait, wait, F64(Int(row == 2 or row == 7))][..]
  })

  expect rounded_outliers(find(rows, 0.2)) == [(2, F64.infinity()), (7, F64.infinity())]
}

// Ways to work out a balance. The second seldom gives exactly 0.
type Formula = less_the_sum | less_each_part

// The same right orders twice: with balances as they're worked out, and with exact ones.
data Books { worked_out: List<List<F64>>, exact: List<List<F64>>, column: Int }

// Draws the amounts' size and the balance's place. One order is far larger than the rest, and a
// few are a cent out.
fn drawn_books(formula: Formula, edit rng: random.Rng) -> Books {
  (scale, column) = (F64(10).powi(rng.below(7)), rng.below(4))
  var books = Books { worked_out: [], exact: [], column }
  for row in 0..20 + rng.below(60) {
    size = if row == 0 { scale * F64(10).powi(1 + rng.below(3)) } else { scale }
    goods = (size * (10.0 + 50.0 * rng.float())).round_to(2)
    shipping = (scale * (2.0 + 7.0 * rng.float())).round_to(2)
    miss = if row % 20 == 19 { 0.01 } else { 0.0 }
    total = (goods + shipping + miss).round_to(2)
    balance = match formula {
      :less_the_sum => total - (goods + shipping)
      :less_each_part => total - goods - shipping
    }

    amounts = [goods, shipping, total]
    books.worked_out.push(amounts[..column] + [balance] + amounts[column..])
    books.exact.push(
      amounts[..column] + [if miss == 0.0 { 0.0 } else { balance }] + amounts[column..]
    )
  }

  books
}

// A balance's plane has to allow for its rounding, so that's all that may differ.
fn Report.without_tolerances(self) -> Report {
  Report { ..self, planes: @planes.map(plane => outliers.Plane { ..plane, tolerance: 0.0 }) }
}

test "right orders get the report that balances of exactly 0 would give" (
  formula: Formula,
  seed: u32,
) {
  var rng = random.new(seed)
  books = drawn_books(formula, edit rng)
  share = F64(1 + rng.below(4)) / 10.0
  report = find(books.worked_out, share)
  expect report.without_tolerances() == find(books.exact, share).without_tolerances()
  for row in 1..books.worked_out.size {
    expect report.distances[row].is_finite() == is_on_planes(report, books.worked_out[row])
  }
}

test "balances in rows with gaps count as 0, even if no complete row shows any rounding" (
  formula: Formula,
  seed: u32,
) {
  var rng = random.new(seed)
  books = drawn_books(formula, edit rng)
  complete = if rng.chance(0.5) { books.exact } else { books.worked_out }
  var worked_out = samples.with_gaps(complete), exact = samples.with_gaps(books.exact)
  for row in 1..complete.size {
    var given = samples.punched(books.worked_out[row], 0.3, edit rng)
    given[(books.column + 1 + rng.below(3)) % 4] = none
    exact.push(List.filled_by(4, j => given[j].map(_ => books.exact[row][j])))
    worked_out.push(given)
  }

  expect find_with_gaps(worked_out, 0.2).without_tolerances()
    == find_with_gaps(exact, 0.2).without_tolerances()
}

test "a cent or a yes among zeros is off their plane, however large the other values are" {
  (size, value) = (F64(10).powi(each(0..20)), each(0.01, -0.01, 1.0))
  var rows = samples.correlated(1, 20, 1, 0.0).map(row => copy [size * (5.0 + row[0]), 0.0][..])
  rows[3][1] = value
  expect rounded_outliers(find(rows, 0.2, :distance(100.0))) == [(3, F64.infinity())]
}

test "a column gives the same distances in any tiny units, even with some zeros" (seed: u32) {
  var rng = random.new(seed)
  (unit, lowest) = (F64(10).powi(-1 - rng.below(30)), -rng.below(4))
  rows = samples.correlated(seed, 40, 3, 0.5).map(row => {
    copy [50.0 + 10.0 * row[0], if rng.chance(0.2) { 0.0 } else { F64(lowest) + row[1].exp() }][..]
  })

  if 2 * rows.count(row => row[1] == 0.0) > rows.size { return }
  shrunk = rows.map(row => copy [row[0], unit * row[1]][..])
  expect plain.are_near(find(shrunk, 0.2).distances, find(rows, 0.2).distances, 1e-9)
}

test "a tiny value among zeros counts, if it isn't the size of any rounding" {
  value = each(1e-9, 1e-12, 1e-20, 1e-100)
  var rows = twelve_orders.map(row => row[..] + [0.0])
  rows[6][3] = value
  expect rounded_outliers(find(rows, 0.25)) == [(6, F64.infinity()), (11, 26.4596)]
}
