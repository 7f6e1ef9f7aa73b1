// Wild rows, beside a column that's mostly one value, but for the rounding of working it out.
import outliers { find }
import random
import ./reports { flagged_rows }

test "the last bit of one tax rate doesn't let a wild row into the core" {
  rows: List<List<F64>> = [
    [83.0, 0.07, 3.0],
    [72.0, 0.07, 6.0],
    [14.0, 0.07, 2.0],
    [28.0, 0.19, 9.0],
    [57.0, 0.19, 7.0],
    [12.0, 0.18999999999999997, 6.0],
    [72.0, 0.19, 5.0],
    [62.0, 0.19, 3.0],
    [34.0, 0.19, 6.0],
    [94.0, 0.19, 3.0],
    [64.0, 0.19, 7.0],
    [21.0, 0.19, 1e9],
  ]

  report = find(rows, 0.25)
  expect not report.core.has(11) and report.center[2] < 10.0
  expect flagged_rows(report) == [11] and report.distances[11] > 1e8
}

test "the last bits of a thousand tax rates don't let wild rows into the core" {
  var rng = random.new(each(0..5))
  rows = List.filled_by(1000, row => {
    goods = (10.0 + 90.0 * rng.float()).round_to(2)
    tax = goods * (if row < 230 { 0.07 } else { 0.19 })
    copy [goods, tax / goods, if row < 950 { F64(2 + rng.below(8)) } else { 1e9 }][..]
  })

  expect find(rows, 0.25).core.all(row => row < 950)
}

// Ways to work out a value that's the same in most rows.
type Source = quotient | markup | difference | elapsed

// Returns a large value that the column comes from, and the value as it's worked out.
fn Source.work_out(self, value: F64, edit rng: random.Rng) -> (F64, F64) {
  amount = (10.0 + 90.0 * rng.float()).round_to(2)
  large = match self {
    :quotient | :markup => amount
    :difference => (1e4 * rng.float()).round_to(2)
    :elapsed => (1.8e9 + 1e5 * rng.float()).round_to(1)
  }

  (
    large,
    match self {
      :quotient => large * value / large
      :markup => large * (1.0 + value) / large - 1.0
      :difference | :elapsed => (large + value).round_to(3) - large
    },
  )
}

// The rows with another value and the far ones together outnumber the bad share, so a core has to
// take some of one kind.
test "rounding in good rows doesn't decide whether a far row stays out" (
  source: Source,
  seed: u32,
) {
  var rng = random.new(seed)
  (value, far) = (F64(1 + rng.below(300)) / 10.0 - 0.01, F64(10).powi(2 + rng.below(12)))
  (other_count, far_count) = (8 + rng.below(3), 3 + rng.below(5))
  var worked_out = List<List<F64>>(), exact = List<List<F64>>()
  for row in 0..40 {
    meant = if row < other_count { (0.4 * value).round_to(3) } else { value }
    (large, found) = source.work_out(meant, edit rng)
    weight = if row < 40 - far_count { 2.0 + 7.0 * rng.float() } else { far }
    worked_out.push([large, found, weight])
    exact.push([large, meant, weight])
  }

  has_far_row =
    [worked_out, exact].map(rows => find(rows, 0.25).core.any(row => row >= 40 - far_count))
  expect has_far_row[0] == has_far_row[1]
  if far >= 1e6 { expect not has_far_row[0] }
}
