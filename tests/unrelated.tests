// Tables with a column that's close to one of an equation's terms, but isn't in the equation.
import outliers { find_with_gaps }
import random
import ../src/plain
import ../src/samples { gap, with_gaps }
import ./reports { equations, filled_in, flagged_rows, miss }

test "a rounded tax doesn't put a large entry off the ledger's equation" {
  rows = with_gaps([
    [7157.98, 14.44, 2.89, 7172.42],
    [3350.82, 19.02, 3.8, 3369.84],
    [6197.54, 12.45, 2.49, 6209.99],
    [1092.65, 11.85, 2.37, 1104.5],
    [3005.54, 14.09, 2.82, 3019.63],
    [4703.51, 16.7, 3.34, 4720.21],
    [6179.5, 16.36, 3.27, 6195.86],
    [5000.0, 100.0, 20.0, 5100.0],
    [5000.0, 100.0, gap, 5100.0],
    [5000.0, 100.0, gap, 5100.01],
  ])

  report = find_with_gaps(rows, 0.15)
  expect equations(report, ["opening", "amount", "tax", "closing"])
    == ["closing = opening + amount"]
  expect report.distances[7..].map(each => each.round_to(4)) == [41.4281, 29.5569, F64.infinity()]
  expect report.estimates.map(each => (each.row, each.value.round_to(4))) == [(8, 19.9496)]
  expect flagged_rows(find_with_gaps(rows, 0.15, :distance(1000.0))) == [9]
}

test "a wrong start doesn't move the estimate of a due time" {
  times = [
    [37908.4, 37914.5, 37944.6],
    [50382.0, 50385.7, 50415.8],
    [43720.6, 43723.6, 43753.7],
    [46846.1, 46846.2, 46876.3],
    [42940.8, 42949.3, 42979.4],
    [74553.9, 74557.3, 74587.4],
    [24941.2, 24949.4, 24979.5],
    [23323.4, 23323.6, 23353.7],
  ]

  rows = times.map(row => row.map(time => 1.8e9 + time))
    + [[0.0, 1800000505.0, gap], [1e37, 1800000505.0, gap]]
  report = find_with_gaps(with_gaps(rows), 0.15)
  expect equations(report, ["start", "end", "due"]) == ["due = end + 30.1"]
  for row in 8..10 {
    expect report.outliers.any(each => each.row == row and each.distance.is_finite())
    expect report.estimates[row - 8].value.is_near(1800000535.1, 0.001)
  }
}

test "a wrong start doesn't move the estimate of a due time, in any log of 20 rows" (seed: u32) {
  var rng = random.new(seed)
  rows = List.filled_by(20, _ => Record.log.row(1.0, edit rng))
    + [[0.0, 1800000505.0, gap], [1e37, 1800000505.0, gap]]
  report = find_with_gaps(with_gaps(rows), 0.15)
  expect equations(report, ["start", "end", "due"]) == ["due = end + 30.1"]
  expect report.estimates.map(each => each.value.is_near(1800000535.1, 0.001)) == [true, true]
}

// Each has one equation, and a first column that has no part in it.
type Record = ledger | log | invoice | two_clocks

// `size` is 1 for an ordinary row. Far larger rows still obey the equation.
fn Record.row(self, size: F64, edit rng: random.Rng) -> List<F64> {
  (large, small) = (rng.float(), size * (2.0 + 18.0 * rng.float()))
  match self {
    :ledger => {
      (opening, amount) = ((1e4 * large).round_to(2), small.round_to(2))
      [(amount / 5.0).round_to(2), opening, amount, (opening + amount).round_to(2)]
    }
    :log => {
      end = (1.8e9 + 86_400.0 * size * large).round_to(1)
      [(end - 10.0 * rng.float()).round_to(1), end, (end + 30.1).round_to(1)]
    }
    :invoice => {
      (goods, shipping) = ((1e3 * size * large).round_to(2), small.round_to(2))
      [(0.19 * goods).round_to(2), goods, shipping, goods / 3.0 + shipping]
    }
    :two_clocks => {
      start = 1.8e9 + 1e3 * large
      [small + 1e-3 * rng.normal(), start, small, start + small]
    }
  }
}

// `unrelated` is the place of the column that has no part in the equation.
data Drawn { rows: List<List<F64>>, unrelated: Int }

// Shuffles the columns. The last four rows are far larger than the rest, or have a wrong value in
// the unrelated column.
fn drawn(record: Record, edit rng: random.Rng) -> Drawn {
  var rows = List.filled_by(16 + rng.below(30), _ => record.row(1.0, edit rng))
  for _ in 0..2 {
    rows.push(record.row(F64(10).powi(1 + rng.below(6)), edit rng))
    var wrong = record.row(1.0, edit rng)
    wrong[0] = [0.0, -999.0, 1e15, 1e37][rng.below(4)]
    rows.push(wrong)
  }

  order = samples.shuffle_columns(edit rows, edit rng)
  Drawn { rows, unrelated: order.find(0) else panic("every column has a place") }
}

test "an equation has just its own columns, and every row that obeys it is on it" (
  record: Record,
  seed: u32,
) {
  var rng = random.new(seed)
  Drawn { rows, unrelated } = drawn(record, edit rng)
  report = find_with_gaps(with_gaps(rows), 0.25)
  [plane] = report.planes else panic("there's one equation")
  for j, coefficient in plane.coefficients { expect (coefficient == 0.0) == (j == unrelated) }
  expect report.distances.all(distance => distance.is_finite())
}

test "a row with its estimates filled in obeys the reported equation, however far out it is" (
  record: Record,
  seed: u32,
) {
  var rng = random.new(seed)
  complete = drawn(record, edit rng).rows
  rows = with_gaps(complete) + complete.map(row => {
    var given = samples.punched(row, 0.2, edit rng)
    given[rng.below(row.size)] = none
    given
  })

  report = find_with_gaps(rows, 0.25)
  expect report.distances.all(distance => distance.is_finite())
  filled = filled_in(report, rows)
  for each in report.estimates {
    (plane, row) = (report.planes[0], filled[each.row])
    if plane.coefficients[each.column] == 0.0 { continue }
    expect miss(plane, row)
      <= plane.tolerance + 1e-15 * plain.size_of_terms(plane.coefficients, [row])
  }
}
