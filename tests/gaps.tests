// Worked examples of tables with missing values.
import outliers { Cell, Problem, Report, Shortage, find, find_with_gaps }
import ../src/samples { floats, gap, orders, scores, with_gaps }
import ./reports {
  equations, flagged_rows, rounded_estimates, rounded_outliers, rounded_shares, rounded_suspects,
}

fn scores_with_gaps() -> List<List<F64>> {
  first: List<List<F64>> = [[25.0, gap, 25.0], [25.0, 18.0, gap], [gap, gap, 40.0], [gap, gap, gap]]
  first + floats(scores) + [[25.0, 18.0, 25.0]]
}

test "rows with gaps are measured, estimated and flagged among the others" {
  report = find_with_gaps(with_gaps(scores_with_gaps()), 0.15, :distance(3.0))
  expect report.core == [4, 5, 6, 7, 8, 9, 10, 11, 12] and report.center == [18.0, 18.0, 18.0]
  expect report.cutoffs == List.filled(14, 3.0)
  expect report.distances[..4].map(each => each.round_to(4)) == [1.2516, 7.3165, 3.8158, 0.0]
  expect report.distances[13].round_to(3) == 8.007
  expect report.estimates.map(each => (each.row, each.column, each.value.round_to(4))) == [
    (0, 1, 24.8158),
    (1, 2, 21.8889),
    (2, 0, 41.0377),
    (2, 1, 40.1038),
    (3, 0, 18.0),
    (3, 1, 18.0),
    (3, 2, 18.0),
  ]

  expect flagged_rows(report) == [1, 2, 13]
  expect rounded_shares(report.outliers[0]) == [(0, 1.0)]
  expect rounded_suspects(report.outliers[0]) == [(0, 0.0, 18.0), (1, 1.1411, 24.65)]
  expect rounded_suspects(report.outliers[1]) == [(2, 0.0, 18.0)]
  expect rounded_suspects(report.outliers[2]) == [(1, 1.2516, 24.8158)]

  alone = find(scores_with_gaps()[4..], 0.15, :distance(3.0))
  expect alone.outliers[0].suspects == report.outliers[2].suspects
}

test "wild rows with gaps change nothing for the others, however many they are" {
  before = find_with_gaps(with_gaps(scores_with_gaps()), 0.15, :distance(3.0))
  rows = scores_with_gaps() + List<List<F64>>.filled(20, [1e300, gap, 25.0])
  report = find_with_gaps(with_gaps(rows), 0.15, :distance(3.0))
  expect before == Report {
    ..report,
    distances: report.distances[..14],
    cutoffs: report.cutoffs[..14],
    outliers: report.outliers[..3],
  }

  expect report.outliers.size == 23
  for at, outlier in report.outliers[3..] {
    expect outlier.row == 14 + at and outlier.distance == F64.infinity()
    expect rounded_suspects(outlier) == [(0, 1.2141, 25.3302)]
  }
}

// Adds a row 9 to the nine orders.
fn report_on(complete: [List<F64>], last: [F64]) -> Report {
  find_with_gaps(with_gaps(complete + [copy last]), 0.0, :distance(3.0))
}

test "estimates keep a row on the plane" {
  one = report_on(floats(orders), [100.0, gap, 110.0, 4.0])
  expect one.distances[9].round_to(4) == 1.2246 and rounded_estimates(one, 9) == [(1, 10.0)]
  two = report_on(floats(orders), [100.0, gap, gap, 4.0])
  expect two.distances[9].round_to(4) == 0.9749
  expect rounded_estimates(two, 9) == [(1, 8.6139), (2, 108.6139)]
  expect one.outliers.is_empty() and two.outliers.is_empty()
}

test "a row is flagged if the plane needs an odd value in its gap" {
  report = report_on(floats(orders), [100.0, gap, 89.0, 4.0])
  expect report.distances[9].round_to(4) == 10.5302 and rounded_estimates(report, 9) == [(1, -11.0)]
  expect rounded_suspects(report.outliers[0]) == [(0, 0.0, 80.0), (2, 0.9749, 108.6139)]
}

test "a row that breaks an equation among its own columns is infinitely far, with no estimate" {
  report = report_on(floats(orders), [100.0, 10.0, 89.0, gap])
  expect report.distances[9] == F64.infinity() and report.estimates.is_empty()
  expect rounded_shares(report.outliers[0]) == [(0, 0.9524), (1, 0.0476)]
  expect rounded_suspects(report.outliers[0]) == [(0, 0.5216, 79.0), (2, 1.2204, 110.0)]
}

test "a row that breaks an equation which comes from combining planes is infinitely far" {
  bills = floats(orders).map(row => row[..3] + [row[2] + 5.0])
  good = report_on(bills, [gap, gap, 110.0, 115.0])
  expect good.distances[9].round_to(4) == 1.0217
  expect rounded_estimates(good, 9) == [(0, 101.2796), (1, 8.7204)]

  bad = report_on(bills, [gap, gap, 110.0, 116.0])
  expect bad.distances[9] == F64.infinity() and bad.estimates.is_empty()
  expect rounded_shares(bad.outliers[0]) == [(3, 0.5116), (2, 0.4884)]
  expect rounded_suspects(bad.outliers[0]) == [(3, 1.0217, 115.0), (2, 1.0703, 111.0)]
}

test "a column's units and sign change only the values that are expected in it" {
  (factor, expected) = each((1.0, 24.8158), (-1000.0, -24815.7895))
  odd: List<List<F64>> = [[25.0, 18.0, 25.0], [25.0, 18.0, 25.0], [25.0, 18.0, gap]]
  var rows = floats(scores) + odd
  for edit row in rows { row[1] *= factor }
  report = find_with_gaps(with_gaps(rows), 0.2, :distance(3.0))
  expect rounded_outliers(report) == [(9, 7.4697), (10, 7.4697), (11, 6.8254)]
  expect rounded_estimates(report, 11) == [(2, 21.8889)]
  for outlier in report.outliers[..2] {
    expect rounded_shares(outlier) == [(0, 0.6866), (2, 0.3134)]
    expect rounded_suspects(outlier) == [(1, 1.1676, expected)]
  }
}

test "beside identical rows, a row with gaps is flagged only if a value differs" {
  rows = List<List<F64?>>.filled(4, [1.5, 2.0]) + [[1.5, none], [none, 3.0], [none, none]]
  report = find_with_gaps(rows, 0.0, :count(0))
  expect report.cutoff == 0.0
  expect rounded_outliers(report) == [(5, F64.infinity())]
  expect rounded_suspects(report.outliers[0]) == [(1, 0.0, 2.0)]
  expect report.estimates.map(each => (each.row, each.column, each.value))
    == [(4, 1, 2.0), (6, 0, 1.5), (6, 1, 2.0)]
}

test "a temperature in any one of three scales gives the other two" {
  complete = [-5.0, 0.0, 4.0, 10.0, 13.0, 18.0, 21.0, 25.0, 31.0].map(
    c => copy [c, (1.8 * c + 32.0).round_to(2), (c + 273.15).round_to(2)][..]
  )
  rows = complete + [[gap, 212.0, gap], [gap, 68.0, 293.15], [20.0, 86.0, 293.15]]
  report = find_with_gaps(with_gaps(rows), 0.1, :distance(3.0))
  expect equations(report, ["c", "f", "k"]) == ["f = 1.8 * c + 32", "k = c + 273.15"]
  expect rounded_outliers(report) == [(9, 5.7526), (11, F64.infinity())]
  expect rounded_estimates(report, 9) == [(0, 100.0), (2, 373.15)]
  expect report.distances[10].round_to(4) == 0.4628 and rounded_estimates(report, 10) == [(0, 20.0)]
  expect rounded_suspects(report.outliers[1]) == [(1, 0.4628, 68.0)]
}

test "rows with gaps add nothing to the bad share" {
  rows = floats(scores)
    + List<List<F64>>.filled(2, [1e37, 1e37, 1e37])
    + List<List<F64>>.filled(10, [25.0, gap, 25.0])
  expect find_with_gaps(with_gaps(rows), 0.1) fails :swamped

  report = find_with_gaps(with_gaps(rows), 0.2)
  expect report.core == [0, 1, 2, 3, 4, 5, 6, 7, 8]
  expect flagged_rows(report) == [9, 10]
  for row in 11..21 {
    expect report.distances[row].round_to(4) == 1.1676
    expect rounded_estimates(report, row) == [(1, 24.8158)]
  }
}

test "too few complete rows are refused, with the column that has the most gaps" {
  rows = with_gaps([
    [1.0, 2.0, 3.0],
    [2.0, 1.0, 5.0],
    [4.0, 4.0, 4.0],
    [5.0, gap, gap],
    [gap, 6.0, gap],
    [7.0, gap, 1.0],
  ])

  shortage = Shortage { complete_rows: 3, column: 1 }
  expect find_with_gaps(rows, 0.0) fails :too_few_complete_rows(shortage)
  expect find_with_gaps(rows[3..], 0.0) fails :too_few_complete_rows(Shortage {
    complete_rows: 0,
    column: 1,
  })

  expect find_with_gaps(rows[..3], 0.0) fails :too_few_rows

  // The bad share comes off the complete rows.
  four = rows + with_gaps([[3.0, 9.0, 2.0]])
  expect find_with_gaps(four, 0.2) succeeds
  expect find_with_gaps(four, 0.25) fails :too_few_complete_rows(Shortage {
    complete_rows: 4,
    column: 1,
  })

  expect "{Problem.too_few_complete_rows(shortage)}".ends_with("column 1 has the most gaps")
}

test "bad input is refused before a shortage of complete rows, by the table's own row numbers" {
  var rows = with_gaps(scores_with_gaps())
  expect find_with_gaps(rows[..4], 0.5) fails :invalid_bad_share
  expect find_with_gaps(rows[..4], 0.15, :distance(-1.0)) fails :invalid_cutoff
  expect find_with_gaps(rows + [[none]], 0.15) fails :uneven_row(14)
  expect find_with_gaps([[], []], 0.15) fails :empty

  row = each(2, 9)
  rows[row][2] = each(F64.nan(), -F64.infinity())
  expect find_with_gaps(rows, 0.15) fails :not_finite(Cell { row, column: 2 })
  expect find_with_gaps(rows[..row + 1], 0.15) fails :not_finite(Cell { row, column: 2 })
}
