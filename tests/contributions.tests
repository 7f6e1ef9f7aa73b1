// The columns that an outlier is put down to.
import outliers { Outlier, find, find_with_gaps }
import random
import ../src/plain
import ../src/samples { gap, with_gaps }
import ./reports { rounded_shares }

fn columns_of(outlier: Outlier) -> List<Int> { outlier.contributions.map(each => each.column) }

test "shares are the sizes of the textbook distance's capped terms, largest first" (seed: u16) {
  rows = samples.correlated(seed, 20, 3, 0.8)
  report = find(rows, 0.2, :distance(0.0))
  for outlier in report.outliers {
    sizes = plain.capped_terms(rows[outlier.row], report.center, report.covariance)
    expect columns_of(outlier) == [0, 1, 2].sorted_by(column => -sizes[column])
    for each in outlier.contributions {
      expect each.share.is_near(sizes[each.column] / plain.total(sizes), 1e-9)
    }
  }
}

test "an odd value is named first, however close two other columns are to each other" (seed: u32) {
  var rng = random.new(seed)
  (closeness, at) = (F64(10).powi(-rng.below(10)), rng.below(3))
  var rows = samples.correlated(Int(seed) + 1, 200, 3, 0.0).map(row => {
    pair = [row[0], row[0] + closeness * row[1]]
    pair[..at] + [row[2]] + pair[at..]
  })

  rows[0][at] = F64(12 + rng.below(100)).copysign(rng.normal())

  // A fourth column lets a copy of the row have a gap.
  complete = with_gaps(rows.map(row => row + [rng.normal()]))
  flagged = find_with_gaps(complete + with_gaps([rows[0] + [gap]]), 0.1).outliers
  for row in [0, 200] {
    expect flagged.any(outlier => outlier.row == row and columns_of(outlier)[0] == at)
  }
}

test "one wrong value is named first, however large it is" {
  var rows = samples.correlated(1, 80, 5, 0.98).map(row => row.map(value => value / 100.0))
  column = each(0..5)
  rows[0][column] += each(0.03, -1e6, F64.max_value())
  outlier = find(rows, 0.2).outliers[0]
  expect outlier.row == 0 and columns_of(outlier)[0] == column
}

test "a row that's off a plane is put down to that equation's columns" {
  var rows = samples.on_a_plane(2, 40)
  rows[0][3] += 0.001
  rows[1][2] += 100.0
  report = find(rows, 0.2)
  expect columns_of(report.outliers[0]).sorted() == [0, 2, 3]
  expect columns_of(report.outliers[1])[0] == 2
}

test "each plane that a row is off counts equally" {
  var rows = samples.correlated(3, 40, 1, 0.0).map(row => row + [1.0, 2.0, 3.0])
  rows[0] = [50.0, 1.001, 2.0, 900.0]
  outlier = find(rows, 0.2).outliers[0]
  expect outlier.contributions.map(each => (each.column, each.share)) == [(1, 0.5), (3, 0.5)]
}

// Goods, their tax and weight. The last weight is odd.
const parcels: List<List<F64>> = [
  [45.6, 8.66, 4.0],
  [51.2, 9.73, 4.0],
  [25.7, 4.88, 6.0],
  [27.4, 5.21, 6.0],
  [24.6, 4.67, 6.0],
  [37.0, 7.03, 4.0],
  [54.3, 10.32, 4.0],
  [39.0, 7.41, 6.0],
  [53.5, 10.17, 6.0],
  [29.8, 5.66, 15.0],
]

test "goods and their tax aren't blamed for an odd weight" {
  report = find_with_gaps(with_gaps(parcels + [[29.8, 56.6, gap]]), 0.1)
  [heavy, overtaxed] = report.outliers else panic("two rows are flagged")
  expect heavy.row == 9 and heavy.distance.round_to(4) == 10.9026
  expect rounded_shares(heavy) == [(2, 0.7054), (0, 0.1475), (1, 0.1471)]
  expect heavy.suspects.map(each => (each.column, each.distance.round_to(4))) == [(2, 0.7922)]
  expect rounded_shares(overtaxed) == [(1, 0.9626), (0, 0.0374)]
}

test "a gross column shares the blame for an odd weight only if it stands in for a gap" {
  rows = parcels.map(row => row + [(row[0] + row[1]).round_to(2)])
    + [[29.8, 5.66, 15.0, gap], [gap, 5.66, 15.0, 35.46]]
  flagged = find_with_gaps(with_gaps(rows), 0.1).outliers
  expect flagged.map(each => (each.row, each.distance.round_to(4)))
    == [(9, 10.9026), (10, 10.9026), (11, 10.9026)]
  expect flagged.map(each => rounded_shares(each)) == [
    [(2, 0.7054), (0, 0.1475), (1, 0.1471)],
    [(2, 0.7054), (0, 0.1475), (1, 0.1471)],
    [(2, 0.7053), (3, 0.1475), (1, 0.1472)],
  ]
}
