// The columns that an outlier is put down to.
import outliers { Outlier, find }
import ../src/plain
import ../src/samples

fn columns_of(outlier: Outlier) -> List<Int> { outlier.contributions.map(each => each.column) }

test "shares are the sizes of the textbook distance's terms, largest first" (seed: u16) {
  rows = samples.correlated(seed, 20, 3, 0.8)
  report = find(rows, 0.2, :distance(0.0))
  for outlier in report.outliers {
    terms = plain.distance_terms(rows[outlier.row], report.center, report.covariance)
    total = plain.total(terms.map(term => term.abs()))
    expect columns_of(outlier) == [0, 1, 2].sorted_by(column => -terms[column].abs())
    for each in outlier.contributions {
      expect each.share.is_near(terms[each.column].abs() / total, 1e-9)
    }
  }
}

test "one wrong value is named first, however large it is" {
  var rows = samples.correlated(1, 80, 5, 0.98).map(row => row.map(value => value / 100.0))
  column = each(0..5)
  rows[0][column] += each(0.03, -1e6, F64.max_value())
  outlier = find(rows, 0.2).outliers[0]
  expect outlier.row == 0 and columns_of(outlier)[0] == column
}

test "a row that's off a plane is put down to that equation's columns" {
  var rows = samples.on_a_plane(2, 40)
  rows[0][3] += 0.001
  rows[1][2] += 100.0
  report = find(rows, 0.2)
  expect columns_of(report.outliers[0]).sorted() == [0, 2, 3]
  expect columns_of(report.outliers[1])[0] == 2
}

test "each plane that a row is off counts equally" {
  var rows = samples.correlated(3, 40, 1, 0.0).map(row => row + [1.0, 2.0, 3.0])
  rows[0] = [50.0, 1.001, 2.0, 900.0]
  outlier = find(rows, 0.2).outliers[0]
  expect outlier.contributions.map(each => (each.column, each.share)) == [(1, 0.5), (3, 0.5)]
}
