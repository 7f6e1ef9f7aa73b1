// The cutoff that a rate of false alarms gives.
import outliers { Report, find, find_with_gaps }
import ../src/samples

test "the rate is 2.5% unless another is given" {
  rows = samples.correlated(1, 30, 2, 0.5)
  expect find(rows, 0.2).cutoff == find(rows, 0.2, :false_alarm_rate(0.025)).cutoff
}

// With two dimensions, Wilks's beta distribution has a closed form.
test "a fit to all of the rows gets the exact cutoff for each rate, whatever planes it lies in" {
  (n, rate) = (each(5, 12, 200), each(1e-120, 1e-30, 1e-6, 0.001, 0.025, 0.3, 0.99))
  extra_columns = each(0, 2)
  rows = samples.correlated(2, n, 2, 0.5).map(row => row + row[..extra_columns])
  square = F64((n - 1) * (n - 1)) / F64(n) * (1.0 - rate.pow(2.0 / F64(n - 3)))
  expect find(rows, 0.0, :false_alarm_rate(rate)).cutoff.is_near(square.sqrt(), 1e-9)
}

test "a higher rate always gives a lower cutoff" {
  rows = samples.correlated(3, 60, each(1, 4), 0.5)
  bad_share = each(0.1, 0.45)
  rates = [1e-120, 1e-30, 1e-6, 0.001, 0.024, 0.025, 0.026, 0.3, 0.99]
  cutoffs = rates.map(rate => find(rows, bad_share, :false_alarm_rate(rate)).cutoff)
  for i in 1..cutoffs.size { expect cutoffs[i] < cutoffs[i - 1] }
}

test "a long clean table raises false alarms at the rate that's asked for" {
  rate = each(0.002, 0.01, 0.1, 0.5, 0.9)
  report = find(samples.correlated(4, 5000, 3, 0.5), each(0.1, 0.4), :false_alarm_rate(rate))
  standard_error = (rate * (1.0 - rate) / 5000.0).sqrt()
  expect (F64(report.outliers.size) / 5000.0).is_near(rate, 3.0 * standard_error)
}

test "a very short clean table has 0.7 to 3 percent false alarms, when 2.5 is asked for" {
  (row_count, width, bad_share) = each((10, 2, 0.25), (12, 3, 0.4), (20, 5, 0.45))
  var alarms = 0
  for seed in 0..12_000 / row_count {
    alarms += find(samples.correlated(seed, row_count, width, 0.5), bad_share).outliers.size
  }

  expect 84 <= alarms <= 360
}

// Returns clean rows. After the complete ones, they have only their first `kept` columns.
fn cut_short(seed: Int, complete: Size, others: Size, width: Size, kept: Size) -> List<List<F64?>> {
  var rows = samples.with_gaps(samples.correlated(seed, complete + others, width, 0.5))
  for edit row in rows[complete..] {
    for edit value in row[kept..] { value = none }
  }

  rows
}

fn Report.alarms_from(self, first: Int) -> Int { @outliers.count(each => each.row >= first) }

test "rows with two columns of ten have a lower cutoff, and the same rate of false alarms" {
  report = find_with_gaps(cut_short(1, 5000, 20_000, 10, 2), 0.25)
  expect report.cutoff.round_to(3) == 4.541
  expect report.cutoffs[..5000].all(cutoff => cutoff == report.cutoff)
  expect report.cutoffs[5000..].all(cutoff => 2.68 <= cutoff <= 2.76)
  expect 360 <= report.alarms_from(5000) <= 640
}

test "in short tables, rows with gaps have 1.5 to 3.5 percent false alarms" {
  (width, kept, bad_share) = each((3, 2, 0.25), (3, 2, 0.0), (6, 1, 0.25), (6, 5, 0.1))
  var alarms = 0
  for seed in 0..400 {
    alarms += find_with_gaps(cut_short(seed, 30, 50, width, kept), bad_share).alarms_from(30)
  }

  expect 300 <= alarms <= 700
}

test "a row's cutoff goes by its rate, and by how many of its values the planes leave free" {
  complete = samples.with_gaps(samples.on_a_plane(1, 5000))
  rows = complete + [[0.0, none, 0.0, 5.0], [0.0, 0.0, none, none], [0.0, 0.0, none, 5.0]]
  (rate, two, three) = each((0.025, 7.378, 9.348), (0.5, 1.386, 2.366))
  cutoffs = find_with_gaps(rows, 0.1, :false_alarm_rate(rate)).cutoffs[5000..]
  for at, square in [two, two, three] { expect cutoffs[at].powi(2).is_near(square, 0.01 * square) }
}
