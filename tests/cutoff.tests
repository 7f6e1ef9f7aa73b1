// The cutoff that a rate of false alarms gives.
import outliers { find }
import ../src/samples

test "the rate is 2.5% unless another is given" {
  rows = samples.correlated(1, 30, 2, 0.5)
  expect find(rows, 0.2).cutoff == find(rows, 0.2, :false_alarm_rate(0.025)).cutoff
}

// With two dimensions, Wilks's beta distribution has a closed form.
test "a fit to all of the rows gets the exact cutoff for each rate, whatever planes it lies in" {
  (n, rate) = (each(5, 12, 200), each(1e-120, 1e-30, 1e-6, 0.001, 0.025, 0.3, 0.99))
  extra_columns = each(0, 2)
  rows = samples.correlated(2, n, 2, 0.5).map(row => row + row[..extra_columns])
  square = F64((n - 1) * (n - 1)) / F64(n) * (1.0 - rate.pow(2.0 / F64(n - 3)))
  expect find(rows, 0.0, :false_alarm_rate(rate)).cutoff.is_near(square.sqrt(), 1e-9)
}

test "a higher rate always gives a lower cutoff" {
  rows = samples.correlated(3, 60, each(1, 4), 0.5)
  bad_share = each(0.1, 0.45)
  rates = [1e-120, 1e-30, 1e-6, 0.001, 0.024, 0.025, 0.026, 0.3, 0.99]
  cutoffs = rates.map(rate => find(rows, bad_share, :false_alarm_rate(rate)).cutoff)
  for i in 1..cutoffs.size { expect cutoffs[i] < cutoffs[i - 1] }
}

test "a long clean table raises false alarms at the rate that's asked for" {
  rate = each(0.002, 0.01, 0.1, 0.5, 0.9)
  report = find(samples.correlated(4, 5000, 3, 0.5), each(0.1, 0.4), :false_alarm_rate(rate))
  standard_error = (rate * (1.0 - rate) / 5000.0).sqrt()
  expect (F64(report.outliers.size) / 5000.0).is_near(rate, 3.0 * standard_error)
}

test "a very short clean table raises them at 0.7 to 3 percent, when 2.5 is asked for" {
  (row_count, width, bad_share) = each((10, 2, 0.25), (12, 3, 0.4), (20, 5, 0.45))
  var alarms = 0
  for seed in 0..12_000 / row_count {
    alarms += find(samples.correlated(seed, row_count, width, 0.5), bad_share).outliers.size
  }

  expect 84 <= alarms <= 360
}
