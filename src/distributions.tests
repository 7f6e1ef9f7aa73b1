test "chi-squared quantiles match the printed tables" {
  expect chi_squared_quantile(0.975, 1).is_near(5.024, 5e-4)
  expect chi_squared_quantile(0.5, 3).is_near(2.366, 5e-4)
  expect chi_squared_quantile(0.975, 10).is_near(20.483, 5e-4)
  expect chi_squared_quantile(0.999, 100).is_near(149.449, 5e-4)
  expect chi_squared_quantile(0.5, 10_000).is_near(9999.333, 5e-4)
}

fn f_upper_point(tail: F64, top: F64, bottom: F64) -> F64 {
  (1.0 / beta_quantile(tail, bottom / 2.0, top / 2.0) - 1.0) * bottom / top
}

test "beta quantiles match the printed tables of the F distribution" {
  expect f_upper_point(0.05, 1.0, 1.0).is_near(161.448, 5e-4)
  expect f_upper_point(0.05, 5.0, 10.0).is_near(3.326, 5e-4)
  expect f_upper_point(0.01, 10.0, 20.0).is_near(3.368, 5e-4)
  expect f_upper_point(0.025, 10.0, 1e7).is_near(2.048, 5e-4)
}

test "quantiles match their closed forms, far into the tails" {
  chance = each(1e-100, 1e-6, 0.3, 0.999)
  expect (chi_squared_quantile(chance, 2) / (-2.0 * (-chance).log1p())).is_near(1.0, 1e-10)
  expect (beta_quantile(chance, 7.0, 1.0) / chance.pow(1.0 / 7.0)).is_near(1.0, 1e-10)
}
