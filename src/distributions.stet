// The chi-squared and beta distributions.

// Returns the chance that a chi-squared variable is at most x. It sums a series that's meant for an
// x no further out than `chi_squared_quantile` looks.
pub fn chi_squared(x: F64, degrees: Int) -> F64 {
  (a, half) = (F64(degrees) / 2.0, x / 2.0)
  var sum = 1.0, term = 1.0, divisor = a
  while term > sum * F64.epsilon() {
    divisor += 1.0
    term *= half / divisor
    sum += term
  }

  sum * (a * half.ln() - half - (a + 1.0).ln_gamma()).exp()
}

pub fn chi_squared_quantile(chance: F64, degrees: Int) -> F64 {
  beyond_rounding = F64(degrees) + 15.0 * F64(degrees).sqrt() + 80.0
  least_where(beyond_rounding, x => chi_squared(x, degrees) >= chance)
}

// Returns the chance that a Beta(a, b) variable is at most x.
fn beta(x: F64, a: F64, b: F64) -> F64 {
  if x < (a + 1.0) / (a + b + 2.0) { beta_tail(x, a, b) } else { 1.0 - beta_tail(1.0 - x, b, a) }
}

pub fn beta_quantile(chance: F64, a: F64, b: F64) -> F64 {
  require a > 0.0, b > 0.0

  least_where(1.0, x => beta(x, a, b) >= chance)
}

// Sums the series of DLMF 8.17.8, whose terms shrink from the start if x is below about the mean.
fn beta_tail(x: F64, a: F64, b: F64) -> F64 {
  var sum = 1.0, term = 1.0, k = 0.0
  while term > sum * F64.epsilon() {
    term *= x * (a + b + k) / (a + 1.0 + k)
    sum += term
    k += 1.0
  }

  log_beta = a.ln_gamma() + b.ln_gamma() - (a + b).ln_gamma()
  sum * (a * x.ln() + b * (-x).log1p() - log_beta).exp() / a
}

// Bisects for the least number from 0 to `limit` that passes a test which all larger ones pass.
fn least_where(limit: F64, is_enough: fn(F64) -> Bool) -> F64 {
  var low = 0.0, high = limit
  loop {
    middle = (low + high) / 2.0
    if middle == low or middle == high { return high }
    if is_enough(middle) { high = middle } else { low = middle }
  }
}
