// What to expect of a core when every row comes from one normal distribution.
import ./distributions { beta_quantile, chi_squared, chi_squared_quantile }

// `dimensions` is the number of columns, less one for each plane that the core lies in.
pub data Calibration { row_count: Size, core_size: Size, dimensions: Size }
  where dimensions < core_size <= row_count

// The core leaves out the tails, so its covariance has to be multiplied by this to estimate that of
// the good rows as a whole.
pub fn Calibration.inflation(self) -> F64 {
  if @core_size == @row_count or @dimensions == 0 { return 1.0 }
  @core_share() / chi_squared(@core_edge(), @dimensions + 2)
}

// Returns the distance that about `false_alarm_rate` of the rows would pass. It tends to the usual
// chi-squared cutoff in a long table. That one would flag a fifth of 100 clean rows of 20 columns.
pub fn Calibration.cutoff(self, false_alarm_rate: F64) -> F64 {
  if @dimensions == 0 { return 0.0 }
  (n, p) = (F64(@row_count), F64(@dimensions))

  // When every row is in the fit, its squared distance is a scaled beta variable (Wilks 1963).
  if @core_size == @row_count and @row_count > @dimensions + 1 {
    quantile = 1.0 - beta_quantile(false_alarm_rate, (n - p - 1.0) / 2.0, p / 2.0)
    return (n - 1.0) * (quantile / n).sqrt()
  }

  // Outside the core, it's close to a scaled F variable (Hardin and Rocke 2005).
  freedom = @degrees_of_freedom()
  odds = 1.0 / beta_quantile(false_alarm_rate, freedom / 2.0, p / 2.0) - 1.0
  ((freedom + p - 1.0) * odds).sqrt()
}

// The same for a row that had no part in the fit, and has only `kept` of the dimensions. Its
// squared distance is Hotelling's T-squared, with a little more for the error in the center.
pub fn Calibration.cutoff_with_gaps(self, false_alarm_rate: F64, kept: Size) -> F64 {
  require kept <= @dimensions

  if kept == 0 { return 0.0 }
  freedom = @degrees_of_freedom() + F64(@dimensions - kept)
  scale = (freedom + F64(kept) - 1.0) * (1.0 + 1.0 / F64(@core_size))
  quantile = beta_quantile(false_alarm_rate, freedom / 2.0, F64(kept) / 2.0)

  // With the roots taken apart, no rate is so small that this overflows.
  (scale * (1.0 - quantile)).sqrt() / quantile.sqrt()
}

// The first term is right for long tables. The second was chosen by simulation, for short ones,
// since the published corrections break down with many columns.
fn Calibration.degrees_of_freedom(self) -> F64 {
  spare_rows = F64(@core_size - @dimensions)
  efficiency = @efficiency()
  efficiency * spare_rows + (1.0 - efficiency) * spare_rows.sqrt()
}

// Returns how much a core row says about a variance, where a row of a whole sample says 1. This is
// from Croux and Haesbroeck (1999), with the names of Hardin and Rocke's appendix.
fn Calibration.efficiency(self) -> F64 {
  if @core_size == @row_count { return 1.0 }
  (p, share, q, c) = (F64(@dimensions), @core_share(), @core_edge(), @inflation())
  c2 = -chi_squared(q, @dimensions + 2) / 2.0
  c3 = -chi_squared(q, @dimensions + 4) / 2.0
  b1 = -2.0 * c * c3 / share
  b2 = 0.5 + c / share * (c3 - q / p * (c2 + share / 2.0))
  v1 = share * b1 * b1 * ((1.0 - share) * (c * q / p - 1.0).powi(2) - 1.0)
    - 2.0 * c3 * c * c * (3.0 * (b1 - p * b2).powi(2) + (p + 2.0) * b2 * (2.0 * b1 - p * b2))
  2.0 * share * (b1 * (b1 - p * b2)).powi(2) / v1
}

fn Calibration.core_share(self) -> F64 { F64(@core_size) / F64(@row_count) }

// Returns the squared distance at which the core ends.
fn Calibration.core_edge(self) -> F64 { chi_squared_quantile(@core_share(), @dimensions) }
