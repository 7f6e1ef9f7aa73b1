test "the inner half of a two-column normal has 1 - ln 2 of its variance" {
  half = Calibration { row_count: 100, core_size: 50, dimensions: 2 }
  expect (1.0 / half.inflation()).is_near(1.0 - F64(2).ln(), 1e-12)
}

test "a long table gets the chi-squared cutoff" {
  long = Calibration {
    row_count: 1_000_000,
    core_size: each(510_000, 999_999, 1_000_000),
    dimensions: 10,
  }

  expect long.cutoff(0.025).powi(2).is_near(20.483, 0.005)
}

test "the cutoff is finite and falls as the rate rises, down to the smallest tables" {
  for row_count in 2..10 {
    for core_size in row_count / 2 + 1..=row_count {
      for dimensions in 1..core_size {
        small = Calibration { row_count, core_size, dimensions }
        expect 0.0 < small.cutoff(0.1) < small.cutoff(0.01) < F64.infinity()
        expect small.inflation() >= 1.0
      }
    }
  }
}

// Hotelling's T-squared, from a covariance with m degrees of freedom, has a closed form here.
test "with two dimensions, the cutoff leaves just the rate in Hotelling's tail" {
  short = Calibration { row_count: 20, core_size: each(11, 15, 19), dimensions: 2 }
  (rate, m) = (each(0.001, 0.025, 0.3), short.degrees_of_freedom() + 1.0)
  expect (1.0 + short.cutoff(rate).powi(2) / m).pow((1.0 - m) / 2.0).is_near(rate, 1e-10)
}

test "a row with gaps in a long table gets the chi-squared cutoff for the dimensions that it has" {
  long = Calibration { row_count: 100_000, core_size: each(75_000, 100_000), dimensions: 10 }
  (kept, square) = each((0, 0.0), (1, 5.024), (2, 7.378), (10, 20.483))
  expect long.cutoff_with_gaps(0.025, kept).powi(2).is_near(square, 0.01)
}

// Student's t with 9 degrees of freedom has 5% in its two tails beyond 2.262157.
test "a row with one value gets the textbook's prediction interval, if every row is fitted" {
  whole = Calibration { row_count: 10, core_size: 10, dimensions: each(1, 3, 9) }
  expect whole.cutoff_with_gaps(0.05, 1).is_near(2.262157 * F64(1.1).sqrt(), 1e-6)
}

test "the cutoff of a row with gaps is finite at any rate, and rises with its dimensions" {
  for row_count in 2..10 {
    for core_size in row_count / 2 + 1..=row_count {
      small = Calibration { row_count, core_size, dimensions: core_size - 1 }
      for kept in 1..core_size {
        cutoff = small.cutoff_with_gaps(0.025, kept)
        expect small.cutoff_with_gaps(0.025, kept - 1) < cutoff
        expect cutoff < small.cutoff_with_gaps(5e-324, kept) < F64.infinity()
      }
    }
  }
}
