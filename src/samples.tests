// Rows for the tests.
import random

// Returns normal rows around 0. Each column has variance 1, and each pair the given correlation.
pub fn correlated(seed: Int, row_count: Size, width: Size, correlation: F64) -> List<List<F64>> {
  var rng = random.new(seed)
  List.filled_by(row_count, _ => {
    common = correlation.sqrt() * rng.normal()
    List.filled_by(width, _ => common + (1.0 - correlation).sqrt() * rng.normal())
  })
}

pub fn first_rows(count: Size) -> List<Int> { List.filled_by(count, row => Int(row)) }
