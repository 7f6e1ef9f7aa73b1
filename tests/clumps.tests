// Tight clumps that stand out in one column of many.
import outliers { find }
import random
import ../src/samples
import ./reports { flagged_rows }

// Returns normal rows, whose first ones are a tight clump that's moved along one column.
fn with_moved_clump(
  seed: Int,
  width: Size,
  clump_size: Size,
  column: Int,
  shift: F64,
) -> List<List<F64>> {
  var rows = samples.correlated(seed, 200, width, 0.5)
  for edit row in rows[..clump_size] {
    for edit value in row { value *= 0.1 }
    row[column] += shift
  }

  rows
}

test "a clump that's ten standard deviations out in one column is flagged" {
  report = find(with_moved_clump(each(0..3), 10, 60, 0, 10.0), 0.45)
  expect flagged_rows(report).first_items(60) == samples.first_rows(60)
}

// Whether a drawn clump of up to a third of the rows gets into the core from at least that far out.
fn lets_clump_in(seed: Int) -> Bool {
  var rng = random.new(seed + 2)
  (width, clump_size) = (1 + rng.below(12), 1 + rng.below(66))
  shift = (10.0 + 10.0 * rng.float()).copysign(rng.normal())
  rows = with_moved_clump(seed, width, clump_size, rng.below(width), shift)
  find(rows, F64(34 + rng.below(12)) / 100.0).core[0] < clump_size
}

// A clump of nearly a third can shrink the other columns' scales so much that the good
// rows' tails seem as far out as it is.
test "a clump that's far out in one column hardly ever gets into the core" {
  seeds = List.filled_by(1000, i => 655_000 + i)
  expect seeds.filter(seed => lets_clump_in(seed)) == [655_286, 655_363, 655_895]
}
