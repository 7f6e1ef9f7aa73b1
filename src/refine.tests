import ./plain
import ./samples

fn by_position(row_count: Size) -> List<F64> { List.filled_by(row_count, row => F64(row)) }

// Refinement drops a step that doesn't help, which would hide a bad one. This takes every step.
test "no step increases the textbook determinant beyond rounding" (seed: u16) {
  rows = samples.correlated(seed, 30, Int(seed) % 4 + 1, 0.6)
  table = samples.as_table(rows)
  var kept = samples.first_rows(18)
  for _ in 0..6 {
    before = plain.log_determinant(kept.map(row => rows[row]))
    kept = core.nearest(Shape(table, kept).squared_distances(table.values), 18)
    expect plain.log_determinant(kept.map(row => rows[row])) <= before + 1e-10
  }
}

test "refinement ends at a core of its own nearest rows, and its history is true" (seed: u16) {
  rows = samples.correlated(seed, 30, 3, 0.6)
  refined = refine(samples.as_table(rows), by_position(30), 18)
  history = refined.log_determinants
  reached = plain.log_determinant(refined.rows.map(row => rows[row]))
  expect core.nearest(refined.squared_distances, 18) == refined.rows
  expect history[0].is_near(plain.log_determinant(rows[..18]), 1e-10)
  expect history[history.size - 1].is_near(reached, 1e-10)
}

test "refinement takes the same steps as the textbook's" (seed: u16) {
  rows = samples.correlated(seed, 60, Int(seed) % 4 + 1, 0.6)
  refined = refine(samples.as_table(rows), by_position(60), 35)
  cores = plain.refinement(rows, samples.first_rows(35))
  expected = cores.map(kept => plain.log_determinant(kept.map(row => rows[row])))
  expect cores.last() == refined.rows
  expect plain.are_near(refined.log_determinants, expected, 1e-11)
}

test "refinement sheds the rows that are off a plane, and then tightens within it" {
  var rows = samples.on_a_plane(1, 60)
  for row in 0..3 { rows[row][3] += 0.01 * F64(row + 1) }
  refined = refine(samples.as_table(rows), by_position(60), 40)
  expect refined.log_determinants[0].is_finite()
  expect refined.log_determinants.count(each => each == -F64.infinity()) > 1
  expect core.nearest(refined.squared_distances, 40) == refined.rows
  expect refined.rows[0] >= 3
}

// Whether a tighter core than the answer was passed over, in a table of clean rows.
fn passes_over_tightest(seed: Int) -> Bool {
  table = samples.as_table(samples.correlated(seed, 30, 3, 0.6))
  best = tightest(table, 18).shape.log_determinant()
  every_candidate(table, 18).any(candidate => candidate.shape.log_determinant() < best)
}

fn every_candidate(table: ClearedTable, count: Size) -> List<Refined> {
  starts.guesses(table.values, count).map(guess => refine(table, guess, count))
}

test "the chosen core is at least as tight as each one that no other exposes" (seed: u16) {
  table = samples.as_table(samples.correlated(seed, 30, 3, 0.6))
  best = tightest(table, 18).shape.log_determinant()
  candidates = every_candidate(table, 18)
  for candidate in candidates {
    expect best <= candidate.shape.log_determinant()
      or candidates.any(rival => rival.exposes(candidate))
  }
}

// A thin core measures one more dimension than a flat one, so it finds the same rows farther.
test "a thin core doesn't expose a flat one, nor win over it" {
  var close_calls = 0
  for seed in 0..60 {
    table = samples.as_table(samples.near_a_plane(seed, 1.2e-14))
    candidates = every_candidate(table, 30)
    flat = candidates.first_where(each => each.shape.is_flat()) else continue
    thin = candidates.first_where(each => not each.shape.is_flat()) else continue
    if thin.total_for(flat.rows) > 1.5 * flat.total_for(thin.rows) { close_calls += 1 }
    expect not thin.exposes(flat)
    expect tightest(table, 30).shape.is_flat()
  }

  expect close_calls > 0
}

fn unrefined(table: ClearedTable, rows: [Int]) -> Refined {
  shape = Shape(table, rows)
  Refined {
    rows,
    squared_distances: shape.squared_distances(table.values),
    shape,
    log_determinants: [],
  }
}

test "flat cores that expose each other in a circle still win over one that isn't flat" {
  spreads = [[1, 10, 100, 0], [100, 1, 10, 0], [10, 100, 1, 0], [1, 1, 1, 1]]
  var rows = samples.correlated(1, 200, 4, 0.0)
  for i, edit row in rows {
    for j, edit value in row { value *= F64(spreads[i / 50][j]) }
  }

  table = samples.as_table(rows)
  candidates = List.filled_by(4, i => unrefined(table, List.filled_by(50, row => 50 * i + row)))
  expect candidates[..3].all(flat => candidates.any(rival => rival.exposes(flat)))
  expect candidates[choose(candidates)].shape.is_flat()
}

test "clean rows seldom look like a hidden clump" {
  seeds = List.filled_by(250, i => 13_600 + i)
  expect seeds.filter(seed => passes_over_tightest(seed)) == [13_813]
}

test "a tight clump in many columns is left out, though it would lower the determinant" {
  table = samples.as_table(samples.with_clump(each(0..4), 200, 20, 40))
  best = tightest(table, 150)
  expect best.rows[0] >= 40
  expect refine(table, by_position(200), 150).shape.is_tighter_than(best.shape)
}
