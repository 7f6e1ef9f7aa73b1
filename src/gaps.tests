import random
import ./marginals { Marginals }
import ./matrix { Matrix }
import ./plain
import ./samples

// A table's last row with some gaps, and a fit to the others. Beside it is a fit to a table that
// has only that row's columns.
data Trial { fit: Fit, values: List<F64?>, kept: List<Int>, narrow: Matrix, narrow_shape: Shape }

fn drawn_trial(edit rng: random.Rng) -> Trial {
  rows = samples.with_planes(edit rng)
  (columns, core) = (samples.first_rows(rows[0].size), samples.first_rows(19))
  sure = rng.below(columns.size)
  kept = columns.filter(j => j == sure or rng.chance(0.6))
  table = samples.as_table(rows)
  narrow = samples.as_table(samples.with_columns(rows, kept))
  Trial {
    fit: Fit { table, shape: Shape(table, core), inflation: 1.5 },
    values: columns.map(j => if kept.has(j) { some(rows[19][j]) } else { none }),
    narrow_shape: Shape(narrow, core),
    kept,
    narrow: narrow.values,
  }
}

fn share_of(listed: [Contribution], column: Int) -> F64 {
  listed.first_where(each => each.column == column)?.share else 0.0
}

test "contributions are as if the row's columns were the only ones, with any planes" (seed: u32) {
  var rng = random.new(seed)
  trial = drawn_trial(edit rng)
  if trial.fit.measure(19, trial.values).distance == 0.0 { return }
  found = trial.fit.contributions(trial.values)
  expected = contributions.of(trial.narrow_shape, trial.narrow, 19)
  expect found.all(each => trial.kept.has(each.column))
  for at, column in trial.kept {
    expect share_of(found, column).is_near(share_of(expected, at), 1e-8)
    if share_of(found, column) > 0.0 { expect share_of(expected, at) > 0.0 }
  }
}

test "candidates for suspects are as if the row's columns were the only ones" (seed: u32) {
  var rng = random.new(seed)
  trial = drawn_trial(edit rng)
  found = trial.fit.candidates(trial.values)
  expect found.map(each => each.column) == trial.kept
  for at, narrow in Marginals(trial.narrow_shape, 1.5).candidates(trial.narrow, 19) {
    expect found[at].distance.is_finite() == narrow.distance.is_finite()
    if not narrow.distance.is_finite() { continue }
    numbers = [found[at].distance, found[at].expected]
    expect plain.are_near(numbers, [narrow.distance, narrow.expected], 1e-8)
  }
}

test "a candidate has the estimate that its column would get, whatever its own value" (seed: u32) {
  var rng = random.new(seed)
  var trial = drawn_trial(edit rng)
  at = rng.below(trial.kept.size)
  (column, candidate) = (trial.kept[at], trial.fit.candidates(trial.values)[at])
  trial.values[column] = none
  measured = trial.fit.measure(19, trial.values)
  expect measured.distance.is_finite() == candidate.distance.is_finite()
  if not measured.distance.is_finite() { return }
  estimate = measured.estimates.first_where(each => each.column == column) else panic("it's a gap")
  numbers = [candidate.distance, candidate.expected]
  expect plain.are_near(numbers, [measured.distance, estimate.value], 1e-9)
  for value in [1e17, -1e300, F64.max_value()] {
    trial.values[column] = value
    expect trial.fit.candidates(trial.values)[at].expected == candidate.expected
  }
}

// The cost gives the wait far more exactly than the times do, but is written in terms of them.
test "a miss that only two small columns can show is put down to those" {
  rows = List.filled_by(40, i => {
    (start, wait) = (1.8e9 + 100.0 * F64(i), F64(50 + 37 * i % 101) / 10.0)
    copy [start, wait, start + wait, 2.0 * wait, 3.0 * wait][..]
  })

  table = samples.as_table(rows)
  fit = Fit { table, shape: Shape(table, samples.first_rows(40)), inflation: 1.0 }
  values: List<F64?> = [rows[7][0], none, rows[7][2], rows[7][3], rows[7][4] + 1e-6]
  expect fit.measure(7, values).distance == F64.infinity()
  expect fit.contributions(values).map(each => each.column).sorted() == [3, 4]
}
