import ./core
import ./samples

// No row is marked as wild here, so each start has to cope by itself.
fn first_core(start: Start, rows: [List<F64>], count: Size) -> List<Int> {
  core.nearest(start.guess(standardize(Matrix.of_rows(rows))), count)
}

test "no start takes in wild rows, even when nearly half are wild" {
  var rows = samples.correlated(1, 100, 3, 0.5)
  wild = each(1e3, -1e30, F64.max_value())
  for edit row in rows[..45] { row = [wild, wild, wild] }
  expect first_core(each(Start.all), rows, 55)[0] == 45
}

test "each start that looks at how columns relate leaves out a clump of ordinary values" {
  expect first_core(each(Start.all[1..]), samples.with_clump(2, 200, 4, 30), 150)[0] >= 30
}

test "a few wild rows don't hide a clump from the starts that look at how columns relate" {
  var rows = samples.with_clump(2, 200, 4, 20)
  for column in 0..4 { rows[20 + column][column] = F64(10).powi(4 + column) }
  expect first_core(each(Start.all[1..]), rows, 150)[0] >= 24
}

test "the pairwise start samples all of a long table, and not just the bad rows at its top" {
  rows = samples.with_clump(3, 4 * pairwise_sample_size, 2, 3 * pairwise_sample_size / 4)
  expect pairwise_scatter(standardize(Matrix.of_rows(rows)))[0][1] > 0.0
}

test "the ranks start sees only the order of each column's values" {
  rows = samples.correlated(4, 50, 3, 0.5)
  stretched = rows.map(row => row.map(value => value.exp()))
  expect Start.ranks.scatter(Matrix.of_rows(stretched)) == Start.ranks.scatter(Matrix.of_rows(rows))
}
