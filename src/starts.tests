import ./core
import ./samples

// No row is marked as wild here, so each start has to cope by itself.
fn first_core(start: Start, rows: [List<F64>], count: Size) -> List<Int> {
  core.nearest(start.guess(standardize(Matrix.of_rows(rows)), []), count)
}

test "no start takes in wild rows, even when nearly half are wild" {
  var rows = samples.correlated(1, 100, 3, 0.5)
  wild = each(1e3, -1e30, F64.max_value())
  for edit row in rows[..45] { row = [wild, wild, wild] }
  expect first_core(each(Start.all), rows, 55)[0] == 45
}

test "each start that looks at how columns relate leaves out a clump of ordinary values" {
  expect first_core(each(Start.all[1..]), samples.with_clump(2, 200, 4, 30), 150)[0] >= 30
}
