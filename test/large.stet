// Runs long and wide tables, whose rounding and running time small tests don't show.
import outliers
import random

// The first tenth of the rows are a clump. The last column is the sum of the first two, plus 3.
fn make_rows(row_count: Size, width: Size) -> List<List<F64>> {
  var rng = random.new(1)
  List.filled_by(row_count, row => {
    common = rng.normal()
    var values = List.filled_by(width - 1, _ => common + 0.2 * rng.normal())
    if row < row_count / 10 {
      for j, edit value in values { value = 0.2 * value + F64(1 - 2 * (j % 2)) }
    }

    values + [values[0] + values[1] + 3.0]
  })
}

fn is_right(row_count: Size, width: Size) -> Bool {
  var rows = make_rows(row_count, width)

  // The first row is central instead, but for one wild value.
  rows[0] = List.filled(width - 1, 0.0) + [3.0]
  rows[0][1] = 1e300
  started = Clock.monotonic()
  report = outliers.find(rows, 0.25)
  elapsed = Clock.monotonic() - started

  names = List.filled_by(width, column => "x{column}")
  caught = report.outliers.count(outlier => outlier.row < row_count / 10)
  false_alarms = report.outliers.size - caught
  Console.print("{row_count} by {width} in {elapsed}: {caught} caught, {false_alarms} false alarms")
  caught == row_count / 10
    and false_alarms <= row_count / 40
    and report.outliers[0].suspects.map(suspect => suspect.column) == [1]
    and report.planes is [plane]
    and plane.equation(names) == "x{width - 1} = x0 + x1 + 3"
    and plane.tolerance < 1e-11
}

// Every fifth row lacks up to `gap_count` values.
fn is_right_with_gaps(row_count: Size, width: Size, gap_count: Size) -> Bool {
  var rng = random.new(2)
  full = make_rows(row_count, width)
  var rows = full.map(values => values.map(value => some(value)))
  for row in 0..row_count by 5 {
    for _ in 0..gap_count { rows[row][rng.below(width)] = none }
  }

  started = Clock.monotonic()
  report = outliers.find_with_gaps(rows, 0.25)
  elapsed = Clock.monotonic() - started

  caught = report.outliers.count(outlier => outlier.row < row_count / 10)
  false_alarms = report.outliers.count(each => each.row >= row_count / 10 and each.row % 5 == 0)
  Console.print(
    "{row_count} by {width} with gaps in {elapsed}: {caught} caught, {false_alarms} false alarms"
  )

  // A clean value is about 0.2 from what the rest of its row suggests.
  caught == row_count / 10
    and false_alarms <= row_count / 5 / 40
    and report.estimates.size == rows.sum(values => values.count(value => value is none))
    and report.estimates.all(
      each => each.row < row_count / 10 or each.value.is_near(full[each.row][each.column], 2.0)
    )
}

fn is_right_with_count(row_count: Size, width: Size, count: Size) -> Bool {
  rows = make_rows(row_count, width)
  started = Clock.monotonic()
  report = outliers.find(rows, 0.25, :count(count))
  elapsed = Clock.monotonic() - started

  Console.print("{row_count} by {width} with a count in {elapsed}: {report.outliers.size} flagged")
  report.outliers.size == count
    and report.cutoff == report.distances.sorted_by(distance => -distance)[count]
}

fn main() -> u8 {
  is_all_right = is_right(100_000, 6)
    and is_right(2000, 60)
    and is_right_with_count(1_000_000, 10, 20)
    and is_right_with_gaps(1_000_000, 10, 2)
    and is_right_with_gaps(5000, 300, 3)
  if is_all_right { 0 } else { 1 }
}
