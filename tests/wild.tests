// Wild rows and fill values, which have to stay out of the core.
import outliers { find }
import random
import ../src/plain
import ../src/samples
import ./reports { equations, flagged_rows }

test "wild rows that fill the bad share don't move the center at all" {
  var rows = samples.correlated(3, 100, 3, 0.5)
  wild = each(100.0, -9.97e36, F64.max_value())
  for edit row in rows[..45] { row = [wild, wild, wild] }
  report = find(rows, 0.45)
  expect flagged_rows(report) == samples.first_rows(45)
  expect plain.are_near(report.center, plain.mean(rows[45..]), 1e-13)
}

// Puts wild values in some columns of each row.
fn make_wild(edit rows: [List<F64>], edit rng: random.Rng) {
  var wild_row = List<F64>()
  for edit row in rows {
    // Most are copies of the one before, since a clump is the hardest case.
    if wild_row.is_empty() or rng.chance(0.2) {
      wild =
        F64(10).powi(6 + rng.below(if rng.chance(0.5) { 20 } else { 300 })).copysign(rng.normal())
      wild_row = row.map(value => if rng.chance(0.5) { wild } else { value })
      wild_row[rng.below(row.size)] = wild
    }

    row = copy wild_row
  }
}

test "no wild row within the bad share gets into the core, wherever its wild values are" (
  seed: u32,
) {
  var rng = random.new(seed)
  (width, wild_count) = (1 + rng.below(5), 1 + rng.below(12))
  var rows = samples.correlated(seed, 30, width, 0.7)
  make_wild(edit rows[..wild_count], edit rng)
  expect find(rows, 0.4).core[0] >= wild_count
}

test "no wild row gets into the core when the good rows are full of ties" (seed: u32) {
  var rng = random.new(seed)
  (width, levels, wild_count) = (1 + rng.below(5), 2 + rng.below(4), 1 + rng.below(12))
  var rows = List.filled_by(30, _ => List.filled_by(width, _ => F64(rng.below(levels))))
  make_wild(edit rows[..wild_count], edit rng)
  expect find(rows, 0.4).core[0] >= wild_count
}

test "no wild row gets into the core when just over half of a column is nearly 0" (seed: u32) {
  var rng = random.new(seed)
  (rounding, wild_count) = (F64(10).powi(-17 - rng.below(80)), 1 + rng.below(10))
  var rows = samples.correlated(seed, 40, 2 + rng.below(4), 0.7)
  for edit row in rows[..24] { row[0] *= rounding }
  make_wild(edit rows[..wild_count], edit rng)
  expect find(rows, 0.25).core[0] >= wild_count
}

// Adds a column of one value, and makes that value wild in the first rows.
fn with_spoiled_constant(
  rows: [List<F64>],
  value: F64,
  wild_count: Size,
  edit rng: random.Rng,
) -> List<List<F64>> {
  var added = List<List<F64>>.filled(rows.size, [value])
  make_wild(edit added[..wild_count], edit rng)
  at = rng.below(rows[0].size + 1)
  List.filled_by(rows.size, row => rows[row][..at] + added[row] + rows[row][at..])
}

// Returns 40 rows, and how many of the first have a wild value in a column of one value.
fn spoiled_table(kind: samples.Kind, seed: u32) -> (List<List<F64>>, Int) {
  var rng = random.new(Int(seed) + 2)
  (width, wild_count, value) = (1 + rng.below(8), 1 + rng.below(16), F64(1 + rng.below(9)))
  rows = with_spoiled_constant(samples.of_kind(kind, seed, 40, width), value, wild_count, edit rng)
  (rows, wild_count)
}

// Counts the spoiled rows, and the others that differ in a column where nine rows in ten agree.
fn count_odd(rows: [List<F64>], wild_count: Int) -> Int {
  steady = samples.first_rows(rows[0].size).filter_map(column => {
    values = rows.map(row => row[column])
    usual =
      try values.first_where(value => 10 * values.count(each => each == value) >= 9 * rows.size)
    (column, usual)
  })

  wild_count
    + rows[wild_count..].count(row => steady.any(((column, usual)) => row[column] != usual))
}

test "wild values in a column of one value stay out of the core, in any kind of table" (
  kind: samples.Kind,
  seed: u32,
) {
  (rows, wild_count) = spoiled_table(kind, seed)
  core = find(rows, 0.4).core
  if count_odd(rows, wild_count) <= 16 {
    expect core[0] >= wild_count
  } else {
    expect plain.wild_rows(rows, 24).all(row => not core.has(row))
  }
}

test "wild rows stay out, though a column that's nearly always 0 overfills the bad share" {
  (rows, wild_count) = spoiled_table(:flat, 102701963)
  expect count_odd(rows, wild_count) == 19

  // Five of the spoiled rows have only -1e6, and a core has to reach too far for that to be wild.
  wild = plain.wild_rows(rows, 24)
  expect wild == samples.first_rows(16).filter(row => not rows[row].has(-1e6))
  expect find(rows, 0.4).core.all(row => not wild.has(row))
}

test "wild rows stay out, though a column that's nearly always 900 overfills the bad share" {
  (rows, wild_count) = spoiled_table(:flat, 67275)
  expect count_odd(rows, wild_count) == 19
  wild = plain.wild_rows(rows, 24)
  expect not wild.is_empty() and find(rows, 0.4).core.all(row => not wild.has(row))
}

// Under 1e15, nothing tells such a column from a yes/no one, so the good rows are all near.
test "wild values in a column of zeros stay out of the core, beside normal columns" (seed: u32) {
  var rng = random.new(Int(seed) + 2)
  (width, wild_count) = (1 + rng.below(8), 1 + rng.below(16))
  rows = with_spoiled_constant(samples.correlated(seed, 40, width, 0.5), 0.0, wild_count, edit rng)
  expect find(rows, 0.4).core[0] >= wild_count
}

// With the seven pairs that agree, the fill values make a flat majority on the line a = b.
test "fill values stay out of the core, though they line up with many good rows" {
  fill = each(-9999.0, -9_999_999.0, 9.97e36)
  firsts = [3, 4, 1, 3, 3, 1, 4, 5, 5, 2, 5, 1]
  seconds = [3, 1, 4, 1, 1, 1, 4, 5, 3, 2, 5, 1]
  ratings = List.filled_by(12, row => copy [F64(firsts[row]), F64(seconds[row])][..])
  report = find(List<List<F64>>.filled(6, [fill, fill]) + ratings, 0.34)
  expect plain.are_near(report.center, plain.mean(ratings), 1e-13)
  expect flagged_rows(report) == samples.first_rows(6)
}

test "fill values in a column of one value don't drag the center away" {
  value = each(5.0, 0.0)
  var rows = samples.correlated(each(0..10), 100, 9, 0.5).map(row => row + [value])
  for edit row in rows[..25] { row[9] = 9.97e36 }
  expect find(rows, 0.25).center[9] == value
}

test "fill values among zeros stay out of the core, beside a yes/no column" {
  (fill, spoiled) = (each(1e20, -1e15), [8, 9, 11])
  rows = List.filled_by(20, row => {
    copy [F64(row), F64(Int(row % 5 == 0)), if spoiled.has(row) { fill } else { 0.0 }][..]
  })

  report = find(rows, 0.2)
  expect report.center[2] == 0.0
  expect equations(report, ["a", "b", "c"]) == ["c = 0"]
  for row in spoiled {
    expect not report.core.has(row)
    expect report.outliers.any(outlier => outlier.row == row and outlier.distance == F64.infinity())
  }
}

// Adds a column that's 0 in most rows, and otherwise a yes or an amount of any ordinary size.
fn add_sparse_column(edit rows: [List<F64>], edit rng: random.Rng) {
  (chance, powers) = (0.4 * rng.float(), 1 + rng.below(8))
  for edit row in rows {
    row.push(if rng.chance(chance) { F64(10).powi(rng.below(powers)) } else { 0.0 })
  }
}

test "no value of 1e15 or more gets into the core from columns that are 0 in every good row" (
  kind: samples.Kind,
  seed: u32,
) {
  var rng = random.new(Int(seed) + 2)
  (bad_count, zero_count) = (1 + rng.below(16), 1 + rng.below(3))
  var rows = samples.of_kind(kind, seed, 40, 1 + rng.below(4))
  for _ in 0..rng.below(3) { add_sparse_column(edit rows, edit rng) }
  rows = rows.map(row => List.filled(zero_count, 0.0) + row)

  // The first two sizes may get in, but mustn't bring the others with them.
  sizes = [999.0, 9.9e14, 1e15, 1e15, F64(10).powi(15 + rng.below(290)), F64.max_value()]
  least = rng.below(sizes.size - 1)
  for edit row in rows[..bad_count] {
    row[rng.below(zero_count)] = sizes[least + rng.below(2)].copysign(rng.normal() + 1.0)
  }

  rng.shuffle(edit rows)
  report = find(rows, F64(bad_count + rng.below(4)) / 40.0)
  for row in report.core { expect rows[row].all(value => value.abs() < 1e15) }
}

test "values of 1e15 are ordinary in a column that isn't mostly 0" {
  rows = samples.correlated(1, 40, 2, 0.5).map(row => copy [row[0], max(row[1], 0.0)][..])
  enlarged = rows.map(row => copy [row[0], 1e20 * row[1]][..])
  expect plain.are_near(find(enlarged, 0.2).distances, find(rows, 0.2).distances, 1e-12)
}
