// Cores with rows so large that they could swamp the rest, and give a false plane or hide a true
// one.
import outliers { find }
import random
import ../src/samples
import ./reports { equations }

test "fill values that outnumber the bad share are refused, and not taken for a plane" {
  var rows = samples.correlated(1, 100, 3, 0.5)
  for edit row in rows[..11] { row = [9.97e36, 9.97e36, 9.97e36] }
  expect find(rows, 0.1) fails :swamped
  expect find(rows, 0.11).planes.is_empty()
}

test "a fill value in the core gives no false plane at any size, and is refused once it would" {
  power = each(3..30)
  var rows = samples.correlated(1, 100, 3, 0.5)
  for edit row in rows[..11] { row = List.filled(3, F64(10).powi(power)) }
  if power <= 14 {
    expect find(rows, 0.1).planes.is_empty()
  } else {
    expect find(rows, 0.1) fails :swamped
  }
}

test "a true plane is reported, though one core row is ten billion times the rest" {
  var rows = samples.correlated(1, 100, 1, 0.0).map(row => row + [2.0 * row[0]])
  rows[0] = [1e10, 2e10]
  expect equations(find(rows, 0.0), ["a", "b"]) == ["b = 2 * a"]
}

test "fill values in the core don't make times that are hours apart pass for equal" {
  var rows = samples.correlated(1, 100, 2, 0.5).map(row => row.map(value => 1.8e9 + 1e4 * value))
  for edit row in rows[..11] { row = [1e20, 1e20] }
  expect find(rows, 0.1) fails :swamped
}

test "fill values in the core don't tie a column of one value to another column" {
  var rows = samples.correlated(1, 100, 1, 0.0).map(row => row + [5.0])
  for edit row in rows[..11] { row = [1e20, 1e20] }
  expect find(rows, 0.1) fails :swamped
}

test "a true plane is reported, though most balances are 0 but for rounding" {
  var balances = samples.correlated(1, 100, 1, 0.0).flatten()
  for edit balance in balances[..55] { balance = 0.1 + 0.2 - 0.3 }
  report = find(balances.map(balance => copy [balance, 1.2 * balance][..]), 0.1)
  expect equations(report, ["net", "gross"]) == ["gross = 1.2 * net"]
}

test "a true plane is reported, though most prices agree but for rounding and one is a million" {
  var prices = List.filled_by(100, row => 0.3 * (1.0 + F64(row % 7) * F64.epsilon()))
  prices[0] = 1e6
  report = find(prices.map(price => copy [price, price + 1.0 / 3.0][..]), 0.0)
  expect report.planes.size == 1
}

// Returns rows at any distance from 0, with one more fill value than a tenth of them.
fn overfilled(edit rng: random.Rng, width: Size) -> List<List<F64>> {
  (offset, fill) = (F64(10).powi(rng.below(10)), F64(10).powi(10 + rng.below(30)))
  var rows =
    samples.correlated(rng.below(1000), 50, width, 0.5).map(row => row.map(value => offset + value))
  for edit row in rows[..6] { row = List.filled(width, fill) }
  rows
}

test "fill values never give a plane to rows that have none, however far those are from 0" (
  seed: u32,
) {
  var rng = random.new(seed)
  width = 2 + rng.below(3)
  report = find(overfilled(edit rng, width), 0.1) catch :swamped { return }
  expect report.planes.is_empty()
}

test "a plane that every row obeys is reported, however their sizes differ" (seed: u32) {
  var rng = random.new(seed)
  factor = F64(11 + rng.below(90)) / 10.0
  report = find(overfilled(edit rng, 1).map(row => row + [factor * row[0]]), 0.1)
  expect equations(report, ["a", "b"]) == ["b = {factor} * a"]
}
