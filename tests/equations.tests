// Equations as a person reads them.
import outliers { find, find_with_gaps }
import random
import ../src/plain
import ../src/samples { Kind, with_gaps }

test "a column of one value is written with all of its digits" {
  value = each(1800000000123.0, 1800000000123456.0, 0.1 + 0.2)
  rows = samples.correlated(1, 20, 1, 0.0).map(row => row + [value])
  expect find(rows, 0.1).planes[0].equation(["size", "batch"]) == "batch = {value}"
}

test "the rounding of large columns doesn't show up as a constant or a factor" {
  spread = each(1e3, 1e5, 1e7)
  rows = samples.correlated(each(0..4), 60, 2, 0.0).map(row => {
    (start, wait) = (1.8e9 + spread * row[0], 30.0 + 5.0 * row[1])
    copy [start, wait, start + wait][..]
  })

  expect find(rows, 0.1).planes[0].equation(["start", "wait", "end"]) == "end = start + wait"
}

// Reads an equation whose columns are named x0, x1 and so on, and returns how far a row misses it.
fn miss_of_text(equation: Str, row: [F64]) -> F64 {
  var terms: List<F64> = [-1.0]
  for word in equation.replace("-x", "-1 * x").words() {
    match word {
      "=" | "+" => terms.push(1.0)
      "-" => terms.push(-1.0)
      "*" => {}
      else => terms[terms.size - 1] *= value_of(word, row)
    }
  }

  plain.total(terms).abs()
}

fn value_of(word: Str, row: [F64]) -> F64 {
  word.to_float() else row[word.trim_prefix("x").to_int() else panic("it's a number or a name")]
}

test "every core row meets each equation as it's written" (kind: Kind, seed: u32) {
  var rng = random.new(Int(seed) + 2)
  width = 1 + rng.below(4)
  var rows = samples.of_kind(kind, seed, 20 + rng.below(60), width)
  offset = F64(10).powi(rng.below(10)) * rows[0][0]
  (factors, constant) = (List.filled_by(width, _ => rng.normal()), rng.normal())
  for edit row in rows {
    row[0] += offset
    row.push(constant + plain.total(List.filled_by(width, j => factors[j] * row[j])))
  }

  names = List.filled_by(width + 1, j => "x{j}")
  report = find(rows, F64(rng.below(3)) / 10.0)
  expect report.planes.any(plane => plane.column == width)
  for plane in report.planes {
    equation = plane.equation(names)
    for row in report.core { expect miss_of_text(equation, rows[row]) <= plane.tolerance }
  }
}

// The factor is so near 1 that it may be written as 1.
test "a row that meets an equation as it's written is on it, up to the edge of its tolerance" (
  seed: u32,
) {
  var rng = random.new(seed)
  (factor, constant) = (1.0 + F64(10).powi(-8 - rng.below(7)) * rng.normal(), rng.normal())
  origin = F64(10).powi(rng.below(7))
  rows = List.filled_by(20, _ => {
    value = origin + rng.normal()
    copy [value, factor * value + constant][..]
  })

  // A row with a gap can't change the fit, so this one has a third column to lack.
  complete = with_gaps(rows.map(row => row + [rng.normal()]))
  plane = find_with_gaps(complete, 0.0).planes[0]
  far = origin + F64(10).powi(rng.below(10)) * rng.normal()
  written = plane.constant - plane.coefficients[0] * far + each(-0.99, 0.0, 0.99) * plane.tolerance
  report =
    find_with_gaps(complete + [[far, written, none], [far, factor * far + constant, none]], 0.0)
  expect report.distances.all(distance => distance.is_finite())
}
