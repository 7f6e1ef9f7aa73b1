// Values at the ends of what an F64 can hold.
import outliers { find }
import random
import ../src/plain
import ../src/samples

test "fill values that outnumber the bad share are refused, and not taken for a plane" {
  var rows = samples.correlated(1, 100, 3, 0.5)
  for edit row in rows[..11] { row = [9.97e36, 9.97e36, 9.97e36] }
  expect find(rows, 0.1) fails :swamped
  expect find(rows, 0.11).planes.is_empty()
}

test "a covariance that would overflow or vanish is refused" {
  scale = each(1e160, 1e-160)
  rows = samples.correlated(2, 20, 2, 0.5).map(row => row.map(value => value * scale))
  expect find(rows, 0.2) fails :out_of_range
}

// The second column is a multiple of the first, but an F64 has few or none of the factor's digits.
test "a plane whose coefficient would vanish is refused, and not reported with a false equation" {
  (large, small) = each((1e100, 1e-300), (1e150, 1e-170))
  values = samples.correlated(1, 20, 1, 0.0).flatten()
  expect find(values.map(value => copy [value * large, value * small][..]), 0.2) fails :out_of_range
  expect find(values.map(value => copy [value, value * small][..]), 0.2).planes.size == 1
}

const awkward = [0.0, -0.0, 5e-324, 1e-200, 0.3, 0.1 + 0.2, 1e15, -1e150, 1.7e308, -1.7e308]

test "any mix of awkward values gets a sound report or a refusal" (seed: u32) {
  var rng = random.new(seed)
  (width, chance) = (1 + rng.below(4), rng.float().powi(2))
  rows = List.filled_by(8 + rng.below(8), _ => List.filled_by(width, _ => {
    if rng.chance(chance) { awkward[rng.below(awkward.size)] } else { F64(rng.below(3)) }
  }))

  report = find(rows, 0.4) catch problem {
    expect problem is :swamped | :out_of_range
    return
  }

  expect report.center.all(value => value.is_finite())
  expect report.distances.all(distance => distance >= 0.0)
  expect report.core.all(row => report.distances[row].is_finite())
  expect report.log_determinants.all(value => value < F64.infinity())
  for outlier in report.outliers {
    expect plain.total(outlier.contributions.map(each => each.share)).is_near(1.0, 1e-12)
  }
}

test "no wild row within the bad share gets into the core, wherever its wild values are" (
  seed: u32,
) {
  var rng = random.new(seed)
  (width, wild_count) = (1 + rng.below(5), 1 + rng.below(12))
  var rows = samples.correlated(seed, 30, width, 0.7), wild_row = List<F64>()
  for edit row in rows[..wild_count] {
    // Most are copies of the one before, since a clump is the hardest case.
    if wild_row.is_empty() or rng.chance(0.2) {
      wild =
        F64(10).powi(6 + rng.below(if rng.chance(0.5) { 20 } else { 300 })).copysign(rng.normal())
      wild_row = row.map(value => if rng.chance(0.5) { wild } else { value })
      wild_row[rng.below(width)] = wild
    }

    row = copy wild_row
  }

  expect find(rows, 0.4).core[0] >= wild_count
}
