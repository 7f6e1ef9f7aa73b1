// Values at the ends of what an F64 can hold.
import outliers { find, find_with_gaps }
import random
import ../src/plain
import ../src/samples

test "a covariance that would overflow or vanish is refused" {
  scale = each(1e160, 1e-160)
  rows = samples.correlated(2, 20, 2, 0.5).map(row => row.map(value => value * scale))
  expect find(rows, 0.2) fails :out_of_range
}

// The second column is a multiple of the first, but an F64 has few or none of the factor's digits.
test "a plane whose coefficient would vanish is refused, and not reported with a false equation" {
  (large, small) = each((1e100, 1e-300), (1e150, 1e-170))
  values = samples.correlated(1, 20, 1, 0.0).flatten()
  expect find(values.map(value => copy [value * large, value * small][..]), 0.2) fails :out_of_range
  expect find(values.map(value => copy [value, value * small][..]), 0.2).planes.size == 1
}

test "a plane whose coefficient would overflow is refused, though the covariance fits" {
  rows = samples.correlated(1, 20, 2, 0.0)
    .map(row => copy [1e-150 * row[0], 1e-150 * row[0] + 1e-160 * row[1], 1e150 * row[1]][..])
  expect find(rows + [[0.0, 0.0, 0.0]], 0.0) fails :out_of_range
}

const awkward = [0.0, -0.0, 5e-324, 1e-200, 0.3, 0.1 + 0.2, 1e15, -1e150, 1.7e308, -1.7e308]

test "any mix of awkward values gets a sound report or a refusal" (seed: u32) {
  var rng = random.new(seed)
  (width, chance) = (1 + rng.below(4), rng.float().powi(2))
  rows = List.filled_by(8 + rng.below(8), _ => List.filled_by(width, _ => {
    if rng.chance(chance) { awkward[rng.below(awkward.size)] } else { F64(rng.below(3)) }
  }))

  report = find(rows, 0.4) catch problem {
    expect problem is :swamped | :out_of_range
    return
  }

  expect report.center.all(value => value.is_finite())
  expect report.distances.all(distance => distance >= 0.0)
  expect report.core.all(row => report.distances[row].is_finite())
  expect report.log_determinants.all(value => value < F64.infinity())
  for outlier in report.outliers {
    expect plain.total(outlier.contributions.map(each => each.share)).is_near(1.0, 1e-12)
    expect outlier.suspects.all(each => 0.0 <= each.distance <= report.cutoff)
  }
}

test "rows with gaps get a sound report, whatever awkward values they have" (seed: u32) {
  var rng = random.new(seed)
  unit = F64(10).powi(rng.below(21) - 10)
  complete = samples.with_planes(edit rng).map(row => row.map(value => value * unit))
  rows = samples.with_gaps(complete) + complete.map(row => {
    values =
      row.map(value => if rng.chance(0.2) { awkward[rng.below(awkward.size)] } else { value })
    var given = samples.punched(values, 0.2, edit rng)
    given[rng.below(row.size)] = none
    given
  })

  report = find_with_gaps(rows, 0.1)
  expect report.distances.all(distance => distance >= 0.0)
  expect report.estimates.all(each => each.value.is_finite())
  for outlier in report.outliers {
    expect plain.total(outlier.contributions.map(each => each.share)).is_near(1.0, 1e-12)
    expect outlier.suspects.all(each => each.distance >= 0.0 and each.expected.is_finite())
  }
}
