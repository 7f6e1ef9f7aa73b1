// Far rows with gaps, in tables whose planes have to be combined to measure them.
import outliers { find_with_gaps }
import random
import ../src/samples { with_gaps }
import ./reports { is_on_planes }

// How a column comes from two earlier ones. Only the first three make no plane.
type Step = amount | tax | later | sum | difference | offset | gross | third

fn Step.value(self, a: F64, b: F64, edit rng: random.Rng) -> F64 {
  match self {
    :amount => (1e3 * rng.float()).round_to(2)
    :tax => (0.19 * a).round_to(2) + 0.01 * F64(rng.below(2))
    :later => (a + 10.0 * rng.float()).round_to(1)
    :sum => a + b
    :difference => a - b
    :offset => a + 30.1
    :gross => 1.2 * a + b
    :third => a / 3.0
  }
}

// Returns rows with up to three planes. Each of the last three has a wrong value, which the later
// columns are worked out from.
fn with_several_planes(edit rng: random.Rng) -> List<List<F64>> {
  (origin, free_count) = (1.8e9 * F64(rng.below(2)), 2 + rng.below(3))
  var rows = List.filled_by(20, _ => List.filled(1, (origin + 1e4 * rng.float()).round_to(1)))
  wrong_columns =
    List.filled_by(20, row => if row < 17 { 0 } else { 1 + rng.below(free_count - 1) })
  for column in 1..free_count + 1 + rng.below(3) {
    step = Step.all[if column < free_count { rng.below(3) } else { 3 + rng.below(5) }]
    (a, b) = (rng.below(column), rng.below(column))
    for at, edit row in rows {
      factor = if wrong_columns[at] == column { [0.0, 1e4, 1e8, 1e28][rng.below(4)] } else { 1.0 }
      row.push(factor * step.value(row[a], row[b], edit rng))
    }
  }

  _ = samples.shuffle_columns(edit rows, edit rng)
  rows
}

// Tries the last three rows with every choice of gaps.
fn stays_on_planes(seed: Int) -> Bool {
  var rng = random.new(seed)
  complete = with_several_planes(edit rng)
  width = complete[0].size
  gapped = List.filled_by(1 << width, bits => complete[17..].map(row => samples.lacking(row, bits)))
  report = find_with_gaps(with_gaps(complete) + gapped[1..].flatten(), 0.25)
  obeys = complete[17..].map(row => is_on_planes(report, row))
  samples.first_rows(3 << width)
    .all(at => report.distances[17 + at].is_finite() or not obeys[at % 3])
}

test "no gaps put a far row off several equations that it obeys" (seed: u32) {
  expect stays_on_planes(seed)
}

test "the rounding of terms that cancel between two planes puts no far row with gaps off them" {
  seeds = [4717, 13305, 18133, 25039, 26622, 32983, 35855, 45627, 47149, 49587]
  expect seeds.all(stays_on_planes)
}
