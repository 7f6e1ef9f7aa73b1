// Tightens a core by the concentration steps of Rousseeuw and Van Driessen (1999).
import parallel
import ./core { is_core }
import ./matrix { Matrix }
import ./shape { Shape }
import ./starts { Start }

pub data Refined {
  rows: List<Int>,
  shape: Shape,
  squared_distances: List<F64>,
  // One for the first core, and one for each step.
  log_determinants: List<F64>,
}

// Refines a core from each start, and returns the tightest. The earlier start wins a tie.
pub fn tightest(table: Matrix, count: Size) -> Refined {
  claim result.is_sound(count, table.row_count)

  scores = starts.standardize(table)
  var candidates = parallel.map(Start.all, start => refine(table, start.guess(scores), count))
  var best = 0
  for i, candidate in candidates {
    if candidate.shape.is_tighter_than(candidates[best].shape) { best = i }
  }

  candidates.swap_remove(best)
}

// Starts with the `count` rows that are nearest by a guess at their distances. Then it refits and
// keeps the nearest rows again, for as long as that tightens the core. No core can come up twice,
// so this ends without a limit on its steps.
fn refine(table: Matrix, guess: [F64], count: Size) -> Refined {
  require guess.size == table.row_count

  claim result.is_sound(count, table.row_count)

  var rows = core.nearest(guess, count)
  var shape = Shape(table, rows)
  var log_determinants: List<F64> = [shape.log_determinant()]
  loop {
    squared_distances = shape.squared_distances(table)
    next_rows = core.nearest(squared_distances, count)
    next_shape = Shape(table, next_rows)
    if not next_shape.is_tighter_than(shape) {
      return Refined { rows, shape, squared_distances, log_determinants }
    }

    rows = next_rows
    shape = next_shape
    log_determinants.push(shape.log_determinant())
  }
}

pub spec fn Refined.is_sound(self, count: Int, row_count: Int) -> Bool {
  is_core(@rows, count, row_count)
    and @squared_distances.size == row_count
    and never_rises(@log_determinants)
}

pub spec fn never_rises(values: [F64]) -> Bool {
  every i in 1..values.size { not values[i] > values[i - 1] }
}
