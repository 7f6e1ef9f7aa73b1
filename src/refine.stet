// Tightens a core by the concentration steps of Rousseeuw and Van Driessen (1999).
import math
import parallel
import ./balances { ClearedTable }
import ./core { is_core }
import ./shape { Shape }
import ./starts

// Two cores of clean rows find each other about equally far. In simulations they reached this ratio
// only now and then, in short tables, while a hidden clump typically gave 2 to 8.
const clump_ratio = 1.5

pub data Refined {
  rows: List<Int>,
  shape: Shape,
  squared_distances: List<F64>,
  // One for the first core, and one for each step.
  log_determinants: List<F64>,
}

// Refines a core from each start, and returns the tightest, passing over any that hides a clump.
pub fn tightest(table: ClearedTable, count: Size) -> Refined {
  claim result.is_sound(table, count)
  claim not can_tighten(table, result.rows)

  var candidates =
    parallel.map(starts.guesses(table.values, count), guess => refine(table, guess, count))
  candidates.swap_remove(choose(candidates))
}

// Returns the place of the best core. More planes win, then hiding no clump, then being tighter,
// and then being earlier.
fn choose(candidates: [Refined]) -> Int {
  require candidates.size > 0

  claim 0 <= result < candidates.size
  claim every other in candidates {
    other.shape.plane_count() <= candidates[result].shape.plane_count()
  }

  // A tighter core loses only if it's exposed by one that's measured in the same columns.
  claim every other in candidates {
    if other.shape.is_tighter_than(candidates[result].shape) {
      any rival in candidates {
        rival.shape.cholesky.free_columns == other.shape.cholesky.free_columns
          and rival.exposes(other)
      }
    }
  }

  hides_clump = candidates.map(candidate => candidates.any(rival => rival.exposes(candidate)))
  var best = 0
  for i, candidate in candidates {
    invariant every j in 0..i {
      candidates[j].shape.plane_count() <= candidates[best].shape.plane_count()
        and (hides_clump[j]
          or not hides_clump[best]
          or candidates[j].shape.plane_count() < candidates[best].shape.plane_count())
        and (hides_clump[j] or not candidates[j].shape.is_tighter_than(candidates[best].shape))
    }

    // Planes come first, since cores can expose each other in a circle, and leave no flat one.
    planes_differ = candidate.shape.plane_count() != candidates[best].shape.plane_count()
    is_better = if planes_differ or hides_clump[i] == hides_clump[best] {
      candidate.shape.is_tighter_than(candidates[best].shape)
    } else {
      hides_clump[best]
    }

    if is_better { best = i }
  }

  best
}

// Taking in a tight clump stretches a core in one direction and shrinks it in all the others, so
// with many columns that core has the least determinant. What gives it away is that a clean core
// finds its rows far off, while it finds the clean core's rows near.
fn Refined.exposes(self, other: Refined) -> Bool {
  @shape.is_comparable_to(other.shape)
    and @total_for(other.rows) > clump_ratio * other.total_for(@rows)
}

fn Refined.total_for(self, rows: [Int]) -> F64 { math.sum_of(rows, row => @squared_distances[row]) }

// Starts with the `count` rows that are nearest by a guess at their distances. Then it refits and
// keeps the nearest rows again, for as long as that tightens the core. No core can come up twice,
// so this ends without a limit on its steps.
fn refine(table: ClearedTable, guess: [F64], count: Size) -> Refined {
  require guess.size == table.values.row_count

  claim result.is_sound(table, count)
  claim not can_tighten(table, result.rows)

  var rows = core.nearest(guess, count)
  var shape = Shape(table, rows)
  var log_determinants: List<F64> = [shape.log_determinant()]
  loop {
    invariant is_core(rows, count, table.values.row_count)
    invariant identical(shape, Shape(table, rows))

    // The history always ends with the core in hand.
    invariant identical(log_determinants.last(), some(shape.log_determinant()))

    squared_distances = shape.squared_distances(table.values)
    next_rows = core.nearest(squared_distances, count)
    next_shape = Shape(table, next_rows)
    if not next_shape.is_tighter_than(shape) {
      return Refined { rows, shape, squared_distances, log_determinants }
    }

    rows = next_rows
    shape = next_shape
    log_determinants.push(shape.log_determinant())
  }
}

// Whether this is a core of `count` rows, and each other field describes those very rows.
pub spec fn Refined.is_sound(self, table: ClearedTable, count: Int) -> Bool {
  is_core(@rows, count, table.values.row_count)
    and identical(@shape, Shape(table, @rows))
    and identical(@squared_distances, @shape.squared_distances(table.values))
    and @squared_distances.size == table.values.row_count
    and identical(@log_determinants.last(), some(@shape.log_determinant()))
    and keep_falling(@log_determinants)
}

// Whether the rows that are nearest to a core would make a tighter one.
pub fn can_tighten(table: ClearedTable, rows: [Int]) -> Bool {
  shape = Shape(table, rows)
  Shape(table, core.nearest(shape.squared_distances(table.values), rows.size))
    .is_tighter_than(shape)
}

// Whether these are all numbers, and each is less than the one before until the core is flat.
pub spec fn keep_falling(values: [F64]) -> Bool {
  (every value in values { value < F64.infinity() })
    and every i in 1..values.size { values[i] < values[i - 1] or values[i] == -F64.infinity() }
}
