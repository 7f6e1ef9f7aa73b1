// The equation of a plane that a core lies in.
import math
import ./matrix { Matrix }
import ./robust

// Numbers that differ by no more than this share of their size agree, but for rounding.
const negligible = 1e-12

// Says that the sum of `coefficients[j] * row[j]` is `constant`.
pub data Plane {
  // The column that the equation determines. Its coefficient is 1, and those after it are 0.
  column: Int,
  coefficients: List<F64>,
  constant: F64,
  // The allowance for rounding. No core row misses the equation by more.
  tolerance: F64,
}

// Writes the equation with a name for each column, as in "total = price + 2 * tax - 5". Nothing is
// rounded here, since the tolerance holds only for these very numbers.
pub fn Plane.equation(self, names: [Str]) -> Text {
  require names.size == @coefficients.size

  var sum = ""
  for column, coefficient in @coefficients {
    if column == @column or coefficient == 0.0 { continue }
    size = coefficient.abs()
    sum.add(sign_before(-coefficient, is_first: sum.is_empty()))
    sum.add(if size == 1.0 { "{names[column]}" } else { "{size} * {names[column]}" })
  }

  if @constant != 0.0 or sum.is_empty() {
    sum.add(sign_before(@constant, is_first: sum.is_empty()))
    sum.add("{@constant.abs()}")
  }

  "{names[@column]} = {sum}"
}

fn sign_before(term: F64, is_first: Bool) -> Str {
  match (term < 0.0, is_first) {
    (true, true) => "-"
    (true, false) => " - "
    (false, true) => ""
    (false, false) => " + "
  }
}

// Whether a row meets the equation as it's reported, in the table's own units.
pub fn is_satisfied(plane: Plane, row: [F64]) -> Bool { miss(plane, row) <= plane.tolerance }

fn miss(plane: Plane, row: [F64]) -> F64 {
  (math.dot(plane.coefficients, row) - plane.constant).abs()
}

// Whether the tolerance is so wide that it says nothing about a typical core row, and the rows
// don't bear the equation out without it.
pub fn is_swamped(plane: Plane, table: Matrix, core: [Int]) -> Bool {
  var typical_size = 0.0, typical_spread = 0.0
  for j, column in table.columns {
    if plane.coefficients[j] == 0.0 { continue }
    terms = core.map(row => plane.coefficients[j] * column[row])
    size = typical_difference(0.0, terms)
    typical_size += size

    // In a column of one value and some fill values, only the fill values differ from the median.
    typical_spread += min(size, typical_difference(robust.median(terms), terms))
  }

  plane.tolerance > 0.1 * typical_spread
    and relative_miss(plane, table, core, typical_size) > negligible
}

// Returns the median difference between an origin and the values that differ from it, or 0 if none
// do.
fn typical_difference(origin: F64, values: [F64]) -> F64 {
  differences = values
    .map(value => (value - origin).abs())
    .filter(difference => difference > negligible * origin.abs())
  if differences.is_empty() { 0.0 } else { robust.median(differences) }
}

// Returns the root mean square of the core's misses, each over the size of its own row's terms. A
// row with smaller terms is taken to have `least_size`.
fn relative_miss(plane: Plane, table: Matrix, core: [Int], least_size: F64) -> F64 {
  misses = core.map(row => {
    values = table.row(row)
    size = math.sum_of_pairs(plane.coefficients, values, (factor, value) => (factor * value).abs())
    miss(plane, values) / max(size, least_size)
  })

  matrix.length(misses) / F64(core.size).sqrt()
}
