// The equation of a plane that a core lies in.
import math
import ./matrix { Matrix }
import ./robust

// Says that the sum of `coefficients[j] * row[j]` is `constant`.
pub data Plane {
  // The column that the equation determines. Its coefficient is 1, and those after it are 0.
  column: Int,
  coefficients: List<F64>,
  constant: F64,
  // The allowance for rounding. No core row misses the equation by more.
  tolerance: F64,
}

// Writes the equation with a name for each column, as in "total = price + 2 * tax - 5". Nothing is
// rounded here, since the tolerance holds only for these very numbers.
pub fn Plane.equation(self, names: [Str]) -> Text {
  require names.size == @coefficients.size

  var sum = ""
  for column, coefficient in @coefficients {
    if column == @column or coefficient == 0.0 { continue }
    size = coefficient.abs()
    sum.add(sign_before(-coefficient, is_first: sum.is_empty()))
    sum.add(if size == 1.0 { "{names[column]}" } else { "{size} * {names[column]}" })
  }

  if @constant != 0.0 or sum.is_empty() {
    sum.add(sign_before(@constant, is_first: sum.is_empty()))
    sum.add("{@constant.abs()}")
  }

  "{names[@column]} = {sum}"
}

fn sign_before(term: F64, is_first: Bool) -> Str {
  match (term < 0.0, is_first) {
    (true, true) => "-"
    (true, false) => " - "
    (false, true) => ""
    (false, false) => " + "
  }
}

pub fn is_finite(plane: Plane) -> Bool {
  plane.constant.is_finite() and plane.coefficients.all(coefficient => coefficient.is_finite())
}

// Whether a row meets the equation as it's reported, in the table's own units.
pub fn is_satisfied(plane: Plane, row: [F64]) -> Bool {
  (math.dot(plane.coefficients, row) - plane.constant).abs() <= plane.tolerance
}

// Whether the tolerance is so wide that the equation says nothing about a typical core row.
pub fn is_swamped(plane: Plane, table: Matrix, core: [Int]) -> Bool {
  var typical_terms = 0.0
  for j, column in table.columns {
    if plane.coefficients[j] == 0.0 { continue }
    sizes = core.map(row => column[row].abs()).filter(size => size > 0.0)
    if not sizes.is_empty() {
      typical_terms += plane.coefficients[j].abs() * robust.median(sizes)
    }
  }

  plane.tolerance > 0.1 * typical_terms
}
