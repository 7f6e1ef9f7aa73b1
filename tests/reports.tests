// Ways for the tests to read a report. Whatever is rounded here has four places.
import outliers { Outlier, Plane, Report }
import ../src/plain

pub fn flagged_rows(report: Report) -> List<Int> { report.outliers.map(outlier => outlier.row) }

// Returns each outlier's row and distance.
pub fn rounded_outliers(report: Report) -> List<(Int, F64)> {
  report.outliers.map(outlier => (outlier.row, outlier.distance.round_to(4)))
}

// Returns the column and the estimate of each gap in a row.
pub fn rounded_estimates(report: Report, row: Int) -> List<(Int, F64)> {
  report.estimates
    .filter(each => each.row == row)
    .map(each => (each.column, each.value.round_to(4)))
}

pub fn equations(report: Report, names: [Str]) -> List<Text> {
  report.planes.map(plane => plane.equation(names))
}

pub fn rounded_shares(outlier: Outlier) -> List<(Int, F64)> {
  outlier.contributions.map(each => (each.column, each.share.round_to(4)))
}

// Returns each suspect's column, distance and expected value.
pub fn rounded_suspects(outlier: Outlier) -> List<(Int, F64, F64)> {
  outlier.suspects.map(each => (each.column, each.distance.round_to(4), each.expected.round_to(4)))
}

// Returns how far a row misses a reported equation, by the tests' own arithmetic.
pub fn miss(plane: Plane, row: [F64]) -> F64 {
  terms = List.filled_by(row.size, j => plane.coefficients[j] * row[j])
  (plain.total(terms) - plane.constant).abs()
}

pub fn is_on_planes(report: Report, row: [F64]) -> Bool {
  report.planes.all(plane => miss(plane, row) <= plane.tolerance)
}

// Returns the rows with their estimates in their gaps. A gap that has no estimate gets 0.
pub fn filled_in(report: Report, rows: [List<F64?>]) -> List<List<F64>> {
  var filled = rows.map(row => row.map(value => value else 0.0))
  for each in report.estimates { filled[each.row][each.column] = each.value }
  filled
}
