// Says which columns make a row far from the core.
import math
import ./matrix { Matrix }
import ./shape { Shape }

pub data Contribution { column: Int, share: F64 }

// A squared distance is a sum with a term for each column, which is that column's Shapley value
// (Mayrhofer and Filzmoser 2023). Shares go by the sizes of the terms, since a large negative one
// also marks a column of the relation that's broken. A row that's off some planes is infinitely far
// because of those alone, so their equations' terms are used, with each plane counting equally.
pub fn of(shape: Shape, table: Matrix, row: Int) -> List<Contribution> {
  deviations = shape.moments.deviations(table, [row]).flatten()
  var sums = shape.broken_normals(deviations)
  if sums.is_empty() { sums.push(shape.apply_inverse(direction(deviations))) }
  of_sums(sums, deviations)
}

// Shares out the terms of some weighted sums of a row's deviations, with each sum counting equally.
pub fn of_sums(sums: [List<F64>], deviations: [F64]) -> List<Contribution> {
  var shares = List.filled(deviations.size, 0.0)
  for weights in sums {
    matrix.add_scaled(edit shares, 1.0 / F64(sums.size), term_shares(weights, deviations))
  }

  List
    .filled_by(shares.size, column => Contribution { column, share: shares[column] })
    .filter(each => each.share > 0.0)
    .sorted_by(each => -each.share)
}

// Returns each term's share of the total size of a weighted sum's terms.
fn term_shares(weights: [F64], deviations: [F64]) -> List<F64> {
  sizes = direction(List.filled_by(weights.size, j => {
    if weights[j] == 0.0 { 0.0 } else { (weights[j] * deviations[j]).abs() }
  }))

  total = math.sum(sizes)
  sizes.map(size => size / total)
}

// Scales a vector so that its largest entry has size 1. If some overflowed, only those are left.
pub fn direction(vector: [F64]) -> List<F64> {
  largest = vector.map(entry => entry.abs()).max() else panic("a table has a column")
  vector.map(entry => if entry.abs() == largest { entry.sign() } else { entry / largest })
}
