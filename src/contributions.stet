// Says which columns make a row far from the core.
import math
import ./constraint { term }
import ./matrix { Matrix }
import ./moments { Moments }
import ./shape { Shape }

pub data Contribution { column: Int, share: F64 }

pub fn of(shape: Shape, table: Matrix, row: Int) -> List<Contribution> {
  deviations = shape.moments.deviations(table, [row]).flatten()
  normals = shape.broken_normals(deviations)
  if not normals.is_empty() { return of_planes(normals, deviations) }
  scaled = direction(deviations)
  of_distance(
    shape.moments,
    scaled,
    shape.cholesky.apply_inverse(scaled),
    shape.cholesky.inverse_variances,
  )
}

// A squared distance is a sum with a term for each column, which is that column's Shapley value
// (Mayrhofer and Filzmoser 2023). Shares go by the sizes of the terms, since a large negative one
// also marks a column of the relation that's broken. But two close columns have huge terms that
// cancel, so a term counts for no more than its column explains, alone or on top of the others.
//
// `weights` is the inverse covariance times the deviations, and `inverse_variances` is its
// diagonal.
pub fn of_distance(
  moments: Moments,
  deviations: [F64],
  weights: [F64],
  inverse_variances: [F64],
) -> List<Contribution> {
  listed(as_shares(List.filled_by(weights.size, j => {
    if weights[j] == 0.0 { return 0.0 }
    alone = (deviations[j] / moments.spread(j)).powi(2)
    lost_without = weights[j].powi(2) / inverse_variances[j]
    min((weights[j] * deviations[j]).abs(), max(alone, lost_without))
  })))
}

// A row that's off some planes is infinitely far because of those alone, so their equations' terms
// are used, with each plane counting equally.
pub fn of_planes(normals: [List<F64>], deviations: [F64]) -> List<Contribution> {
  var shares = List.filled(deviations.size, 0.0)
  for normal in normals {
    sizes = List.filled_by(normal.size, j => term(normal[j], deviations[j]).abs())
    matrix.add_scaled(edit shares, 1.0 / F64(normals.size), as_shares(sizes))
  }

  listed(shares)
}

fn listed(shares: [F64]) -> List<Contribution> {
  List
    .filled_by(shares.size, column => Contribution { column, share: shares[column] })
    .filter(each => each.share > 0.0)
    .sorted_by(each => -each.share)
}

fn as_shares(sizes: [F64]) -> List<F64> {
  scaled = direction(sizes)
  total = math.sum(scaled)
  scaled.map(size => size / total)
}

// Scales a vector so that its largest entry has size 1. If some overflowed, only those are left.
pub fn direction(vector: [F64]) -> List<F64> {
  largest = vector.map(entry => entry.abs()).max() else panic("a table has a column")
  vector.map(entry => if entry.abs() == largest { entry.sign() } else { entry / largest })
}
