// Says which columns' values could each, alone, be the mistake in a row.

// Distances that differ by no more than this share are the same, but for rounding.
const tie_share = 1e-13

pub data Suspect {
  column: Int,
  // The row's distance without this column.
  distance: F64,
  // The value here that would bring the row nearest to the center, and keep it on the planes.
  expected: F64,
}

// Takes a candidate for each of a row's columns, and returns those within the cutoff, least first.
pub fn among(candidates: [Suspect], cutoff: F64) -> List<Suspect> {
  proved require are_in_column_order(candidates)

  claim are_named_exactly(result, candidates, cutoff)

  candidates.filter(each => each.distance <= cutoff).sorted_by(each => each.distance)
}

// Each column's distance comes from different sums, so rounding would otherwise settle a tie.
pub fn with_exact_ties(take candidates: List<Suspect>) -> List<Suspect> {
  claim result.size == (old candidates).size
  claim every j, each in result { each.column == (old candidates)[j].column }

  for j in 0..candidates.size {
    distance = candidates[j].distance
    if candidates[..j].find_where(each => (each.distance / distance - 1.0).abs() <= tie_share)
        is some(earlier) {
      candidates[j].distance = candidates[earlier].distance
    }
  }

  candidates
}

pub spec fn are_in_column_order(candidates: [Suspect]) -> Bool {
  every j in 0..candidates.size {
    every i in 0..j { candidates[i].column < candidates[j].column }
  }
}

// Whether the candidates within the cutoff are each listed once, unchanged, and nothing else is.
// The least distance is first, and at a tie the earlier column.
pub spec fn are_named_exactly(named: [Suspect], candidates: [Suspect], cutoff: F64) -> Bool {
  (every candidate in candidates {
    (candidate.distance <= cutoff) == named.any(each => each.column == candidate.column)
  })
    and (every each in named { candidates.any(candidate => identical(each, candidate)) })
    and every i in 1..named.size {
      named[i - 1].distance < named[i].distance
        or (named[i - 1].distance == named[i].distance and named[i - 1].column < named[i].column)
    }
}
