// Says which columns' values could each, alone, be the mistake in a row.

// `distance` is the row's distance without this column.
pub data Suspect { column: Int, distance: F64 }

// Takes a row's distance without each column, and returns those within the cutoff, least first.
pub fn among(distances: [F64], cutoff: F64) -> List<Suspect> {
  claim are_named_exactly(result, distances, cutoff)

  List
    .filled_by(distances.size, column => Suspect { column, distance: distances[column] })
    .filter(each => each.distance <= cutoff)
    .sorted_by(each => each.distance)
}

// Whether the columns within the cutoff are each listed once, with their distances, and no others
// are. The least distance is first, and at a tie the earlier column.
pub spec fn are_named_exactly(named: [Suspect], distances: [F64], cutoff: F64) -> Bool {
  (every column, distance in distances {
    (distance <= cutoff) == named.any(each => each.column == column)
  })
    and (every each in named {
      0 <= each.column < distances.size and each.distance == distances[each.column]
    })
    and every i in 1..named.size {
      named[i - 1].distance < named[i].distance
        or (named[i - 1].distance == named[i].distance and named[i - 1].column < named[i].column)
    }
}
