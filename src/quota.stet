// Turns a count of rows to flag into a distance.
import sorted

// Returns the least distance, from 0 up, that no more than `count` of the distances pass. If the
// infinite ones outnumber the count, it's the greatest finite one.
pub fn cutoff(distances: [F64], count: Int) -> F64 {
  require count >= 0

  claim is_least_cutoff(result, distances, count)

  allowed = max(count, distances.count(distance => distance == F64.infinity()))
  var ranked = distances.filter(distance => distance > 0.0)
  if ranked.size <= allowed { return 0.0 }
  sorted.select_nth(edit ranked, allowed, (a, b) => a > b)
  limit = ranked[allowed]

  // The library doesn't claim what it selects, so the proof rests on this check.
  if not (distances.count(each => each > limit)
      <= allowed
      < distances.count(each => each >= limit)) {
    panic("the selection finds the distance of that rank")
  }

  prove every lower: F64 {
    if lower < limit { passing(distances, lower) > allowed }
  } by {
    lower_passes_ties(distances, lower, limit)
  }

  limit
}

// Whether `limit` is finite and leaves no more rows than there's room for, and no lower one does.
pub spec fn is_least_cutoff(limit: F64, distances: [F64], count: Int) -> Bool {
  0.0 <= limit < F64.infinity()
    and has_room(passing(distances, limit), distances, count)
    and every lower: F64 {
      if 0.0 <= lower < limit { not has_room(passing(distances, lower), distances, count) }
    }
}

// There's room for the count, and always for the rows that are infinitely far.
pub spec fn has_room(flagged: Int, distances: [F64], count: Int) -> Bool {
  flagged <= count or flagged <= distances.count(distance => distance == F64.infinity())
}

spec fn passing(distances: [F64], limit: F64) -> Int { distances.count(each => each > limit) }

proof fn lower_passes_ties(distances: [F64], lower: F64, limit: F64) {
  claim if lower < limit {
    passing(distances, lower) >= distances.count(each => each >= limit)
  }
}

pub proof fn larger_count_lowers_cutoff(
  distances: [F64],
  count: Int,
  limit: F64,
  larger: Int,
  larger_limit: F64,
) {
  require count <= larger
  require is_least_cutoff(limit, distances, count), is_least_cutoff(larger_limit, distances, larger)

  claim larger_limit <= limit
}
