// Turns a count of rows to flag into a distance.
import sorted

// Returns the least distance, from 0 up, that no more than `count` of the distances pass. If the
// infinite ones outnumber the count, it's the greatest finite one.
pub fn cutoff(distances: [F64], count: Int) -> F64 {
  require count >= 0

  room = max(count - distances.count(distance => distance == F64.infinity()), 0)
  var ranked = distances.filter(distance => 0.0 < distance < F64.infinity())
  if ranked.size <= room { return 0.0 }
  sorted.select_nth(edit ranked, room, (a, b) => a > b)
  ranked[room]
}
