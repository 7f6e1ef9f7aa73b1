const far = F64.infinity()

test "the cutoff is the greatest distance that there's no room for" {
  distances = [2.0, 0.0, 5.0, 3.0, 3.0]
  expect List.filled_by(6, count => cutoff(distances, count)) == [5.0, 3.0, 3.0, 2.0, 0.0, 0.0]
  expect cutoff(distances, Int.max_value()) == 0.0
}

test "infinite distances use up the count, and are never the cutoff" {
  distances = [far, 1.0, far, 2.0]
  expect List.filled_by(5, count => cutoff(distances, count)) == [2.0, 2.0, 2.0, 1.0, 0.0]
  expect cutoff([far, 0.0], 0) == 0.0
}

test "distances that differ in their last bit don't tie" {
  expect cutoff([0.1 + 0.2, 0.3], 1) == 0.3
}

const levels = [0.0, 5e-324, 0.3, 0.1 + 0.2, 1.0, 7.0, F64.max_value(), far]

test "a count's cutoff matches trying each distance in turn" (picks: List<u8>, drawn: u16) {
  distances = picks.map(pick => levels[pick % 8])
  tried = levels.filter(level => level == 0.0 or (level.is_finite() and distances.has(level)))
  count = Int(drawn) % (distances.size + 2)
  least = tried.filter(limit => distances.count(each => each > limit) <= count).min()
  expect some(cutoff(distances, count)) == (least else tried.max())
}
