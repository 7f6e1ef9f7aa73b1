// Summaries of one column that a minority of wild values can't move far.
import sorted

// A score is capped here, where a row is plainly wild, so that sums of squares stay finite. Scores
// only choose the starts, and no reported distance comes from them.
const max_score = 1e50

pub fn median(take values: List<F64>) -> F64 {
  require values.size > 0

  middle = values.size / 2
  sorted.select_nth(edit values, middle, (a, b) => a < b)
  lower = values[..values.size - middle].max() else panic("the lower half has a value")
  lower / 2.0 + values[middle] / 2.0
}

// Returns how far each value is from the median, in median absolute deviations.
pub fn scores(values: [F64]) -> List<F64> {
  center = median(values)
  deviations = values.map(value => value / 2.0 - center / 2.0)  // Halves can't overflow.
  scale = typical_size(deviations) else return deviations
  deviations.map(deviation => (deviation / scale).clamp(-max_score, max_score))
}

// Returns the median size of the values. If most are 0, it's the least size of the others, which is
// the one that's least likely to be wild. If all are 0, it's none.
pub fn typical_size(values: [F64]) -> F64? {
  size = median(values.map(value => value.abs()))
  if size > 0.0 {
    size
  } else {
    values.map(value => value.abs()).filter(each => each > 0.0).min()
  }
}

// Returns each value's rank, less the mean rank. Equal values share the mean of their ranks.
pub fn centered_ranks(values: [F64]) -> List<F64> {
  var order = List.filled_by(values.size, at => (values[at], Int(at)))
  sorted.sort_unstable(edit order, (a, b) => a.0 < b.0)
  var ranks = List.filled(values.size, 0.0), below = 0
  for tied in order.chunks_by(entry => entry.0) {
    above = values.size - below - tied.size
    for (_, at) in tied { ranks[at] = F64(below - above) / 2.0 }
    below += tied.size
  }

  ranks
}
