// The rules for a count, each of which compares two calls.

part of outliers

pub proof fn count_is_its_distance(rows: [List<F64>], bad_share: F64, count: Int) {
  claim if find(rows, bad_share, :count(count)) returns report {
    identical(find(rows, bad_share, :distance(report.cutoff)), report)
  }
}

pub proof fn count_is_its_distance_with_gaps(rows: [List<F64?>], bad_share: F64, count: Int) {
  claim if find_with_gaps(rows, bad_share, :count(count)) returns report
      and find_with_gaps(rows, bad_share, :distance(report.cutoff)) returns by_distance {
    identical(report, by_distance)
  } by {
    values = values_of(rows, rows_where(rows, is_complete: true))
    report = find_with_gaps(rows, bad_share, :count(count))
    alone = find(values, bad_share, :count(count))

    // The rule holds for the complete rows, and the other rows take their cutoff.
    count_is_its_distance(values, bad_share, count)
    prove identical(alone, find(values, bad_share, :distance(report.cutoff)))
    refit_is_the_same(values, alone, count)
  }
}

proof fn refit_is_the_same(values: [List<F64>], alone: Report, count: Int) {
  claim if refit(values, alone, :count(count)) returns by_count
      and refit(values, alone, :distance(alone.cutoff)) returns by_distance {
    identical(by_count, by_distance)
  }
}

pub proof fn larger_count_unflags_none(rows: [List<F64>], bad_share: F64, count: Int, larger: Int) {
  require count <= larger

  claim if find(rows, bad_share, :count(count)) returns few
      and find(rows, bad_share, :count(larger)) returns many {
    many.flags_all_of(few)
  } by {
    (few, many) = (find(rows, bad_share, :count(count)), find(rows, bad_share, :count(larger)))
    prove identical(few.distances, many.distances)
    quota.larger_count_lowers_cutoff(few.distances, count, few.cutoff, larger, many.cutoff)
  }
}

pub proof fn larger_count_unflags_none_with_gaps(
  rows: [List<F64?>],
  bad_share: F64,
  count: Int,
  larger: Int,
) {
  require count <= larger

  claim if find_with_gaps(rows, bad_share, :count(count)) returns few
      and find_with_gaps(rows, bad_share, :count(larger)) returns many {
    many.flags_all_of(few)
  } by {
    values = values_of(rows, rows_where(rows, is_complete: true))
    few = find_with_gaps(rows, bad_share, :count(count))
    many = find_with_gaps(rows, bad_share, :count(larger))

    // The complete rows set the cutoff.
    larger_count_unflags_none(values, bad_share, count, larger)
    prove many.cutoff <= few.cutoff
    prove every row in 0..rows.size { identical(few.distances[row], many.distances[row]) }
  }
}

// Whether this has the other's core and distances and no higher a cutoff, and flags every row that
// it does.
spec fn Report.flags_all_of(self, other: Report) -> Bool {
  @core == other.core
    and identical(@distances, other.distances)
    and @cutoff <= other.cutoff
    and every each in other.outliers { @outliers.any(listed => listed.row == each.row) }
}
