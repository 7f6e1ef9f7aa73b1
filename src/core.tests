test size {
  100, 0.0    => 100
  100, 0.25   => 75
  10, 0.25    => 8
  3, 0.4999   => 2
  100, 0.4999 => 51
}

test "a share in whole percents sets aside what it would on paper" {
  for row_count in 1..=200 {
    for percent in 0..50 {
      expect size(row_count, F64(percent) / 100.0) == row_count - row_count * percent / 100
    }
  }
}

test "ties go to the earlier rows, even at an infinite distance" {
  far = F64.infinity()
  expect nearest([2.0, 1.0, 2.0, 2.0, 0.0], 3) == [0, 1, 4]
  expect nearest([far, far, 1.0, far], 2) == [0, 2]
}

test "no row that's left out is nearer than one that's kept" (steps: List<u8>, pick: u8) {
  if steps.is_empty() { return }
  kept = nearest(steps.map(step => F64(step)), Int(pick) % steps.size + 1)
  for row, step in steps {
    expect kept.has(row) or kept.all(other => steps[other] <= step)
  }
}
