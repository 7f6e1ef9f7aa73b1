fn written(coefficients: [F64], constant: F64) -> Text {
  Plane { column: 2, coefficients, constant, tolerance: 0.0 }.equation(["x", "y", "z"])
}

test written {
  [-1.0, -2.0, 1.0], -5.0      => "z = x + 2 * y - 5"
  [1.0, 0.25, 1.0], 0.0        => "z = -x - 0.25 * y"
  [0.0, -2.0 / 3.0, 1.0], 32.0 => "z = 0.6666666666666666 * y + 32"
  [0.0, 0.0, 1.0], -7.5        => "z = -7.5"
  [0.0, 0.0, 1.0], 0.0         => "z = 0"
}
