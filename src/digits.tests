expect shortest(1.9999999999999998, 1e-15) == 2.0
expect shortest(-31.9996, 1e-3) == -32.0
expect shortest(-31.9996, 1e-4) == -31.9996
expect shortest(2.0 / 3.0, 1e-12) == 0.666666666667
expect shortest(3e-13, 1e-12) == 0.0
expect shortest(0.1 + 0.2, 0.0) == 0.1 + 0.2
expect shortest(F64.infinity(), 1.0) == F64.infinity()

expect snapped(-1.9999999999998, 1e-12) == -2.0
expect snapped(-1.9999999999998, 1e-13) == -1.9999999999998
expect snapped(2.0 / 3.0, 1e-12) == 2.0 / 3.0
