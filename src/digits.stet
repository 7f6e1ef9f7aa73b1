// Takes the rounding out of numbers that people will read.

// Returns the number with the fewest digits that's within `allowance` of a value.
pub fn shortest(value: F64, allowance: F64) -> F64 {
  if value.abs() <= allowance { return 0.0 }
  (digits, exponent) = value.abs().decimal_digits() else return value
  for dropped in reverse 1.."{digits}".size {
    step = Int(10).pow(dropped)
    rounded = F64.from_decimal((digits + step / 2) / step, exponent + dropped).copysign(value)
    if rounded.is_near(value, allowance) { return rounded }
  }

  value
}

// Returns a round number that's too near the value to be so by chance, as 2 is to 1.9999999999998.
// A value with no such neighbor within `allowance`, such as 2 / 3, keeps all of its digits.
pub fn snapped(value: F64, allowance: F64) -> F64 {
  rounded = shortest(value, 1000.0 * allowance)
  if rounded.is_near(value, allowance) { rounded } else { value }
}
