// Rows, columns and planes are known by their numbers, which count from 0.

pub fn numbers_below(count: Size) -> List<Int> { List.filled_by(count, number => Int(number)) }
