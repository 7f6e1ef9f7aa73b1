// Takes the rounding out of balances, which are columns that are worked out to be 0, such as
// `total - (goods + shipping)`. Nothing in such a column says that 7e-15 is small, so its values
// are set beside the others in their rows.
import ./matrix { Matrix }
import ./rounding { precision }

// Rounding is always under this, so a cent or a yes counts beside values of any size.
const least_real = 0.001

// A value that's under this share of another is too small to be its last bit.
const least_share = 1e-18

// In this column, a value whose size is under the limit counts as 0.
pub data Balance { column: Int, limit: F64 }

// A table whose `values` have 0 for the rounding in its balances. A core is fitted to one of these.
pub data ClearedTable { values: Matrix, balances: List<Balance> }

pub fn cleared(take table: Matrix) -> ClearedTable {
  claim result.values.row_count == (old table).row_count
  claim result.values.columns.size == (old table).columns.size

  // No cent and no yes is ever lost.
  claim every column, values in (old table).columns {
    every row, value in values {
      identical(result.values.columns[column][row], value)
        or (value.abs() < 0.001 and result.values.columns[column][row] == 0.0)
    }
  }

  balances = among(table)
  for balance in balances { table.clear_under(balance.column, balance.limit) }
  ClearedTable { values: table, balances }
}

// Clears a row that had no part in setting the limits, so its own values can raise them.
pub fn clear_row(edit row: [F64], balances: [Balance]) {
  for balance in balances {
    value = row[balance.column]
    if value.abs() < max(balance.limit, limit_for(value, row)) { row[balance.column] = 0.0 }
  }
}

// Returns the columns in which most values are 0, or look like what a subtraction leaves.
fn among(table: Matrix) -> List<Balance> {
  claim every each in result {
    0 <= each.column < table.columns.size and each.limit <= 0.001
  }

  var found = List<Balance>()
  for column, values in table.columns {
    if 2 * values.count(is_leftover) <= values.size { continue }
    var limit = 0.0
    for row, value in values {
      if 0.0 < value.abs() < least_real { limit = max(limit, limit_for(value, table.row(row))) }
    }

    found.push(Balance { column, limit })
  }

  found
}

// When two numbers nearly cancel, only their last few bits are left.
fn is_leftover(value: F64) -> Bool {
  value.abs() < least_real and (value.bits() & 0xffff_ffff) == 0
}

// If a value is the size of the last digits of another in its row, this returns how large that
// one's rounding may be. Otherwise it's 0.
fn limit_for(value: F64, row: [F64]) -> F64 {
  claim result <= 0.001

  var limit = 0.0
  for other in row {
    most = min(precision * other.abs(), least_real)
    if least_share * other.abs() <= value.abs() < most { limit = max(limit, most) }
  }

  limit
}
