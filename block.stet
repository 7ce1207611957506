// One cache line of counters, as four rows of sixteen bytes. A path owns one counter in each row,
// so its four counters are always different ones.
//
// A counter is a whole byte because the processor can then load and store it alone. Packing two to
// a byte made each call about twice as slow.

pub const row_count = 4
pub const column_count = 16

// A counter stops here.
pub const max_count: u8 = 255

pub type Row = Int where 0 <= it < row_count
pub type Column = Int where 0 <= it < column_count

// The column of a path's counter in each row.
pub type Columns = [Column; row_count]

pub data Block { rows: [[u8; column_count]; row_count] }

pub fn Block.new() -> Block { Block { rows: [[0; column_count]; row_count] } }

// Returns the lowest of a path's counters.
pub inline fn Block.lowest(self, columns: Columns) -> u8 {
  claim every row in 0..row_count { result <= @rows[row][columns[row]] }
  claim any row in 0..row_count { result == @rows[row][columns[row]] }

  min(
    min(@rows[0][columns[0]], @rows[1][columns[1]]),
    min(@rows[2][columns[2]], @rows[3][columns[3]]),
  )
}

// Adds one to the lowest of a path's counters, or to each that ties for lowest, and returns the new
// lowest.
pub inline fn Block.raise(edit self, columns: Columns) -> u8 {
  spec lowest = (old self).lowest(columns)

  claim result == min(lowest + 1, 255) and result == @lowest(columns)
  claim every row in 0..row_count {
    every column in 0..column_count {
      before = old @rows[row][column]
      is_raised = column == columns[row] and before == lowest and before < 255
      @rows[row][column] == if is_raised { before + 1 } else { before }
    }
  }

  // Storing all four avoids a branch that the processor couldn't predict.
  raised = @lowest(columns).saturating_add(1)
  for row in 0..row_count {
    edit counter = @rows[row][columns[row]]
    counter = max(counter, raised)
  }

  raised
}

// Halves every counter, rounding down.
pub inline fn Block.halve(edit self) {
  claim @is_half_of(old self)

  for row in 0..row_count {
    for column in 0..column_count { @rows[row][column] >>= 1 }
  }
}

pub spec fn Block.is_half_of(self, before: Block) -> Bool {
  every row in 0..row_count {
    every column in 0..column_count { @rows[row][column] == before.rows[row][column] / 2 }
  }
}

pub simd fn halve_all(edit blocks: [Block]) {
  claim every at, block in blocks { block.is_half_of(old blocks[at]) }

  for edit block in blocks { block.halve() }
}
