// One cache line of counters, as four rows of sixteen bytes. A path owns one counter in each row,
// so its four counters are always different ones.
//
// A counter is a whole byte because the processor can then compare and store it alone, in one lane
// of a vector.

pub const row_count = 4
pub const column_count = 16

// A counter stops here.
pub const max_count: u8 = 255

pub type Row = Int where 0 <= it < row_count
pub type Column = Int where 0 <= it < column_count

// The column of a path's counter in each row, as four bits for each, starting from the low end.
pub data Columns { bits: u16 }

pub inline fn Columns.in_row(self, row: Row) -> Column { Int((@bits >> (4 * row)) & 15) }

// The rows follow each other in one array, so that two of them can be loaded as one vector.
pub data Block { counters: [u8; row_count * column_count] }

pub fn Block.new() -> Block { Block { counters: [0; row_count * column_count] } }

pub fn Block.counter(self, row: Row, column: Column) -> edit u8 {
  @counters[row * column_count + column]
}

// Returns the lowest of a path's counters.
pub inline fn Block.lowest(self, columns: Columns) -> u8 {
  claim every row in 0..row_count { result <= @counter(row, columns.in_row(row)) }
  claim any row in 0..row_count { result == @counter(row, columns.in_row(row)) }

  min(
    min(@counter(0, columns.in_row(0)), @counter(1, columns.in_row(1))),
    min(@counter(2, columns.in_row(2)), @counter(3, columns.in_row(3))),
  )
}

// Two rows side by side, as one vector.
type RowPair = [u8; 32]

// For a byte of `Columns`, a vector in which every lane has the column for its row. Loading one is
// quicker than making it.
const column_lanes: [RowPair; 256] = make_column_lanes()

fn make_column_lanes() -> [RowPair; 256] {
  var lanes = [[u8(0); 32]; 256]
  for byte in 0..256 {
    for k in 0..32 {
      lanes[byte][k] = u8(if k < 16 { byte % 16 } else { byte / 16 })
    }
  }

  lanes
}

// Adds one to the lowest of a path's counters, or to each that ties for lowest, and returns the new
// lowest.
//
// Each loop is a few vector instructions, and there's no branch. Few instructions wait for the
// block to come from memory, so the processor can get on with the next calls meanwhile. This isn't
// a `simd fn`, which would cost a call. The compiler builds the caller for AVX2 instead.
pub inline fn Block.raise(edit self, columns: Columns) -> u8 {
  spec lowest = (old self).lowest(columns)

  tested claim result == min(lowest + 1, 255) and result == @lowest(columns)
  tested claim every row in 0..row_count {
    every column in 0..column_count {
      before = (old self).counter(row, column)
      is_raised = column == columns.in_row(row) and before == lowest and before < 255
      @counter(row, column) == if is_raised { before + 1 } else { before }
    }
  }

  var top = [u8(0); 32], bottom = [u8(0); 32]
  for k in 0..32 { top[k] = @counters[k] }
  for k in 0..32 { bottom[k] = @counters[32 + k] }

  var top_columns = [u8(0); 32], bottom_columns = [u8(0); 32]
  for k in 0..32 { top_columns[k] = column_lanes[columns.bits & 255][k] }
  for k in 0..32 { bottom_columns[k] = column_lanes[columns.bits >> 8][k] }

  // The left lanes get the lower of the path's counters in rows 0 and 2, and the right lanes that
  // of rows 1 and 3. The compiler needs the masks to see that each lookup is a shuffle.
  var lower = [u8(0); 32], raised = [u8(0); 32]
  for k in 0..32 {
    lower[k] =
      min(top[(k & 16) + Int(top_columns[k] & 15)], bottom[(k & 16) + Int(bottom_columns[k] & 15)])
  }

  // Every lane gets the new lowest.
  for k in 0..32 {
    raised[k] = min(min(lower[k], lower[k ^ 16]), max_count - 1) + 1
  }

  for k in 0..32 {
    is_own = top_columns[k] == u8(k % 16)
    @counters[k] = max(top[k], if is_own { raised[k] } else { 0 })
  }

  for k in 0..32 {
    is_own = bottom_columns[k] == u8(k % 16)
    @counters[32 + k] = max(bottom[k], if is_own { raised[k] } else { 0 })
  }

  raised[0]
}

pub spec fn Block.is_half_of(self, before: Block) -> Bool {
  every at, counter in @counters { counter == before.counters[at] / 2 }
}

// Halves every counter, rounding down.
pub simd fn halve_all(edit blocks: [Block]) {
  tested claim every at, block in blocks { block.is_half_of(old blocks[at]) }

  for edit block in blocks {
    for edit counter in block.counters { counter >>= 1 }
  }
}
