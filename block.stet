// One cache line of counters, as four rows of sixteen bytes. A path owns one counter in each row,
// so its four counters are always different ones.
//
// A counter is a whole byte because the processor can then compare and store it alone, in one lane
// of a vector.

pub const row_count = 4
pub const column_count = 16

// A counter stops here.
pub const max_count: u8 = 255

pub type Row = Int where 0 <= it < row_count
pub type Column = Int where 0 <= it < column_count

// The column of a path's counter in each row, as four bits for each, starting from the low end.
pub data Columns { bits: u16 }

pub inline fn Columns.in_row(self, row: Row) -> Column {
  claim result == Int(@bits) / [1, 16, 256, 4096][row] % 16

  Int((@bits >> (4 * row)) & 15)
}

// The rows follow each other in one array, so that two of them can be loaded as one vector.
pub data Block { counters: [u8; row_count * column_count] }

pub fn Block.new() -> Block {
  claim result.counters.size == 64 and every counter in result.counters { counter == 0 }

  Block { counters: [0; row_count * column_count] }
}

pub fn Block.counter(self, row: Row, column: Column) -> edit u8 {
  @counters[row * column_count + column]
}

// Returns the lowest of a path's counters.
pub inline fn Block.lowest(self, columns: Columns) -> u8 {
  claim every row in 0..row_count { result <= @counter(row, columns.in_row(row)) }
  claim any row in 0..row_count { result == @counter(row, columns.in_row(row)) }

  min(
    min(@counter(0, columns.in_row(0)), @counter(1, columns.in_row(1))),
    min(@counter(2, columns.in_row(2)), @counter(3, columns.in_row(3))),
  )
}

// A vector holds a pair of rows side by side: rows 0 and 1, or rows 2 and 3.
type Lanes = [u8; 32]
type Pair = Int where 0 <= it < 2

const column_lanes: [Lanes; 256] = make_column_lanes()

fn make_column_lanes() -> [Lanes; 256] {
  var lanes = [[u8(0); 32]; 256]
  for byte in 0..256 {
    for k in 0..32 {
      lanes[byte][k] = u8(if k < 16 { byte % 16 } else { byte / 16 })
    }
  }

  lanes
}

// Turns a byte of `Columns` into a vector in which each lane has the column for its row. Loading
// that from a table is quicker than making it.
inline fn lanes_of(byte: u8) -> Lanes {
  claim every k in 0..32 {
    result[k] == if k < 16 { byte % 16 } else { byte / 16 }
  }

  var lanes = [u8(0); 32]
  for k in 0..32 { lanes[k] = column_lanes[byte][k] }
  lanes
}

// Adds one to the lowest of a path's counters, or to each that ties for lowest, and returns the new
// lowest.
//
// Don't make this or `raise_by` `inline` to save the call. It would then only have vectors if its
// caller did, and be 30 times slower in a `--min` build or on a processor without AVX2.
pub simd fn Block.raise(edit self, columns: Columns) -> u8 {
  claim @is_raised_from(old self, columns, 1) and result == @lowest(columns)

  @raise_lanes(columns, 1)
}

// Does the work of `amount` calls of `raise` at once. The two are kept apart because an amount that
// isn't a constant takes 8 more instructions.
pub simd fn Block.raise_by(edit self, columns: Columns, amount: u8) -> u8 {
  claim @is_raised_from(old self, columns, amount) and result == @lowest(columns)

  @raise_lanes(columns, amount)
}

// A path's lowest counter has risen by `amount`, and its others have been brought up to that.
pub spec fn Block.is_raised_from(self, before: Block, columns: Columns, amount: u8) -> Bool {
  lowest = min(before.lowest(columns) + amount, 255)
  @lowest(columns) == lowest and every row in 0..row_count {
    every column in 0..column_count {
      earlier = before.counter(row, column)
      is_own = column == columns.in_row(row)
      @counter(row, column) == if is_own { max(earlier, lowest) } else { earlier }
    }
  }
}

// Each loop is a few vector instructions, and there's no branch. Few instructions wait for the
// block to come from memory, so the processor can get on with the next calls meanwhile.
inline fn Block.raise_lanes(edit self, columns: Columns, amount: u8) -> u8 {
  spec lowest = (old self).lowest(columns)

  claim @is_raised_from(old self, columns, amount) and result == @lowest(columns)

  top_columns = lanes_of(u8.wrap(columns.bits))
  bottom_columns = lanes_of(u8(columns.bits >> 8))
  prove every k in 0..32 { top_columns[k] == columns.in_row(k / 16) }
  prove every k in 0..32 { bottom_columns[k] == columns.in_row(2 + k / 16) }

  top = @pick(0, top_columns)
  bottom = @pick(1, bottom_columns)

  // Every lane gets the new lowest, from the left lanes' two counters and the right lanes' two.
  var lower = [u8(0); 32], raised = [u8(0); 32]
  for k in 0..32 { lower[k] = min(top[k], bottom[k]) }
  for k in 0..32 {
    raised[k] = min(min(lower[k], lower[k ^ 16]), max_count - amount) + amount
  }

  prove every k in 0..32 { raised[k] == min(lowest + amount, 255) }

  @lift(0, top_columns, raised)
  @lift(1, bottom_columns, raised)
  raised[0]
}

// Returns, in each lane, the counter in that lane's row and in the column that `columns` gives it.
inline fn Block.pick(self, pair: Pair, columns: Lanes) -> Lanes {
  claim every k in 0..32 { result[k] == @counter(2 * pair + k / 16, columns[k] % 16) }

  var rows = [u8(0); 32], picked = [u8(0); 32]
  for k in 0..32 { rows[k] = @counters[32 * pair + k] }

  // The compiler needs both masks to see that this is a shuffle.
  for k in 0..32 { picked[k] = rows[(k & 16) + Int(columns[k] & 15)] }
  picked
}

// Brings each counter up to `least`, if it's in the column that `columns` gives its lane.
inline fn Block.lift(edit self, pair: Pair, columns: Lanes, least: Lanes) {
  claim every at, before in old @counters {
    is_chosen = at / 32 == pair and columns[at % 32] == at % 16
    @counters[at] == if is_chosen { max(before, least[at % 32]) } else { before }
  }

  for k in 0..32 {
    edit counter = @counters[32 * pair + k]
    counter = max(counter, if columns[k] == u8(k % 16) { least[k] } else { 0 })
  }
}

pub spec fn Block.is_half_of(self, before: Block) -> Bool {
  every at, counter in @counters { counter == before.counters[at] / 2 }
}

// Halves every counter, rounding down.
pub simd fn halve_all(edit blocks: [Block]) {
  claim every at, block in blocks { block.is_half_of(old blocks[at]) }

  for edit block in blocks {
    for edit counter in block.counters { counter >>= 1 }
  }
}
