// A small cache of keys whose estimates are at the maximum. Such a path's calls change no counter
// until the next halving, so they can be answered without a look at its block.
//
// The busiest paths make up much of a machine's calls. A hit saves their hashing, and it also tells
// the processor early which way the caller's test for hot will go.

pub type SlotCount = Size where it >= 1

// A key has one slot, and replaces whichever key was there.
pub type Saturated {
  slots: List<u64>,

  // While this is true the slots are stale. A load that has no favourites never reads them.
  is_empty: Bool,
} where slots.size >= 1

// The memory that the slots take.
pub spec fn Saturated.byte_size(self) -> Int { 8 * @slots.size }

pub fn Saturated.new(slot_count: SlotCount) -> Saturated {
  claim result.byte_size() == 8 * slot_count
  claim every key: u64 { not result.has(key) }

  Saturated { slots: List.filled(slot_count, u64(0)), is_empty: true }
}

pub inline fn Saturated.has(self, key: u64) -> Bool {
  not @is_empty and @slots[slot_of(key, @slots.size)] == key
}

pub inline fn Saturated.add(edit self, key: u64) {
  // It may forget a key, but it never makes one up.
  claim @has(key)
  claim every other: u64 {
    if @has(other) { other == key or (old self).has(other) }
  }

  // Any number can be a key, so none is left to mark an empty slot. The first key fills them all.
  if @is_empty {
    @slots.fill(key)
    @is_empty = false
  }

  @slots[slot_of(key, @slots.size)] = key
}

pub inline fn Saturated.clear(edit self) {
  claim every key: u64 { not @has(key) }

  @is_empty = true
}

// One multiplication, by 2^64 over the golden ratio, spreads addresses and ids well enough here.
inline fn slot_of(key: u64, slot_count: SlotCount) -> Size {
  claim result < slot_count

  Int((key *% 0x9e37_79b9_7f4a_7c15).mul_high(u64(slot_count)))
}
