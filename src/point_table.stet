// A flat hash table of lattice points, with open addressing. It numbers the points in the order
// they arrive, so that whatever is kept about them can go in plain lists with no gaps.
import ./grid { Key }

const empty = u32.max_value()
const initial_slots = 16

// A slot is small, so most of them can be left empty. Then a search nearly always ends at its first
// slot, and the processor can predict that it will.
const min_slots_per_point = 4

// Each slot is empty or holds a point's number, which is its index in `keys`.
pub type PointTable { slots: List<u32>, pub readonly keys: List<Key> } where slots.size > 0

pub fn PointTable.new() -> PointTable {
  PointTable { slots: List.filled(initial_slots, empty), keys: [] }
}

// Returns the point's number, if it's stored.
pub inline fn PointTable.find(self, key: Key) -> Int? {
  number = @slots[slot_for(@slots, @keys, key)]
  if number == empty { none } else { Int(number) }
}

// Returns the point's number, after storing it if it's new.
pub inline fn PointTable.add(edit self, key: Key) -> Int { @find(key) else @add_new(key) }

fn PointTable.add_new(edit self, key: Key) -> Int {
  number = @keys.size
  if number >= empty { panic("a table has room for 2^32 - 1 points") }
  @slots[slot_for(@slots, @keys, key)] = u32(number)
  @keys.push(key)
  if @keys.size * min_slots_per_point > @slots.size { @grow() }
  number
}

fn PointTable.grow(edit self) {
  var larger = List.filled(2 * @slots.size, empty)
  for number, key in @keys { larger[slot_for(larger, @keys, key)] = u32(number) }
  @slots = larger
}

// Returns the slot that has the key's number, or else the empty one where that belongs.
inline fn slot_for(slots: [u32], keys: [Key], key: Key) -> Int {
  require slots.size > 0

  var slot = home_slot(key, slots.size)
  while slots[slot] != empty and keys[slots[slot]] != key { slot = (slot + 1) & (slots.size - 1) }
  slot
}

// Fibonacci hashing: the factor is 2^64 over the golden ratio, and the product's top bits count.
inline fn home_slot(key: Key, slot_count: Size) -> Int {
  Int((u64.wrap(key) *% 0x9e37_79b9_7f4a_7c15).mul_high(u64(slot_count)))
}
