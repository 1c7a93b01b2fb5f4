// A flat hash table of lattice points, with open addressing. It numbers the points in the order
// they arrive, so that whatever is kept about them can go in plain lists with no gaps.
import ./grid { Key }

const empty = u32.max_value()
const initial_slots = 16

// A slot is small, so most of them can be left empty. Then a search nearly always ends at its first
// slot, and the processor can predict that it will.
const min_slots_per_point = 4

// Each slot is empty or holds a point's number, which is its index in `keys`.
pub type PointTable { slots: List<u32>, pub readonly keys: List<Key> }
  where slots.size.is_power_of_two()
  // No point is stored twice.
  claim every a in 0..@keys.size {
    every b in 0..a { @keys[a] != @keys[b] }
  }

  // The table is only as large as its points need: 16 slots at first, and then at most 8 for each.
  claim @slots.size <= max(16, 8 * @keys.size)

  claim @keys.size <= empty
  claim indexes(@slots, @keys, @keys.size)

pub fn PointTable.new() -> PointTable {
  claim result.keys.is_empty()

  PointTable { slots: List.filled(initial_slots, empty), keys: [] }
}

// Returns the point's number, if it's stored.
pub inline fn PointTable.find(self, key: Key) -> Int? {
  claim (result is none) == not @keys.has(key)
  claim if result is some(found) { 0 <= found < @keys.size and @keys[found] == key }

  number = @slots[slot_for(@slots, @keys, key)]
  if number == empty { none } else { Int(number) }
}

// Returns the point's number, after storing it if it's new.
pub inline fn PointTable.add(edit self, key: Key) -> Int {
  claim @keys == if (old @keys).has(key) { old @keys } else { old @keys + [key] }
  claim 0 <= result < @keys.size and @keys[result] == key

  @find(key) else @add_new(key)
}

fn PointTable.add_new(edit self, key: Key) -> Int {
  proved require not @keys.has(key)
  claim @keys == old @keys + [key] and result == old @keys.size

  number = @keys.size
  if number >= empty { panic("a table has room for 2^32 - 1 points") }
  @keys.push(key)
  if @keys.size * min_slots_per_point > @slots.size {
    @slots = slots_of(@keys, 2 * @slots.size)
  } else {
    link(edit @slots, @keys, number)
  }

  number
}

fn slots_of(keys: [Key], slot_count: Size) -> List<u32> {
  require slot_count.is_power_of_two(), keys.size <= empty
  proved require every a in 0..keys.size {
    every b in 0..a { keys[a] != keys[b] }
  }

  claim result.size == slot_count and indexes(result, keys, keys.size)

  var slots = List.filled(slot_count, empty)
  for number in 0..keys.size { link(edit slots, keys, number) }

  slots
}

// Gives the next point a slot.
inline fn link(edit slots: [u32], keys: [Key], number: Int) {
  proved require slots.size.is_power_of_two(), 0 <= number < keys.size <= empty
  proved require indexes(slots, keys, number)
  proved require every earlier in 0..number { keys[earlier] != keys[number] }
  claim indexes(slots, keys, number + 1)

  slots[slot_for(slots, keys, keys[number])] = u32(number)
}

// Returns the slot that has the key's number, or else the empty one where that belongs.
inline fn slot_for(slots: [u32], keys: [Key], key: Key) -> Int {
  proved require slots.size.is_power_of_two()
  proved require every number in slots { number == empty or number < keys.size }
  claim 0 <= result < slots.size
  claim slots[result] == empty or keys[slots[result]] == key
  claim every passed in 0..slots.size {
    if is_between(home_slot(key, slots.size), passed, result) {
      slots[passed] != empty and keys[slots[passed]] != key
    }
  }

  var slot = home_slot(key, slots.size)
  while slots[slot] != empty and keys[slots[slot]] != key { slot = (slot + 1) & (slots.size - 1) }

  slot
}

// Fibonacci hashing: the factor is 2^64 over the golden ratio, and the product's top bits count.
inline fn home_slot(key: Key, slot_count: Size) -> Int {
  claim if slot_count > 0 { 0 <= result < slot_count }

  Int((u64.wrap(key) *% 0x9e37_79b9_7f4a_7c15).mul_high(u64(slot_count)))
}

// The slots hold the first `count` points and no others, and a search for one of those meets no
// empty slot on its way there.
spec fn indexes(slots: [u32], keys: [Key], count: Int) -> Bool {
  0 <= count <= keys.size
    and slots.size <= 1 << 48
    and every number in slots { number == empty or number < count }
    and every number in 0..count {
      any slot in 0..slots.size { slots[slot] == number }
    }
    and every slot in 0..slots.size {
      every passed in 0..slots.size {
        if slots[slot] != empty
            and is_between(home_slot(keys[slots[slot]], slots.size), passed, slot) {
          slots[passed] != empty
        }
      }
    }
}

// Whether a search from `start` passes `slot` before it gets to `end`. It may wrap around.
spec fn is_between(start: Int, slot: Int, end: Int) -> Bool {
  if start <= end { start <= slot < end } else { start <= slot or slot < end }
}
