// A flat hash table of lattice points, with open addressing. It numbers the points in the order
// they arrive, so that whatever is kept about them can go in plain lists with no gaps.
import masks
import cpu/simd
import cpu/simd512
import ./grid { Key }

const empty = u32.max_value()
const initial_slots = 16

// A slot is small, so most of them can be left empty. Then most searches end at their first slot.
const min_slots_per_point = 3
const max_slots_per_point = 8

// Each slot is empty or holds a point's number, which is its index in `keys`.
pub type PointTable { slots: List<u32>, pub readonly keys: List<Key> }
  where slots.size.is_power_of_two()
  // No point is stored twice.
  claim every a in 0..@keys.size {
    every b in 0..a { @keys[a] != @keys[b] }
  }

  // The table is only as large as its points need: 16 slots at first, and then at most 8 for each.
  claim @slots.size <= max(16, 8 * @keys.size)

  claim @keys.size <= empty
  claim indexes(@slots, @keys, @keys.size)

pub fn PointTable.new() -> PointTable {
  claim result.keys.is_empty()

  PointTable { slots: List.filled(initial_slots, empty), keys: [] }
}

// Returns the point's number, if it's stored.
pub inline fn PointTable.find(self, key: Key) -> Int? {
  claim (result is none) == not @keys.has(key)
  claim if result is some(found) { 0 <= found < @keys.size and @keys[found] == key }

  number = @slots[slot_for(@slots, @keys, key)]
  if number == empty { none } else { Int(number) }
}

// For each key, finds the point that's `step` away from it. Gives one more than its number, or 0 if
// it isn't stored.
pub simd fn PointTable.find_all(self, keys: [Key], step: Key, edit found: [u32]) {
  require found.size == keys.size
  claim every i in 0..keys.size { is_entry(@keys, keys[i] + step, found[i]) }

  simd512.enable()
  simd.enable_gathers()
  groups = if @keys.is_empty() { 0 } else { keys.size / 64 }
  for group in 0..groups {
    @find_group(keys.chunk(group, 64), step, edit found.chunk(group, 64))
  }

  for at in 64 * groups..keys.size {
    invariant every i in 0..at { is_entry(@keys, keys[i] + step, found[i]) }

    found[at] = @entry(keys[at] + step)
  }
}

// Whether `entry` is one more than the key's index, or else is 0 and the key isn't there.
pub spec fn is_entry(keys: [Key], key: Int, entry: Int) -> Bool {
  if entry == 0 {
    every stored in keys { stored != key }
  } else {
    0 < entry <= keys.size and keys[entry - 1] == key
  }
}

inline fn PointTable.entry(self, key: Key) -> u32 {
  claim is_entry(@keys, key, result)

  u32((@find(key) else -1) + 1)
}

// Vectors try each key's home slot, and a search settles the few that that leaves unsure.
inline fn PointTable.find_group(self, keys: [Key], step: Key, edit found: [u32]) {
  require keys.size == 64, found.size == 64, @keys.size > 0
  claim every i in 0..64 { is_entry(@keys, keys[i] + step, found[i]) }

  var unsure: u64 = 0
  for part in 0..8 {
    invariant every i in 0..8 * part {
      has_bit(unsure, i) or is_entry(@keys, keys[i] + step, found[i])
    }

    unsure |= @try_home_slots(keys.chunk(part, 8), step, edit found.chunk(part, 8)) << (8 * part)
  }

  while unsure != 0 {
    invariant every i in 0..64 {
      has_bit(unsure, i) or is_entry(@keys, keys[i] + step, found[i])
    }

    lane = masks.first_set_bit(unsure)
    unsure = masks.clear_first_set_bit(unsure)
    found[lane] = @entry(keys[lane] + step)
  }
}

// Returns a bit for each key whose home slot has some other point.
inline fn PointTable.try_home_slots(self, keys: [Key], step: Key, edit found: [u32]) -> u64 {
  require keys.size == 8, found.size == 8, @keys.size > 0
  claim result < 256
  claim every i in 0..8 {
    has_bit(result, i) or is_entry(@keys, keys[i] + step, found[i])
  }

  (slots, stored) = (@slots[..], @keys[..])
  shift = 64 - slots.size.trailing_zeros()
  var wanted = [0; 8], numbers = [u32(0); 8], others = [0; 8]
  for i in 0..8 { wanted[i] = keys[i] + step }
  for i in 0..8 { numbers[i] = slots[Int(hash(wanted[i]) >> shift)] }
  for i in 0..8 { others[i] = stored[min(Int(numbers[i]), stored.size - 1)] }
  for i in 0..8 {
    found[i] = if others[i] == wanted[i] { numbers[i] +% 1 } else { 0 }
  }

  prove every i in 0..8 { numbers[i] == slots[home_slot(wanted[i], slots.size)] } by {
    top_bits_are_home(wanted[i], slots.size)
  }

  prove every i in 0..8 {
    if numbers[i] == empty { is_entry(@keys, wanted[i], 0) }
  } by {
    empty_home_means_missing(slots, stored, wanted[i])
  }

  var bits: u64 = 0
  for i in 0..8 {
    bits |= if (numbers[i] != empty) & (others[i] != wanted[i]) { u64(1) << i } else { 0 }
  }

  bits
}

// Returns each point's number, after storing those that are new.
pub fn PointTable.add_all(edit self, keys: [Key]) -> List<u32> {
  claim @keys.starts_with(old @keys)
  claim every key in @keys { (old @keys).has(key) or keys.has(key) }
  claim result.size == keys.size
  claim every i in 0..keys.size { result[i] < @keys.size and @keys[Int(result[i])] == keys[i] }

  most = @keys.size + keys.size
  if most >= empty { panic("a table has room for 2^32 - 1 points") }

  // Growing once is quicker than doubling again and again, even if it has to be undone.
  if @slots.size < min_slots_per_point * most { @slots = slots_of(@keys, slots_for(most)) }
  @keys.reserve_exact(keys.size)
  var numbers = List.filled(keys.size, u32(0))
  for i, key in keys {
    invariant @keys.size <= old @keys.size + i

    numbers[i] = add(edit @slots, edit @keys, key)
  }

  if @slots.size > max(initial_slots, max_slots_per_point * @keys.size) {
    @slots = slots_of(@keys, slots_for(@keys.size))
  }

  numbers
}

inline fn add(edit slots: [u32], edit keys: List<Key>, key: Key) -> u32 {
  proved require slots.size.is_power_of_two(), keys.size < empty
  proved require are_distinct(keys), indexes(slots, keys, keys.size)
  claim keys == if (old keys).has(key) { old keys } else { old keys + [key] }
  claim result < keys.size and keys[Int(result)] == key
  claim are_distinct(keys) and indexes(slots, keys, keys.size)

  slot = slot_for(slots, keys, key)
  if slots[slot] == empty {
    slots[slot] = u32(keys.size)
    keys.push(key)
  }

  slots[slot]
}

fn slots_for(count: Size) -> Size {
  claim result <= max(initial_slots, max_slots_per_point * count)

  var slot_count = initial_slots
  while slot_count < min_slots_per_point * count { slot_count *= 2 }

  slot_count
}

fn slots_of(keys: [Key], slot_count: Size) -> List<u32> {
  require slot_count.is_power_of_two(), keys.size <= empty
  proved require are_distinct(keys)
  claim result.size == slot_count and indexes(result, keys, keys.size)

  var slots = List.filled(slot_count, empty)
  for number in 0..keys.size { link(edit slots, keys, number) }

  slots
}

// Gives the next point a slot.
inline fn link(edit slots: [u32], keys: [Key], number: Int) {
  proved require slots.size.is_power_of_two(), 0 <= number < keys.size <= empty
  proved require indexes(slots, keys, number)
  proved require every earlier in 0..number { keys[earlier] != keys[number] }
  claim indexes(slots, keys, number + 1)

  slots[slot_for(slots, keys, keys[number])] = u32(number)
}

// Returns the slot that has the key's number, or else the empty one where that belongs.
inline fn slot_for(slots: [u32], keys: [Key], key: Key) -> Int {
  proved require slots.size.is_power_of_two()
  proved require every number in slots { number == empty or number < keys.size }
  claim 0 <= result < slots.size
  claim slots[result] == empty or keys[slots[result]] == key
  claim every passed in 0..slots.size {
    if is_between(home_slot(key, slots.size), passed, result) {
      slots[passed] != empty and keys[slots[passed]] != key
    }
  }

  var slot = home_slot(key, slots.size)
  while slots[slot] != empty and keys[slots[slot]] != key { slot = (slot + 1) & (slots.size - 1) }

  slot
}

// Fibonacci hashing: the factor is 2^64 over the golden ratio, and the product's top bits count.
inline fn home_slot(key: Key, slot_count: Size) -> Int {
  claim if slot_count > 0 { 0 <= result < slot_count }

  Int(hash(key).mul_high(u64(slot_count)))
}

inline fn hash(key: Key) -> u64 { u64.wrap(key) *% 0x9e37_79b9_7f4a_7c15 }

proof fn top_bits_are_home(key: Key, slot_count: Size) {
  require slot_count.is_power_of_two(), slot_count > 1
  claim Int(hash(key) >> (64 - slot_count.trailing_zeros())) == home_slot(key, slot_count)
}

proof fn empty_home_means_missing(slots: [u32], keys: [Key], key: Key) {
  require slots.size > 0, keys.size <= empty, indexes(slots, keys, keys.size)
  require slots[home_slot(key, slots.size)] == empty
  claim is_entry(keys, key, 0)
}

spec fn are_distinct(keys: [Key]) -> Bool {
  every a in 0..keys.size {
    every b in 0..a { keys[a] != keys[b] }
  }
}

// The slots hold the first `count` points and no others, and a search for one of those meets no
// empty slot on its way there.
spec fn indexes(slots: [u32], keys: [Key], count: Int) -> Bool {
  0 <= count <= keys.size
    and slots.size <= 1 << 48
    and every number in slots { number == empty or number < count }
    and every number in 0..count {
      any slot in 0..slots.size { slots[slot] == number }
    }
    and every slot in 0..slots.size {
      every passed in 0..slots.size {
        if slots[slot] != empty
            and is_between(home_slot(keys[slots[slot]], slots.size), passed, slot) {
          slots[passed] != empty
        }
      }
    }
}

// Whether a search from `start` passes `slot` before it gets to `end`. It may wrap around.
spec fn is_between(start: Int, slot: Int, end: Int) -> Bool {
  if start <= end { start <= slot < end } else { start <= slot or slot < end }
}
