// A small hash table that numbers the tags of one patch, and is searched sixteen tags at a time. It
// has a fixed size, and is only a cache: the lattice's own tables keep the points.
import masks
import ./grid { Lanes, batch, corner_count }
import ./tags { Tag }

pub const capacity = 4096

// Four times a tag's number, which is where a point's sums begin in a flat list. That saves the
// innermost loops a shift for each corner.
pub type Spot = u16 where it <= 4 * (capacity - 1), it % 4 == 0

// The first corner of each cell in a batch, then the second of each, and so on.
pub type Spots = [Spot; touches]

pub const touches = corner_count * batch

// A tag's top bits choose its slot. The slot holds the tag's other bits, then `at_home`, and then
// its spot, so one gather both finds and checks it. A tag that had to take a later slot has
// `displaced` and its spot there, and an empty slot is 0.
const slot_bits = 15
const slot_count = 1 << slot_bits
const at_home: u32 = 4 * capacity
const displaced: u32 = 2 * at_home
const spot_mask: u32 = 4 * (capacity - 1)

pub type TagTable {
  slots: [u32; slot_count] = [0; slot_count],
  stored: [Tag; capacity] = [0; capacity],
  wanted: [Tag; touches] = [0; touches],
  pub readonly count: Size = 0,
}

pub fn TagTable.new() -> TagTable { TagTable {} }

// The tags in the order of their numbers.
pub fn TagTable.tags(self) -> [Tag] { @stored[..@count] }

pub fn TagTable.clear(edit self) {
  // It's quicker to wipe every slot than to pick out more than a few hundred.
  if @count > 700 {
    @slots.fill(0)
  } else {
    for number in 0..@count {
      var slot = home_slot(@stored[number])
      while @slots[slot] != 0 { (@slots[slot], slot) = (0, (slot + 1) % slot_count) }
    }
  }

  @count = 0
}

// Finds or adds sixteen tags.
pub inline fn TagTable.add_row(edit self, tags: Lanes) -> [Spot; batch] {
  var found = [u32(0); batch], spots = [Spot(0); batch]
  for i in 0..batch { found[i] = @probe(tags[i]) }
  for i in 0..batch { spots[i] = u16(found[i] & spot_mask) }

  missed = masks.bitmask_x16(i => found[i] >= at_home)
  if missed == 0 { return spots }

  for i in 0..batch { @wanted[i] = tags[i] }
  var mended = spots
  @add_missed(u64(missed), 0, edit mended)
  mended
}

// Finds or adds the corners of a batch, and pushes their spots.
pub inline fn TagTable.add_corners(edit self, tags: [Lanes; corner_count], edit all: List<Spots>) {
  var found = [u32(0); touches], worst = [u32(0); batch]
  for k in 0..corner_count {
    for i in 0..batch {
      found[batch * k + i] = @probe(tags[k][i])
      worst[i] |= found[batch * k + i]
    }
  }

  // This goes by whole vectors of spots, since a load that spans two recent stores is slow.
  var spots = [Spot(0); touches]
  for third in 0..3 {
    for i in 0..32 {
      spots[32 * third + i] = u16(found[32 * third + i] & spot_mask)
    }
  }

  all.prefetch(all.size + 16)
  all.push(spots)
  if masks.bitmask_x16(i => worst[i] >= at_home) == 0 { return }

  var missed = [u64(0); 2]
  for k in 0..corner_count {
    for i in 0..batch { @wanted[batch * k + i] = tags[k][i] }
    missed[k / 3] |= u64(masks.bitmask_x16(i => found[batch * k + i] >= at_home))
      << (batch * (k % 3))
  }

  edit pushed = all[all.size - 1]
  @add_missed(missed[0], 0, edit pushed)
  @add_missed(missed[1], 3 * batch, edit pushed)
}

// Returns the tag's spot if it's in its home slot, and otherwise `at_home` or more.
inline fn TagTable.probe(self, tag: Tag) -> u32 { @slots[home_slot(tag)] ^ home_entry(tag) }

// Finds or adds the wanted tags that have a bit in `missed`, counting from `first`.
inline fn TagTable.add_missed(edit self, missed: u64, first: Size, edit spots: [Spot]) {
  var count = @count, left = missed
  while left != 0 {
    index = first + masks.first_set_bit(left)
    left = masks.clear_first_set_bit(left)
    tag = @wanted[index]
    var slot = home_slot(tag), mark = home_entry(tag)

    // The tag is stored as if it were new, and an empty slot leads there. So a new tag takes the
    // same path as a known one, which saves a branch that would be hard to predict.
    @stored[count] = tag
    loop {
      entry = @slots[slot]
      spot = (if entry == 0 { u32(4 * count) } else { entry }) & spot_mask
      if @stored[Int(spot / 4)] == tag {
        @slots[slot] = mark | spot
        spots[index] = u16(spot)
        count += Int(entry == 0)
        break
      }

      (slot, mark) = ((slot + 1) % slot_count, displaced)
    }
  }

  @count = count
}

inline fn home_slot(tag: Tag) -> Int { Int(tag >> (32 - slot_bits)) }

inline fn home_entry(tag: Tag) -> u32 { (tag <<% slot_bits) | at_home }
