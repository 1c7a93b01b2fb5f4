// What a run of a tile's batches adds to the lattice. Neighboring pixels share most of their
// corners, so their shares are first added up in a small cache, and each corner then costs the
// lattice one lookup. The patch remembers each pixel's corners, so slicing needs no lookups at all.
import masks
import cpu/simd
import cpu/simd512
import ./grid { Cells, Key, Lanes, batch, corner_count, find_cells, level_of }
import ./tags { Tag, Tagger }
import ./tile { Tile }

// The weighted sums of red, green and blue at a point, and then the sum of the weights. Splatting
// only adds whole numbers that an F64 holds exactly, so the order that it adds them in can't
// matter.
pub type Sums = [F64; 4]

pub const no_sums: Sums = [0.0; 4]

// A patch ends before it would have more points than this.
pub const max_points = 4096

// Four times a point's number in its patch, which is where its sums begin in a flat list. That
// saves the innermost loops a shift for each corner.
pub type Spot = u16 where it <= 4 * (max_points - 1)

// The corners of a batch, by corner and then by pixel.
pub type Spots = [[Spot; batch]; corner_count]

// `corners` has an item for each batch from `first` on. `spots`, `keys` and `sums` have one for
// each point, sorted by level, and `starts` says where each of the tile's levels begins in them.
pub data Patch {
  first: Size,
  corners: List<Spots>,
  starts: List<Int>,
  spots: List<Spot>,
  keys: List<Key>,
  sums: List<Sums>,
}

pub fn splat(tile: Tile, tagger: Tagger) -> List<Patch> {
  var patches = List<Patch>(), first = 0
  while first < tile.batches.size {
    var cache = Cache {}
    corners = cache.splat(tile, tagger, first)
    patch = cache.patch(tile, tagger, first, corners)
    first += patch.corners.size
    patches.push(patch)
  }

  patches
}

// A tag's top bits choose its slot. The slot holds the tag's other bits, then `at_home`, and then
// the point's spot, so one gather finds and checks the corners of a whole batch. A point that had
// to take a later slot has `displaced` and its spot there, and an empty slot is 0.
const slot_bits = 15
const slot_count = 1 << slot_bits
const at_home: u32 = 4 * max_points
const displaced: u32 = 2 * at_home
const spot_mask: u32 = 4 * (max_points - 1)

type Cache {
  slots: [u32; slot_count] = [0; slot_count],
  tags: [Tag; max_points] = [0; max_points],
  sums: [F64; 4 * max_points] = [0.0; 4 * max_points],
  count: Size = 0,
}

inline fn home_slot(tag: Tag) -> Int { Int(tag >> (32 - slot_bits)) }

inline fn home_entry(tag: Tag) -> u32 { (tag <<% slot_bits) | at_home }

// Adds batches from `first` on, until the cache may be full or the tags' window ends.
simd fn Cache.splat(edit self, tile: Tile, tagger: Tagger, first: Size) -> List<Spots> {
  simd512.enable()
  simd.enable_gathers()
  (grid, strides) = (tagger.grid, tagger.strides)
  first_column = first / tile.height
  end_column = min(first_column + tagger.columns, tile.batches.size / tile.height)
  var corners = List<Spots>()
  corners.reserve(end_column * tile.height - first)
  for number in first_column..end_column {
    column = tile.column(grid, number)
    origin = tagger.origin(column)
    real_lanes = u32(min(tile.width - batch * number, batch))
    batches = tile.batches.chunk(number, tile.height)
    for row in max(first - number * tile.height, 0)..tile.height {
      if @count > max_points - corner_count * batch { return corners }
      colors = batches[row]
      cells = find_cells(grid.locate(column, row, colors), origin, strides)
      spots = @find_all(cells.corners)
      corners.push(spots)

      // A spare lane's value is all zeros, so it adds nothing.
      var values = [u8(0); 4 * batch]
      for i in 0..batch {
        value = u32(colors[0][i]) | u32(colors[1][i]) << 8 | u32(colors[2][i]) << 16 | 1 << 24
        values.store_le32(4 * i, if u32(i) < real_lanes { value } else { 0 })
      }

      @add_shares(spots, cells, values)
    }
  }

  corners
}

inline fn Cache.find_all(edit self, tags: [Lanes; corner_count]) -> Spots {
  var spots = [[Spot(0); batch]; corner_count], found = tags, worst = [u32(0); batch]
  for k in 0..corner_count {
    for i in 0..batch {
      found[k][i] = @slots[home_slot(tags[k][i])] ^ home_entry(tags[k][i])
      worst[i] |= found[k][i]
      spots[k][i] = u16(found[k][i] & spot_mask)
    }
  }

  if masks.bitmask_x16(i => worst[i] >= at_home) == 0 { return spots }

  for half in 0..2 {
    var missed: u64 = 0
    for k in 0..3 {
      missed |= u64(masks.bitmask_x16(i => found[3 * half + k][i] >= at_home)) << (batch * k)
    }

    while missed != 0 {
      bit = masks.first_set_bit(missed)
      missed = masks.clear_first_set_bit(missed)
      (k, i) = (3 * half + bit / batch, bit % batch)
      spots[k][i] = @find_or_add(tags[k][i])
    }
  }

  spots
}

inline fn Cache.find_or_add(edit self, tag: Tag) -> Spot {
  var slot = home_slot(tag), mark = home_entry(tag)
  loop {
    entry = @slots[slot]
    spot = if entry == 0 { u32(4 * @count) } else { entry & spot_mask }
    if (entry == 0) | (@tags[Int(spot / 4)] == tag) {
      // Whether the point is new is hard to predict, so both cases do the same work.
      @slots[slot] = mark | spot
      @tags[Int(spot / 4)] = tag
      @count += Int(entry == 0)
      return u16(spot)
    }

    (slot, mark) = ((slot + 1) % slot_count, displaced)
  }
}

inline fn Cache.add_shares(edit self, spots: Spots, cells: Cells, values: [u8; 4 * batch]) {
  var weights = [[0.0; batch]; corner_count]
  for k in 0..corner_count {
    for i in 0..batch { weights[k][i] = F64(cells.weights[k][i]) }
  }

  for i in 0..batch {
    var value = no_sums
    for c in 0..4 { value[c] = F64(i32(values[4 * i + c])) }
    for k in 0..corner_count {
      (spot, weight) = (Int(spots[k][i]), weights[k][i])
      var total = no_sums
      for c in 0..4 { total[c] = value[c].mul_add(weight, @sums[spot + c]) }
      for c in 0..4 { @sums[spot + c] = total[c] }
    }
  }
}

// Copies the points out, by a counting sort on their levels.
simd fn Cache.patch(
  self,
  tile: Tile,
  tagger: Tagger,
  first: Size,
  take corners: List<Spots>,
) -> Patch {
  unsorted = tagger.keys(tile.x + first / tile.height * batch, tile.y, @tags[..@count])
  first_level = tagger.grid.first_level(tile.y)
  level_count = tagger.grid.last_level(tile.y + tile.height - 1) + 1 - first_level
  var starts = List.filled(level_count + 1, 0)
  for key in unsorted { starts[level_of(key) - first_level] += 1 }
  for level in 0..level_count { starts[level + 1] += starts[level] }

  var spots = List.filled(@count, Spot(0))
  for point, key in reverse unsorted {
    edit start = starts[level_of(key) - first_level]
    start -= 1
    spots[start] = u16(4 * point)
  }

  keys = spots.map(spot => unsorted[Int(spot / 4)])
  sums = spots.map(spot => {
    var total = no_sums
    for c in 0..4 { total[c] = @sums[Int(spot) + c] }
    total
  })

  Patch { first, corners, starts, spots, keys, sums }
}
