// What a run of a tile's batches adds to the lattice. Neighboring pixels share most of their
// corners, so their shares are first added up in a small cache, and each corner then costs the
// lattice one lookup. The patch remembers each pixel's corners, so slicing needs no lookups at all.
import masks
import cpu/simd
import cpu/simd512
import ./grid { Colors, Column, Key, Row, batch, corner_count, find_cells, level_of, max_rows }
import ./tags { Tag, Tagger }
import ./tile { Tile }

// The weighted sums of red, green and blue at a point, and then the sum of the weights. Splatting
// only adds whole numbers that an F64 holds exactly, so the order that it adds them in can't
// matter.
pub type Sums = [F64; 4]

pub const no_sums: Sums = [0.0; 4]

// A patch ends before it would have more points than this.
pub const max_points = 4096

// Four times a point's number in its patch, which is where its sums begin in a flat list. That
// saves the innermost loops a shift for each corner.
pub type Spot = u16 where it <= 4 * (max_points - 1)

// The first corner of each pixel in a batch, then the second of each, and so on.
pub type Spots = [Spot; touches]

const touches = corner_count * batch

// `corners` has an item for each batch from `first` on. `spots`, `keys` and `sums` have one for
// each point, sorted by level, and `starts` says where each of the tile's levels begins in them.
pub data Patch {
  first: Size,
  corners: List<Spots>,
  starts: List<Int>,
  spots: List<Spot>,
  keys: List<Key>,
  sums: List<Sums>,
}

pub fn splat(tile: Tile, tagger: Tagger) -> List<Patch> {
  var patches = List<Patch>(), first = 0
  while first < tile.batches.size {
    var cache = Cache {}
    corners = cache.splat(tile, tagger, first)
    patch = cache.patch(tile, tagger, first, corners)
    first += patch.corners.size
    patches.push(patch)
  }

  patches
}

// A tag's top bits choose its slot. The slot holds the tag's other bits, then `at_home`, and then
// the point's spot, so one gather finds and checks the corners of a whole batch. A point that had
// to take a later slot has `displaced` and its spot there, and an empty slot is 0.
const slot_bits = 15
const slot_count = 1 << slot_bits
const at_home: u32 = 4 * max_points
const displaced: u32 = 2 * at_home
const spot_mask: u32 = 4 * (max_points - 1)

// Corners are found for this many batches, and then their shares are added. Two short loops keep
// the processor busier than one long one.
const run = 8

type Cache {
  slots: [u32; slot_count] = [0; slot_count],
  tags: [Tag; max_points] = [0; max_points],
  sums: [F64; 4 * max_points] = [0.0; 4 * max_points],
  weights: [[[F64; batch]; corner_count]; run] = [[[0.0; batch]; corner_count]; run],
  wanted: [Tag; touches] = [0; touches],
  found: [u32; touches] = [0; touches],
  count: Size = 0,
}

inline fn home_slot(tag: Tag) -> Int { Int(tag >> (32 - slot_bits)) }

inline fn home_entry(tag: Tag) -> u32 { (tag <<% slot_bits) | at_home }

// Adds batches from `first` on, until the cache may be full or the tags' window ends.
fn Cache.splat(edit self, tile: Tile, tagger: Tagger, first: Size) -> List<Spots> {
  end = min((first / tile.height + tagger.columns) * tile.height, tile.batches.size)
  var corners = List<Spots>()
  corners.reserve(end - first)
  while first + corners.size < end and not @is_full() {
    (at, found) = (first + corners.size, corners.size)
    (number, row) = (at / tile.height, at % tile.height)
    batches = tile.batches[at..at + min(run, tile.height - row)]
    @find_run(batches, tagger, tile.column(tagger.grid, number), row, edit corners)
    @add_run(batches, corners[found..], min(tile.width - batch * number, batch))
  }

  corners
}

inline fn Cache.is_full(self) -> Bool { @count > max_points - touches }

// Finds the corners and the weights of some batches of a column, which begin at `top`.
simd fn Cache.find_run(
  edit self,
  batches: [Colors],
  tagger: Tagger,
  column: Column,
  top: Row,
  edit corners: List<Spots>,
) {
  require batches.size <= run, top + batches.size <= max_rows

  simd512.enable()
  simd.enable_gathers()
  (grid, origin, strides) = (tagger.grid, tagger.origin(column), tagger.strides)
  for n in 0..min(batches.size, run) {
    if @is_full() { return }
    cells = find_cells(grid.locate(column, top + n, batches[n]), origin, strides)
    var worst = [u32(0); batch]
    for k in 0..corner_count {
      for i in 0..batch { @weights[n][k][i] = F64(cells.weights[k][i]) }
      for i in 0..batch {
        tag = cells.corners[k][i]
        @wanted[batch * k + i] = tag
        @found[batch * k + i] = @slots[home_slot(tag)] ^ home_entry(tag)
        worst[i] |= @found[batch * k + i]
      }
    }

    var spots = [Spot(0); touches]
    for third in 0..3 {
      for i in 0..32 {
        spots[32 * third + i] = u16(@found[32 * third + i] & spot_mask)
      }
    }

    corners.prefetch(corners.size + 2 * run)
    corners.push(spots)
    if masks.bitmask_x16(i => worst[i] >= at_home) != 0 {
      @find_missed(edit corners[corners.size - 1])
    }
  }
}

// Finds or adds the corners of the latest batch that weren't in their home slots.
inline fn Cache.find_missed(edit self, edit spots: Spots) {
  var count = @count
  for half in 0..2 {
    var missed: u64 = 0
    for k in 0..3 {
      missed |= u64(masks.bitmask_x16(i => @found[batch * (3 * half + k) + i] >= at_home))
        << (batch * k)
    }

    while missed != 0 {
      touch = masks.first_set_bit(missed) + 3 * batch * half
      missed = masks.clear_first_set_bit(missed)
      tag = @wanted[touch]
      var slot = home_slot(tag), mark = home_entry(tag)

      // The tag is stored as if it were new, and an empty slot leads there. So a new point takes
      // the same path as a known one, which saves a branch that would be hard to predict.
      @tags[count] = tag
      loop {
        entry = @slots[slot]
        spot = if entry == 0 { u32(4 * count) & spot_mask } else { entry & spot_mask }
        if @tags[Int(spot / 4)] == tag {
          @slots[slot] = mark | spot
          spots[touch] = u16(spot)
          count += Int(entry == 0)
          break
        }

        (slot, mark) = ((slot + 1) % slot_count, displaced)
      }
    }
  }

  @count = count
}

// Adds the shares of the batches that `find_run` has just found corners for.
simd fn Cache.add_run(edit self, batches: [Colors], corners: [Spots], real_lanes: Size) {
  require corners.size <= batches.size <= run, real_lanes <= batch

  for n, spots in corners {
    var values = [u8(0); 4 * batch]
    for i in 0..batch {
      for c in 0..4 {
        values[4 * i + c] = if c == 3 { 1 } else { batches[n][c][i] }
      }
    }

    for i in 0..real_lanes {
      var value = no_sums, totals = [no_sums; corner_count], places = [0; corner_count]
      for c in 0..4 { value[c] = F64(i32(values[4 * i + c])) }

      // A pixel's corners are all different. Loading them all before storing any is twice as quick.
      for k in 0..corner_count {
        places[k] = Int(spots[batch * k + i])
        for c in 0..4 {
          totals[k][c] = value[c].mul_add(@weights[n][k][i], @sums[places[k] + c])
        }
      }

      for k in 0..corner_count {
        for c in 0..4 { @sums[places[k] + c] = totals[k][c] }
      }
    }
  }
}

// Copies the points out, by a counting sort on their levels.
simd fn Cache.patch(
  self,
  tile: Tile,
  tagger: Tagger,
  first: Size,
  take corners: List<Spots>,
) -> Patch {
  unsorted = tagger.keys(tile.x + first / tile.height * batch, tile.y, @tags[..@count])
  first_level = tagger.grid.first_level(tile.y)
  level_count = tagger.grid.last_level(tile.y + tile.height - 1) + 1 - first_level
  var starts = List.filled(level_count + 1, 0)
  for key in unsorted { starts[level_of(key) - first_level] += 1 }
  for level in 0..level_count { starts[level + 1] += starts[level] }

  var spots = List.filled(@count, Spot(0))
  for point, key in reverse unsorted {
    edit start = starts[level_of(key) - first_level]
    start -= 1
    spots[start] = u16(4 * point)
  }

  keys = spots.map(spot => unsorted[Int(spot / 4)])
  sums = spots.map(spot => {
    var total = no_sums
    for c in 0..4 { total[c] = @sums[Int(spot) + c] }
    total
  })

  Patch { first, corners, starts, spots, keys, sums }
}
