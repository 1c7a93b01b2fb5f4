// Short names for lattice points. A key takes 64 bits, but the points around a small window of the
// picture can be told apart by 32, and a vector holds twice as many of those.
//
// A tag has a field for each coordinate. A field keeps only the low bits, which is enough, as the
// coordinates before it leave it a short range. The fields are then multiplied by an odd number, so
// that the tag serves as its own hash.
import cpu/simd512
import ./grid {
  Column, Grid, Key, Lanes, Place, batch, dimensions, keys_of, max_rows, whole_weight,
}

pub type Tag = u32

// This is 2^32 over the golden ratio, and the number that undoes a multiplication by it.
const scramble: u32 = 0x9e37_79b1
const unscramble: u32 = 0x0e8b_2f51

type Bits = Int where 0 <= it < 32

// Tags are unique within a window that's `rows` pixels high and `columns` batches wide.
pub type Tagger {
  pub readonly grid: Grid,
  pub readonly rows: Int where 1 <= it <= max_rows,
  pub readonly columns: Int where it >= 1,
  pub readonly strides: [u32; 8],
  bits: [Bits; dimensions],
}

// The window is as high as you ask, unless a fine grid leaves too few bits for that.
pub fn Tagger.new(grid: Grid, wanted_rows: Int) -> Tagger {
  require 1 <= wanted_rows <= max_rows

  var bits = [Bits(0); dimensions]
  for axis in 0..3 { bits[axis] = bits_for(grid, axis, 256) }

  spare = 32 - bits.sum()
  var rows = wanted_rows
  while bits_for(grid, 3, batch) + bits_for(grid, 4, rows) > spare { rows -= 1 }

  bits[4] = bits_for(grid, 4, rows)
  bits[3] = spare - bits[4]
  var columns = 1
  while bits_for(grid, 3, 2 * columns * batch) <= bits[3] { columns *= 2 }

  var strides = [u32(0); 8]
  for axis in 0..dimensions { strides[axis] = scramble <<% bits[..axis].sum() }

  Tagger { grid, rows, columns, strides, bits }
}

// How wide a field has to be if its feature takes `count` values in a row. The corners reach at
// most one step beyond the pixels, on each side.
fn bits_for(grid: Grid, axis: Int, count: Int) -> Int {
  (grid.position(axis, count - 1) / ((axis + 1) * whole_weight) + 2).bit_width()
}

pub inline fn Tagger.origin(self, column: Column) -> Tag {
  u32.wrap(column.origin[0]) *% @strides[3] +% u32.wrap(column.origin[1]) *% @strides[4]
}

// The keys of some corners in the window whose top left is at x and y.
pub simd fn Tagger.keys(self, x: Place, y: Place, tags: [Tag]) -> List<Key> {
  simd512.enable()
  starts = [u32(0), 0, 0, u32(@start(3, x)), u32(@start(4, y))]
  var keys = List<Key>()
  keys.reserve(tags.size + batch)
  for some_tags in tags.chunks(batch) {
    var fields = [some_tags[0]; batch]
    if some_tags.size == batch {
      fields.copy_from(some_tags)
    } else {
      fields[..some_tags.size].copy_from(some_tags)
    }

    keys.extend(keys_of(@points(starts, fields)))
  }

  keys.truncate(tags.size)
  keys
}

// Each coordinate is the first that has its field's bits, from the lowest that the window allows.
inline fn Tagger.points(self, starts: [u32; dimensions], tags: Lanes) -> [Lanes; dimensions] {
  var points = [tags; dimensions], fields = tags, earlier = [u32(0); batch]
  for i in 0..batch { fields[i] = tags[i] *% unscramble }
  for axis in 0..dimensions {
    (width, mask) = (@bits[axis], (u32(1) << @bits[axis]) - 1)
    for i in 0..batch {
      lowest = (starts[axis] + earlier[i] + u32(axis)) / u32(axis + 1) -% 1
      points[axis][i] = lowest +% ((fields[i] -% lowest) & mask)
      fields[i] = (fields[i] -% points[axis][i]) >> width
      earlier[i] += points[axis][i]
    }
  }

  points
}

fn Tagger.start(self, axis: Int, value: Place) -> Int {
  @grid.position(axis, value).ceil_div(whole_weight)
}
