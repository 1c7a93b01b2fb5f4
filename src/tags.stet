// Short names for lattice points. A key takes 64 bits, but the points around a small window of the
// picture can be told apart by 32, and a vector holds twice as many of those.
//
// A tag has a field for each coordinate. A field keeps only the low bits, which is enough, as the
// coordinates before it leave it a short range. The fields are then multiplied by an odd number, so
// that the tag serves as its own hash.
//
// If there's room, the lowest field is for an order of the axes. It's 0 in a point's tag, and a
// cell's tag is that of its first corner with the cell's order there.
part tag_proofs

import cpu/simd512
import ./grid {
  Cells, Colors, Row, corner_of, find_cells, Column, Coordinates, Grid, Key, Lanes, ColoredPixel,
  ColumnOrRow, Point, add_orders, axis_at, batch, corner_count, dimensions, first_corners, key_of,
  keys_of, lane, max_rows, orders, tag_of, whole_weight,
}
import ./tile

pub type Tag = u32

// This is 2^32 over the golden ratio, and the number that undoes a multiplication by it.
const scramble: u32 = 0x9e37_79b1
const unscramble: u32 = 0x0e8b_2f51

const order_bits = 7

type Bits = Int where 0 <= it < 32

// Tags are unique within a window that's `rows` pixels high and `columns` batches wide. Cells only
// have tags if that leaves the window as large as a tile.
pub type Tagger {
  pub readonly grid: Grid,
  pub readonly rows: Int where 1 <= it <= max_rows,
  pub readonly columns: Int where it >= 1,
  pub readonly strides: [u32; 8],
  pub readonly can_name_cells: Bool,
  bits: [Bits; dimensions],
}
  // The fields lie side by side in 32 bits, and each is wide enough for the window.
  claim are_side_by_side(@bits, @strides, @can_name_cells)
  claim every axis in 0..3 { field_fits(@grid, axis, 256, @bits[axis]) }
  claim field_fits(@grid, 3, @columns * batch, @bits[3]) and field_fits(@grid, 4, @rows, @bits[4])
  claim if @can_name_cells { field_fits(@grid, 3, tile.max_width, @bits[3]) }

// The window is as high as you ask, unless a fine grid leaves too few bits for that.
pub fn Tagger.new(grid: Grid, wanted_rows: Int) -> Tagger {
  require 1 <= wanted_rows <= max_rows

  var bits = [Bits(0); dimensions]
  for axis in 0..3 { bits[axis] = bits_for(grid, axis, 256) }

  for_tile = bits_for(grid, 3, tile.max_width) + bits_for(grid, 4, wanted_rows)
  can_name_cells = order_bits + bits.sum() + for_tile <= 32
  first_bit = if can_name_cells { order_bits } else { 0 }
  spare = 32 - first_bit - bits.sum()
  var rows = wanted_rows
  while bits_for(grid, 3, batch) + bits_for(grid, 4, rows) > spare { rows -= 1 }

  bits[4] = bits_for(grid, 4, rows)
  bits[3] = spare - bits[4]
  var columns = 1
  while bits_for(grid, 3, 2 * columns * batch) <= bits[3] {
    invariant columns >= 1 and field_fits(grid, 3, columns * batch, bits[3])

    columns *= 2
  }

  var strides = [u32(0); 8], start = first_bit
  for axis in 0..dimensions {
    invariant start == field_start(bits, can_name_cells, axis)
    invariant every done in 0..axis {
      strides[done] == scramble <<% field_start(bits, can_name_cells, done)
    }

    strides[axis] = scramble <<% start
    start += bits[axis]
  }

  Tagger { grid, rows, columns, strides, can_name_cells, bits }
}

// How wide a field has to be if its feature takes `count` values in a row. The corners reach at
// most one step beyond the pixels, on each side.
fn bits_for(grid: Grid, axis: Int, count: Int) -> Int {
  require 0 <= axis < dimensions, count >= 1
  claim 2 <= result <= 64
  claim every bits in result..32 { field_fits(grid, axis, count, bits) }

  (grid.position(axis, count - 1) / ((axis + 1) * whole_weight) + 2).bit_width()
}

pub inline fn Tagger.origin(self, column: Column) -> Tag {
  u32.wrap(column.origin[0]) *% @strides[3] +% u32.wrap(column.origin[1]) *% @strides[4]
}

// The cells of a batch's pixels, with a tag for each corner.
pub inline fn Tagger.cells(self, column: Column, row: Row, colors: Colors) -> Cells {
  claim every i in 0..batch {
    every k in 0..corner_count {
      every pixel: ColoredPixel {
        if @grid.is_in_lane(pixel, column, row, colors, i) {
          @is_corner_tag(result.corners[k][i], pixel)
        }
      }
    }
  } by {
    found_corner_has_its_tag(self, pixel, column, lane(@grid.locate(column, row, colors), i), k)
  }

  find_cells(@grid.locate(column, row, colors), @origin(column), @strides)
}

// The keys of some corners in the window whose top left is at x and y.
pub simd fn Tagger.keys(self, x: ColumnOrRow, y: ColumnOrRow, tags: [Tag]) -> List<Key> {
  claim result.size == tags.size
  claim every i in 0..tags.size {
    every point: Point {
      if tags[i] == tag_of(point, 0, @strides) and @is_in_window(point, x, y) {
        result[i] == key_of(point)
      }
    }
  }

  simd512.enable()
  starts = @starts(x, y)
  var keys = List<Key>()
  keys.reserve(tags.size + batch)
  for number in 0..tags.size.ceil_div(batch) {
    invariant every i in 0..min(keys.size, tags.size) {
      every point: Point {
        if tags[i] == tag_of(point, 0, @strides) and @is_in_fields(point, starts) {
          keys[i] == key_of(point)
        }
      }
    }

    keys.extend(keys_of(@points(starts, padded(tags.chunk_up_to(number, batch)))))
  }

  prove every point: Point {
    if @is_in_window(point, x, y) { @is_in_fields(point, starts) }
  } by {
    window_is_in_fields(self, point, x, y, starts)
  }

  keys.truncate(tags.size)
  keys
}

pub inline fn Tagger.cell_tags(self, coordinates: Coordinates, origin: Tag) -> Lanes {
  var tags = first_corners(coordinates, origin, @strides)
  add_orders(coordinates, scramble, edit tags)
  tags
}

// Sixteen cells: the coordinates of each one's first corner, its order, and its corners' tags.
pub data Walks { cube: [Lanes; dimensions], orders: Lanes, corners: [Lanes; corner_count] }

pub simd fn Tagger.walks(self, x: ColumnOrRow, y: ColumnOrRow, tags: [Tag]) -> List<Walks> {
  simd512.enable()
  starts = @starts(x, y)
  var all = List<Walks>()
  all.reserve(tags.size.ceil_div(batch))
  for some_tags in tags.chunks(batch) { all.push(@batch_walks(starts, padded(some_tags))) }

  all
}

// The spare lanes repeat the first tag.
inline fn padded(tags: [Tag]) -> Lanes {
  claim every i, tag in tags { i < batch and result[i] == tag }

  var lanes = [tags[0]; batch]
  if tags.size == batch { lanes.copy_from(tags) } else { lanes[..tags.size].copy_from(tags) }
  lanes
}

inline fn Tagger.batch_walks(self, starts: [u32; dimensions], tags: Lanes) -> Walks {
  var walks = Walks { cube: @points(starts, tags), orders: tags, corners: [tags; corner_count] }
  for i in 0..batch {
    number = (tags[i] *% unscramble) & ((1 << order_bits) - 1)
    walks.orders[i] = orders[Int(number)]
    walks.corners[0][i] = tags[i] -% number *% scramble
  }

  strides = @strides
  for k in 0..dimensions {
    for i in 0..batch {
      walks.corners[k + 1][i] = walks.corners[k][i] +% strides[axis_at(walks.orders[i], k)]
    }
  }

  walks
}

// Each coordinate is the first that has its field's bits, from the lowest that the window allows.
inline fn Tagger.points(self, starts: [u32; dimensions], tags: Lanes) -> [Lanes; dimensions] {
  claim every i in 0..batch {
    every point: Point {
      if tags[i] == tag_of(point, 0, @strides) and @is_in_fields(point, starts) {
        lane(result, i) == point
      }
    }
  }

  var points = [tags; dimensions], fields = tags, earlier = [u32(0); batch]
  first_bit = if @can_name_cells { order_bits } else { 0 }
  for i in 0..batch { fields[i] = (tags[i] *% unscramble) >> first_bit }
  prove every i in 0..batch {
    every point: Point {
      if tags[i] == tag_of(point, 0, @strides) { @has_fields(fields[i], point, 0) }
    }
  } by {
    unscrambling_gives_fields(self, point)
  }

  for axis in 0..dimensions {
    invariant every i in 0..batch {
      every point: Point {
        if tags[i] == tag_of(point, 0, @strides) and @is_in_fields(point, starts) {
          earlier[i] == sum_before(point, axis)
            and (axis == dimensions or @has_fields(fields[i], point, axis))
            and every done in 0..axis { points[done][i] == point[done] }
        }
      }
    }

    points[axis] = @take_field(axis, starts, edit fields, edit earlier)
  }

  points
}

// `earlier` is the sum of the coordinates that have been taken.
inline fn Tagger.take_field(
  self,
  axis: Int,
  starts: [u32; dimensions],
  edit fields: Lanes,
  edit earlier: Lanes,
) -> Lanes {
  require 0 <= axis < dimensions
  claim every i in 0..batch {
    every point: Point {
      if @is_in_fields(point, starts)
          and @has_fields((old fields)[i], point, axis)
          and (old earlier)[i] == sum_before(point, axis) {
        result[i] == point[axis]
          and earlier[i] == sum_before(point, axis + 1)
          and (axis + 1 == dimensions or @has_fields(fields[i], point, axis + 1))
      }
    }
  } by {
    field_is_taken(self, point, axis, starts, (old fields)[i])
  }

  (width, mask) = (@bits[axis], (u32(1) << @bits[axis]) - 1)
  var taken = fields
  for i in 0..batch {
    lowest = (starts[axis] + earlier[i] + u32(axis)) / u32(axis + 1) -% 1
    taken[i] = lowest +% ((fields[i] -% lowest) & mask)
    fields[i] = (fields[i] -% taken[i]) >> width
    earlier[i] += taken[i]
  }

  taken
}

// The lowest position that a pixel of the window has along each axis, rounded up.
inline fn Tagger.starts(self, x: ColumnOrRow, y: ColumnOrRow) -> [u32; dimensions] {
  claim every axis in 0..dimensions { result[axis] == @start(axis, x, y) }

  (left, top) = (@grid.position(3, x), @grid.position(4, y))
  [0, 0, 0, u32(left.ceil_div(whole_weight)), u32(top.ceil_div(whole_weight))]
}
