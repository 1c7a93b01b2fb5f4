// Why a corner's tag leads back to it, and so why no two corners of a window share a tag.
part of tags

// Whether the point is a corner of some pixel in the window whose top left is at x and y.
pub spec fn Tagger.is_in_window(self, point: Point, x: Int, y: Int) -> Bool {
  any pixel: ColoredPixel {
    x <= pixel.x < x + @window_width()
      and y <= pixel.y < y + @rows
      and @grid.is_corner(point, pixel)
  }
}

pub spec fn Tagger.is_corner_tag(self, tag: Tag, pixel: ColoredPixel) -> Bool {
  any point: Point {
    @grid.is_corner(point, pixel) and tag == tag_of(point, 0, @strides)
  }
}

pub spec fn Tagger.window_width(self) -> Int {
  max(@columns * batch, if @can_name_cells { tile.max_width } else { 0 })
}

spec fn field_start(bits: [Bits; dimensions], can_name_cells: Bool, axis: Int) -> Int {
  (if can_name_cells { order_bits } else { 0 })
    + (if axis > 0 { bits[0] } else { 0 })
    + (if axis > 1 { bits[1] } else { 0 })
    + (if axis > 2 { bits[2] } else { 0 })
    + (if axis > 3 { bits[3] } else { 0 })
    + (if axis > 4 { bits[4] } else { 0 })
}

spec fn are_side_by_side(
  bits: [Bits; dimensions],
  strides: [u32; 8],
  can_name_cells: Bool,
) -> Bool {
  field_start(bits, can_name_cells, dimensions) <= 32 and every axis in 0..dimensions {
    bits[axis] > 0
      and field_start(bits, can_name_cells, axis) < 32
      and strides[axis] == scramble <<% field_start(bits, can_name_cells, axis)
  }
}

// A feature that takes `count` values in a row leaves its coordinate a range that fits these bits.
spec fn field_fits(grid: Grid, axis: Int, count: Int, bits: Int) -> Bool {
  require 0 <= axis < dimensions, bits >= 0

  (axis + 2) * (grid.units[axis] * (count - 1)) / whole_weight + 2 < 1 << bits
}

spec fn Tagger.start(self, axis: Int, x: Int, y: Int) -> Int {
  match axis {
    3 => (20 * (@grid.units[3] * x) + whole_weight - 1) / whole_weight
    4 => (30 * (@grid.units[4] * y) + whole_weight - 1) / whole_weight
    else => 0
  }
}

spec fn sum_before(point: Point, axis: Int) -> Int {
  (if axis > 0 { Int(point[0]) } else { 0 })
    + (if axis > 1 { Int(point[1]) } else { 0 })
    + (if axis > 2 { Int(point[2]) } else { 0 })
    + (if axis > 3 { Int(point[3]) } else { 0 })
    + (if axis > 4 { Int(point[4]) } else { 0 })
}

// The least that a coordinate can be, given the ones before it.
spec fn least(point: Point, starts: [u32; dimensions], axis: Int) -> Int {
  require 0 <= axis < dimensions

  (starts[axis] + sum_before(point, axis) + axis) / (axis + 1) - 1
}

spec fn Tagger.is_in_fields(self, point: Point, starts: [u32; dimensions]) -> Bool {
  opaque
  every axis in 0..dimensions {
    0 <= point[axis] - least(point, starts, axis) < 1 << @bits[axis]
  }
}

// The coordinates from this axis on, each added in at its own field.
spec fn Tagger.packed(self, point: Point, axis: Int) -> u32 {
  require 0 <= axis <= dimensions
  decreases dimensions - axis

  if axis == dimensions { 0 } else { point[axis] +% (@packed(point, axis + 1) <<% @bits[axis]) }
}

// The bits that were shifted in from above don't count.
spec fn Tagger.has_fields(self, fields: u32, point: Point, axis: Int) -> Bool {
  opaque

  require 0 <= axis < dimensions

  start = field_start(@bits, @can_name_cells, axis)
  fields <<% start == @packed(point, axis) <<% start
}

proof fn found_corner_has_its_tag(
  tagger: Tagger,
  pixel: ColoredPixel,
  column: Column,
  coordinates: Point,
  k: Int,
) {
  require tagger.grid.is_located(pixel, column, coordinates), 0 <= k < corner_count
  claim tagger.is_corner_tag(
    tag_of(corner_of(coordinates, k), tagger.origin(column), tagger.strides),
    pixel,
  )

  grid.walk_is_around_pixel(tagger.grid, pixel, column, coordinates, k)
  near = corner_of(coordinates, k)
  point = grid.from_origin(near, column)
  prove tag_of(near, tagger.origin(column), tagger.strides) == tag_of(point, 0, tagger.strides)
}

proof fn window_is_in_fields(
  tagger: Tagger,
  point: Point,
  x: Int,
  y: Int,
  starts: [u32; dimensions],
) {
  require x >= 0, y >= 0, tagger.is_in_window(point, x, y)
  require every axis in 0..dimensions { starts[axis] == tagger.start(axis, x, y) }
  claim tagger.is_in_fields(point, starts)

  prove every pixel: ColoredPixel {
    if x <= pixel.x < x + tagger.window_width()
        and y <= pixel.y < y + tagger.rows
        and tagger.grid.is_corner(point, pixel) {
      tagger.is_in_fields(point, starts)
    }
  } by {
    units = tagger.grid.units
    prove units[0] * Int(pixel.color[0]) <= units[0] * 255
    prove units[1] * Int(pixel.color[1]) <= units[1] * 255
    prove units[2] * Int(pixel.color[2]) <= units[2] * 255
    prove units[3] * x
      <= units[3] * pixel.x
      <= units[3] * x + units[3] * (tagger.window_width() - 1)
    prove units[4] * y <= units[4] * pixel.y <= units[4] * y + units[4] * (tagger.rows - 1)
    prove field_fits(tagger.grid, 3, tagger.window_width(), tagger.bits[3])
    prove 0 <= point[0] - least(point, starts, 0) < 1 << tagger.bits[0]
    prove 0 <= point[1] - least(point, starts, 1) < 1 << tagger.bits[1]
    prove 0 <= point[2] - least(point, starts, 2) < 1 << tagger.bits[2]
    prove 0 <= point[3] - least(point, starts, 3) < 1 << tagger.bits[3]
    prove 0 <= point[4] - least(point, starts, 4) < 1 << tagger.bits[4]
  }
}

proof fn unscrambling_gives_fields(tagger: Tagger, point: Point) {
  spec first_bit = field_start(tagger.bits, tagger.can_name_cells, 0)
  claim tagger.has_fields((tag_of(point, 0, tagger.strides) *% unscramble) >> first_bit, point, 0)

  (bits, strides, has_orders) = (tagger.bits, tagger.strides, tagger.can_name_cells)
  product_is_shift(point[4], field_start(bits, has_orders, 4))
  field_is_added(point[3], tagger.packed(point, 4), field_start(bits, has_orders, 3), bits[3])
  field_is_added(point[2], tagger.packed(point, 3), field_start(bits, has_orders, 2), bits[2])
  field_is_added(point[1], tagger.packed(point, 2), field_start(bits, has_orders, 1), bits[1])
  field_is_added(point[0], tagger.packed(point, 1), first_bit, bits[0])
}

proof fn product_is_shift(value: u32, start: Int) {
  require 0 <= start < 32
  claim value *% (scramble <<% start) == (value <<% start) *% scramble by { cases start }
}

proof fn field_is_added(value: u32, rest: u32, start: Int, width: Int) {
  require 0 <= start, 0 <= width, start + width < 32
  claim value *% (scramble <<% start) +% (rest <<% (start + width)) *% scramble
    == ((value +% (rest <<% width)) <<% start) *% scramble

  product_is_shift(value, start)
  prove (value +% (rest <<% width)) <<% start
    == (value <<% start) +% (rest <<% (start + width)) by bits
}

proof fn field_is_taken(
  tagger: Tagger,
  point: Point,
  axis: Int,
  starts: [u32; dimensions],
  fields: u32,
) {
  require 0 <= axis < dimensions
  require tagger.is_in_fields(point, starts), tagger.has_fields(fields, point, axis)

  spec lowest = u32.wrap(least(point, starts, axis))
  claim lowest +% ((fields -% lowest) & ((u32(1) << tagger.bits[axis]) - 1)) == point[axis]
  claim axis + 1 == dimensions
    or tagger.has_fields((fields -% point[axis]) >> tagger.bits[axis], point, axis + 1)

  unfold tagger.has_fields(fields, point, axis)
  start = field_start(tagger.bits, tagger.can_name_cells, axis)
  low_bits_are_enough(
    fields,
    point[axis],
    tagger.packed(point, axis + 1),
    lowest,
    start,
    tagger.bits[axis],
  )
}

proof fn low_bits_are_enough(
  fields: u32,
  value: u32,
  rest: u32,
  lowest: u32,
  start: Int,
  width: Int,
) {
  require 0 <= start < 32, 0 <= width < 32, start + width <= 32
  require fields <<% start == (value +% (rest <<% width)) <<% start
  require value -% lowest < u32(1) << width
  claim lowest +% ((fields -% lowest) & ((u32(1) << width) - 1)) == value by bits
  claim start + width == 32
    or ((fields -% value) >> width) <<% (start + width) == rest <<% (start + width) by bits
}

// Two corners of one window never share a tag.
pub proof fn tags_are_unique(tagger: Tagger, x: ColumnOrRow, y: ColumnOrRow, a: Point, b: Point) {
  require tagger.is_in_window(a, x, y), tagger.is_in_window(b, x, y)
  claim if tag_of(a, 0, tagger.strides) == tag_of(b, 0, tagger.strides) { a == b }

  starts = [0, 0, 0, u32(tagger.start(3, x, y)), u32(tagger.start(4, x, y))]

  // The one tag leads back to both.
  window_is_in_fields(tagger, a, x, y, starts)
  window_is_in_fields(tagger, b, x, y, starts)
  if tag_of(a, 0, tagger.strides) == tag_of(b, 0, tagger.strides) {
    // The two points' tags are equal, so the fields that they unscramble to are too.
    unscrambling_gives_fields(tagger, a)
    unscrambling_gives_fields(tagger, b)
    first_bit = field_start(tagger.bits, tagger.can_name_cells, 0)
    same_fields(tagger, a, b, 0, starts, (tag_of(a, 0, tagger.strides) *% unscramble) >> first_bit)
  }
}

proof fn same_fields(
  tagger: Tagger,
  a: Point,
  b: Point,
  axis: Int,
  starts: [u32; dimensions],
  fields: u32,
) {
  require 0 <= axis < dimensions, every done in 0..axis { a[done] == b[done] }
  require tagger.is_in_fields(a, starts), tagger.has_fields(fields, a, axis)
  require tagger.is_in_fields(b, starts), tagger.has_fields(fields, b, axis)
  decreases dimensions - axis
  claim a == b

  field_is_taken(tagger, a, axis, starts, fields)
  field_is_taken(tagger, b, axis, starts, fields)
  if axis + 1 < dimensions {
    same_fields(tagger, a, b, axis + 1, starts, (fields -% a[axis]) >> tagger.bits[axis])
  }
}
