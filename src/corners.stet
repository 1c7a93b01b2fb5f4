// What's proved about the corners of cells, for every radius, tolerance and pixel.
part of grid

// A lattice point's coordinates.
pub type Point = [u32; dimensions]

pub data ColoredPixel { x: ColumnOrRow, y: ColumnOrRow, color: Color }

// Where a pixel lies along an axis, in fixed point.
pub spec fn Grid.coordinate(self, pixel: ColoredPixel, axis: Int) -> Int {
  red = @units[0] * Int(pixel.color[0])
  green = @units[1] * Int(pixel.color[1])
  blue = @units[2] * Int(pixel.color[2])
  match axis {
    0 => 2 * red
    1 => red + 3 * green
    2 => red + green + 4 * blue
    3 => red + green + blue + 5 * (@units[3] * pixel.x)
    else => red + green + blue + @units[3] * pixel.x + 6 * (@units[4] * pixel.y)
  }
}

// Whether the point is a corner of a cell that the pixel is in, or on the edge of.
pub spec fn Grid.is_corner(self, point: Point, pixel: ColoredPixel) -> Bool {
  every axis in 0..dimensions {
    gap = whole_weight * Int(point[axis]) - @coordinate(pixel, axis)
    -whole_weight < gap <= whole_weight and every other in 0..axis {
      (gap - (whole_weight * Int(point[other]) - @coordinate(pixel, other))).abs() <= whole_weight
    }
  }
}

pub spec fn key_of(point: Point) -> Int {
  Int(point[0])
    + (Int(point[1]) << 9)
    + (Int(point[2]) << 18)
    + (Int(point[3]) << 27)
    + level_of_point(point) * (1 << level_shift)
}

spec fn level_of_point(point: Point) -> Int {
  5 * Int(point[4]) - point[0] - point[1] - point[2] - point[3]
}

pub spec fn lane<T: Plain>(rows: [[T; batch]; dimensions], i: Int) -> [T; dimensions] {
  require 0 <= i < batch

  [rows[0][i], rows[1][i], rows[2][i], rows[3][i], rows[4][i]]
}

// Two corners never share a key, and a step from one's key only leads to its true neighbor's.
pub proof fn keys_are_unique(
  grid: Grid,
  a: Point,
  of_a: ColoredPixel,
  b: Point,
  of_b: ColoredPixel,
) {
  require grid.is_corner(a, of_a), grid.is_corner(b, of_b)
  claim (key_of(a) == key_of(b)) == (a == b)
  claim every step in 0..corner_count {
    (key_of(a) + steps[step] == key_of(b)) == every axis in 0..dimensions {
      b[axis] == a[axis] + Int(axis == step or step == dimensions)
    }
  }

  corner_fits(grid, a, of_a)
  corner_fits(grid, b, of_b)
}

// A corner is on one of the levels that its pixel's row is given.
pub proof fn corner_is_in_reach(grid: Grid, point: Point, pixel: ColoredPixel) {
  require grid.is_corner(point, pixel)
  claim grid.first_level(pixel.y) <= level_of(key_of(point)) <= grid.last_level(pixel.y)

  prove level_of(key_of(point)) == level_of_point(point)
}

pub proof fn corner_fits(grid: Grid, point: Point, pixel: ColoredPixel) {
  require grid.is_corner(point, pixel)
  claim point[0] < 500, point[1] < 500, point[2] < 500, point[3] < 65_000, point[4] < 75_000
}

// Whether the pixel is the one in lane i of a batch, some rows down its column.
pub spec fn Grid.is_in_lane(
  self,
  pixel: ColoredPixel,
  column: Column,
  row: Int,
  colors: Colors,
  i: Int,
) -> Bool {
  require 0 <= i < batch

  column.origin[0] >= 0
    and column.origin[1] >= 0
    and pixel.color == [colors[0][i], colors[1][i], colors[2][i]]
    and whole_weight * column.origin[0] + column.across[i] == 5 * (@units[3] * pixel.x)
    and whole_weight * column.origin[1] + column.down[i] + 6 * (@units[4] * row)
      == @units[3] * pixel.x + 6 * (@units[4] * pixel.y)
}

// Whether these are the pixel's coordinates, measured from the column's origin.
pub spec fn Grid.is_located(self, pixel: ColoredPixel, column: Column, coordinates: Point) -> Bool {
  column.origin[0] >= 0 and column.origin[1] >= 0 and every axis in 0..dimensions {
    coordinates[axis] + (if axis < 3 { 0 } else { whole_weight * column.origin[axis - 3] })
      == @coordinate(pixel, axis)
  }
}

pub spec fn from_origin(point: Point, column: Column) -> Point {
  [
    point[0],
    point[1],
    point[2],
    point[3] +% u32.wrap(column.origin[0]),
    point[4] +% u32.wrap(column.origin[1]),
  ]
}

pub proof fn walk_is_around_pixel(
  grid: Grid,
  pixel: ColoredPixel,
  column: Column,
  coordinates: Point,
  k: Int,
) {
  require grid.is_located(pixel, column, coordinates), 0 <= k < corner_count
  claim column.origin[0] < 1 << 20, column.origin[1] < 1 << 20
  claim grid.is_corner(from_origin(corner_of(coordinates, k), column), pixel)
}

// The kth corner of the cell around some coordinates is a step along each of the k axes whose
// fractions are largest. A tie goes to the later axis.
pub spec fn corner_of(coordinates: Point, k: Int) -> Point {
  [
    coordinates[0] / whole_weight + u32(Int(rank(coordinates, 0) < k)),
    coordinates[1] / whole_weight + u32(Int(rank(coordinates, 1) < k)),
    coordinates[2] / whole_weight + u32(Int(rank(coordinates, 2) < k)),
    coordinates[3] / whole_weight + u32(Int(rank(coordinates, 3) < k)),
    coordinates[4] / whole_weight + u32(Int(rank(coordinates, 4) < k)),
  ]
}

// How many axes a cell's walk takes before this one.
spec fn rank(coordinates: Point, axis: Int) -> Int {
  require 0 <= axis < dimensions

  own = marked(coordinates, axis)
  Int(marked(coordinates, 0) > own)
    + Int(marked(coordinates, 1) > own)
    + Int(marked(coordinates, 2) > own)
    + Int(marked(coordinates, 3) > own)
    + Int(marked(coordinates, 4) > own)
}

spec fn marked(coordinates: Point, axis: Int) -> Int {
  require 0 <= axis < dimensions

  Int(coordinates[axis]) % whole_weight * 4096 + axis
}

pub spec fn tag_of(point: Point, origin: u32, strides: [u32; 8]) -> u32 {
  origin
    +% point[0] *% strides[0]
    +% point[1] *% strides[1]
    +% point[2] *% strides[2]
    +% point[3] *% strides[3]
    +% point[4] *% strides[4]
}

spec fn ordered<T: Ordered + Plain>(items: [T; dimensions], a: Int, b: Int) -> [T; dimensions] {
  require 0 <= a < b < dimensions

  var after = items
  after[a] = if items[a] > items[b] { items[a] } else { items[b] }
  after[b] = if items[a] < items[b] { items[a] } else { items[b] }
  after
}

spec fn through_network<T: Ordered + Plain>(items: [T; dimensions], count: Int) -> [T; dimensions] {
  require 0 <= count <= 9

  if count == 0 { return items }
  ordered(through_network(items, count - 1), firsts[count - 1], seconds[count - 1])
}

spec fn are_sorted(fractions: [u32; dimensions], coordinates: Point) -> Bool {
  (every axis in 0..dimensions {
    fractions[rank(coordinates, axis)] == marked(coordinates, axis)
  }) and every k in 1..dimensions { fractions[k - 1] > fractions[k] }
}

proof fn network_sorts(unsorted: [u32; dimensions], coordinates: Point) {
  require every axis in 0..dimensions { unsorted[axis] == marked(coordinates, axis) }
  claim are_sorted(through_network(unsorted, 9), coordinates)
}

proof fn walk_step(
  coordinates: Point,
  fractions: [u32; dimensions],
  k: Int,
  origin: u32,
  strides: [u32; 8],
) {
  require are_sorted(fractions, coordinates), 0 <= k < dimensions
  claim tag_of(corner_of(coordinates, k + 1), origin, strides)
    == tag_of(corner_of(coordinates, k), origin, strides) +% strides[Int(fractions[k] & 7)]
}
