// The geometry of the permutohedral lattice (Adams, Baek and Davis, 2010): which cell a pixel is
// in, and how its weight is shared among that cell's corners.
//
// A pixel is a point in five dimensions: red, green, blue, x and y. It's measured here along five
// of the lattice's own axes, which are slanted. In those coordinates the lattice points are just
// the whole numbers, and each unit cube is cut into 120 cells, one for each order that the five
// fractions can come in. So finding a cell only takes a sort of five numbers. The coordinates are
// fixed-point, which makes a pixel's weights add up exactly.
part corners

import ./picture { Color, max_side }

// The standard deviation of the blur across the picture, in pixels.
pub type Radius = Int where 1 <= it <= 1000

// The standard deviation of the blur across colors, out of 255.
pub type Tolerance = Int where 1 <= it <= 255

pub const dimensions = 5
pub const corner_count = dimensions + 1

const fraction_bits = 20
pub const whole_weight = 1 << fraction_bits
const fraction_mask = whole_weight - 1

// A lattice point, packed so that moving along an axis is one addition. From the lowest bit up, it
// has 9 bits for each of the first three coordinates, 16 for the fourth, and then the point's
// level. The level is five times the fifth coordinate less the other four, which says how far down
// the picture the point lies, whatever its color.
pub type Key = Int

const level_shift = 43

// What a step along each axis adds to a key. The sixth axis is the diagonal of the other five.
pub const steps: [Key; corner_count] = [
  1 - (1 << level_shift),
  (1 << 9) - (1 << level_shift),
  (1 << 18) - (1 << level_shift),
  (1 << 27) - (1 << level_shift),
  5 << level_shift,
  1 + (1 << 9) + (1 << 18) + (1 << 27) + (1 << level_shift),
]

// A cell's corners are on six levels in a row, so none is farther than this from its pixel's level.
const reach = 5

// How many levels the steps along all six axes climb, which is how far the blur reaches.
pub const total_climb = 10

pub inline fn level_of(key: Key) -> Int { key >> level_shift }

// Cells are found for this many pixels of a row at once, one in each lane of a vector.
pub const batch = 16

pub type Lanes = [u32; batch]

// The keys of a batch of points, which have a row for each coordinate.
pub inline fn keys_of(points: [Lanes; dimensions]) -> [Key; batch] {
  claim every i in 0..batch { result[i] == key_of(lane(points, i)) }

  var keys = [0; batch]
  for i in 0..batch {
    (a, b, c, d) = (Int(points[0][i]), Int(points[1][i]), Int(points[2][i]), Int(points[3][i]))
    level = 5 * Int(points[4][i]) - a - b - c - d
    keys[i] = a + (b << 9) + (c << 18) + (d << 27) + (level << level_shift)
  }

  keys
}

// The reds, the greens and the blues of a batch of pixels.
pub type Colors = [[u8; batch]; 3]

// The most batches that a Column can have below one another.
pub const max_rows = 96

pub type Row = Int where 0 <= it < max_rows

// An x or a y in a picture.
pub type ColumnOrRow = Int where 0 <= it < max_side

type Unit = Int where 0 < it < whole_weight

// The units say how far a change of 1 in red, green, blue, x or y moves a point.
pub type Grid { pub readonly radius: Radius, pub readonly units: [Unit; dimensions] }
  claim every axis in 0..dimensions { @units[axis] <= largest_units[axis] }

// A little over the units of the finest grid.
const largest_units = [605_400, 349_530, 247_160, 191_450, 156_320]

pub fn Grid.new(radius: Radius, tolerance: Tolerance) -> Grid {
  Grid {
    radius,
    units: [
      unit(0, tolerance),
      unit(1, tolerance),
      unit(2, tolerance),
      unit(3, radius),
      unit(4, radius),
    ],
  }
}

// This is the paper's scale, at which splatting, blurring and slicing together approximate a
// Gaussian with the given standard deviation.
fn unit(dimension: Int, deviation: Int) -> Unit {
  require 0 <= dimension < dimensions, 1 <= deviation <= 1000
  claim result <= largest_units[dimension]

  scale = (2.0 / F64(3 * (dimension + 1) * (dimension + 2))).sqrt()
  (scale * F64(whole_weight) / F64(deviation)).round().to_int() else panic("a unit is finite")
}

// Where a value of x or y lies along its own axis, once that's been straightened. That is, for axis
// n, n + 1 times its coordinate less the earlier ones. For y, this is the level. It's fixed-point.
pub fn Grid.position(self, axis: Int, value: Int) -> Int {
  (axis + 1) * (axis + 2) * @units[axis] * value
}

// The lowest and the highest level that the corners of row y's cells can be on.
pub fn Grid.first_level(self, y: Int) -> Int { @position(4, y).ceil_div(whole_weight) - reach }
pub fn Grid.last_level(self, y: Int) -> Int { @position(4, y) / whole_weight + reach }

// A pixel can't be changed by one that's this many rows below it, or more. Splatting, blurring and
// slicing carry a color over some levels, and one more level is the first that's out of their
// reach.
pub fn Grid.rows_reached(self) -> Int {
  carried = reach + total_climb + reach
  ((carried + 1) * whole_weight).ceil_div(@position(4, 1))
}

type Offset = u32 where it < 100 * whole_weight

// What x and y add to the last two coordinates, for the top batch of a column. The whole part
// that all the lanes share is kept apart, in `origin`, so that the rest fits in 32 bits.
pub data Column { origin: [Int; 2], across: [Offset; batch], down: [Offset; batch] }

// If the picture ends before the batch does, the spare lanes repeat its last pixel.
pub inline fn Grid.column(self, x: ColumnOrRow, y: ColumnOrRow, width: Size) -> Column {
  require width > 0
  claim result.origin[0] >= 0 and result.origin[1] >= 0
  claim every i in 0..batch {
    at = x + min(i, width - 1)
    whole_weight * result.origin[0] + result.across[i] == 5 * (@units[3] * at)
      and whole_weight * result.origin[1] + result.down[i] == @units[3] * at + 6 * (@units[4] * y)
  }

  across = 5 * @units[3] * x
  down = @units[3] * x + 6 * @units[4] * y
  var column = Column {
    origin: [across >> fraction_bits, down >> fraction_bits],
    across: [0; batch],
    down: [0; batch],
  }

  for i in 0..batch {
    offset = u32(min(i, width - 1) * @units[3])
    column.across[i] = u32(across & fraction_mask) + 5 * offset
    column.down[i] = u32(down & fraction_mask) + offset
  }

  column
}

// A batch's coordinates, measured from its column's origin.
pub type Coordinates = [Lanes; dimensions]

pub inline fn Grid.locate(self, column: Column, row: Row, colors: Colors) -> Coordinates {
  below = u32(6 * @units[4] * row)
  var coordinates = [[u32(0); batch]; dimensions]
  for i in 0..batch {
    red = u32(colors[0][i]) * u32(@units[0])
    green = u32(colors[1][i]) * u32(@units[1])
    blue = u32(colors[2][i]) * u32(@units[2])
    sum = red + green + blue
    coordinates[0][i] = 2 * red
    coordinates[1][i] = red + 3 * green
    coordinates[2][i] = sum + 3 * blue
    coordinates[3][i] = sum + column.across[i]
    coordinates[4][i] = sum + column.down[i] + below
  }

  coordinates
}

// The corners around each pixel of a batch, and the share of its weight that each one gets. Both
// are indexed by the corner, and then by the pixel.
pub data Cells { corners: [Lanes; corner_count], weights: [[i32; batch]; corner_count] }

// The 120 orders that a cell's walk can take the axes in. An order's number has a digit for each
// axis after the first, in the factorial base, which counts the earlier axes that it comes after.
pub const orders: List<Order> = List.filled_by(120, order_numbered)
const factorials = [1, 1, 2, 6, 24]

// Three bits for each axis, from the first that's taken.
pub type Order = u32

pub inline fn axis_at(order: Order, k: Int) -> Int { Int((order >> (3 * k)) & 7) }

fn order_numbered(number: Int) -> Order {
  var axes = List<u32>(), order: Order = 0
  for axis in 0..dimensions {
    axes.insert(number / factorials[axis] % (axis + 1), u32(axis))
  }

  for k, axis in axes { order |= axis << (3 * k) }

  order
}

// A corner is named by a tag, to which a step along each axis adds one of `strides`, wrapping.
pub inline fn first_corners(coordinates: Coordinates, origin: u32, strides: [u32; 8]) -> Lanes {
  claim every i in 0..batch {
    result[i] == tag_of(corner_of(lane(coordinates, i), 0), origin, strides)
  }

  var corner = [origin; batch]
  for axis in 0..dimensions {
    for i in 0..batch {
      corner[i] = corner[i] +% (coordinates[axis][i] >> fraction_bits) *% strides[axis]
    }
  }

  corner
}

// Adds `stride` times the number of each pixel's order to its tag. A tie goes to the later axis, as
// it does in `find_cells`.
pub inline fn add_orders(coordinates: Coordinates, stride: u32, edit tags: Lanes) {
  var fractions = coordinates
  for axis in 0..dimensions {
    for i in 0..batch { fractions[axis][i] &= fraction_mask }
    for earlier in 0..axis {
      digit = stride *% u32(factorials[axis])
      for i in 0..batch {
        tags[i] = if fractions[earlier][i] > fractions[axis][i] {
          tags[i] +% digit
        } else {
          tags[i]
        }
      }
    }
  }
}

pub inline fn find_cells(coordinates: Coordinates, origin: u32, strides: [u32; 8]) -> Cells {
  claim every i in 0..batch {
    every k in 0..corner_count {
      result.corners[k][i] == tag_of(corner_of(lane(coordinates, i), k), origin, strides)
    }
  }

  // All of a pixel's weight is shared out, and no share is negative.
  claim every i in 0..batch {
    shares = result.weights
    (every k in 0..corner_count { shares[k][i] >= 0 })
      and shares[0][i] + shares[1][i] + shares[2][i] + shares[3][i] + shares[4][i] + shares[5][i]
        == whole_weight
  }

  // The corners are a walk across the cube, along the axis with the largest fraction first.
  fractions = sorted_fractions(coordinates)
  cells = walk(first_corners(coordinates, origin, strides), fractions, strides)
  prove every i in 0..batch {
    every k in 0..corner_count {
      cells.corners[k][i] == tag_of(corner_of(lane(coordinates, i), k), origin, strides)
    }
  } by {
    prove every n in 0..corner_count {
      cells.corners[n][i] == tag_of(corner_of(lane(coordinates, i), n), origin, strides)
    } by {
      if n > 0 {
        walk_step(lane(coordinates, i), lane(fractions, i), n - 1, origin, strides)
      }
    }
  }

  cells
}

// The shift drops the whole part, and the low bits remember each fraction's axis through the sort.
inline fn sorted_fractions(coordinates: Coordinates) -> [Lanes; dimensions] {
  claim every i in 0..batch { are_sorted(lane(result, i), lane(coordinates, i)) }

  var fractions = [[u32(0); batch]; dimensions]
  for axis in 0..dimensions {
    for i in 0..batch {
      fractions[axis][i] = (coordinates[axis][i] <<% (32 - fraction_bits)) | u32(axis)
    }
  }

  prove every i in 0..batch {
    every axis in 0..dimensions { fractions[axis][i] == marked(lane(coordinates, i), axis) }
  }

  spec unsorted = fractions
  sort_descending(edit fractions)
  prove every i in 0..batch { are_sorted(lane(fractions, i), lane(coordinates, i)) } by {
    network_sorts(lane(unsorted, i), lane(coordinates, i))
  }

  fractions
}

// The weights are the gaps between the fractions.
inline fn walk(first: Lanes, fractions: [Lanes; dimensions], strides: [u32; 8]) -> Cells {
  claim result.corners[0] == first
  claim every i in 0..batch {
    every k in 0..dimensions {
      result.corners[k + 1][i] == result.corners[k][i] +% strides[Int(fractions[k][i] & 7)]
    }
  }

  claim every i in 0..batch {
    every k in 0..corner_count {
      result.weights[k][i]
        == (if k == 0 { whole_weight } else { Int(fractions[k - 1][i]) / 4096 })
          - (if k == dimensions { 0 } else { Int(fractions[k][i]) / 4096 })
    }
  }

  var cells = Cells {
    corners: [first; corner_count],
    weights: [[whole_weight; batch]; corner_count],
  }

  for k in 0..dimensions {
    for i in 0..batch {
      fraction = i32(fractions[k][i] >> (32 - fraction_bits))
      cells.weights[k][i] -= fraction
      cells.weights[k + 1][i] = fraction
      cells.corners[k + 1][i] = cells.corners[k][i] +% strides[Int(fractions[k][i] & 7)]
    }
  }

  cells
}

// The same weights as `find_cells` gives, which an F32 holds exactly.
pub inline fn find_weights(coordinates: Coordinates) -> [[F32; batch]; corner_count] {
  var fractions = [[F32(0); batch]; dimensions]
  for axis in 0..dimensions {
    for i in 0..batch {
      fractions[axis][i] = F32(i32(coordinates[axis][i] & fraction_mask))
    }
  }

  sort_descending(edit fractions)

  var weights = [[F32(whole_weight); batch]; corner_count]
  for k in 0..dimensions {
    for i in 0..batch {
      weights[k][i] -= fractions[k][i]
      weights[k + 1][i] = fractions[k][i]
    }
  }

  weights
}

// The pairs that the sorting network compares.
const firsts = [0, 1, 0, 1, 0, 2, 1, 3, 2]
const seconds = [3, 4, 2, 3, 1, 4, 2, 4, 3]

// Sorts each lane's five numbers, by a sorting network.
inline fn sort_descending<T: Ordered + Plain>(edit rows: [[T; batch]; dimensions]) {
  claim every i in 0..batch {
    identical(lane(rows, i), through_network(lane(old rows, i), 9))
  }

  for n in 0..9 {
    (a, b) = (firsts[n], seconds[n])
    spec before = rows
    for i in 0..batch {
      invariant every j in 0..i { identical(lane(rows, j), ordered(lane(before, j), a, b)) }
      invariant every j in i..batch { identical(lane(rows, j), lane(before, j)) }

      (x, y) = (rows[a][i], rows[b][i])
      (rows[a][i], rows[b][i]) = (if x > y { x } else { y }, if x < y { x } else { y })
    }
  }
}
