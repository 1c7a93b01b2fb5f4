// The geometry of the permutohedral lattice (Adams, Baek and Davis, 2010): which cell a pixel is
// in, and how its weight is shared among that cell's corners.
//
// A pixel is a point in five dimensions: red, green, blue, x and y. It's measured here along five
// of the lattice's own axes, which are slanted. In those coordinates the lattice points are just
// the whole numbers, and each unit cube is cut into 120 cells, one for each order that the five
// fractions can come in. So finding a cell only takes a sort of five numbers. The coordinates are
// fixed-point, which makes a pixel's weights add up exactly.
import ./picture { max_side }

// The standard deviation of the blur across the picture, in pixels.
pub type Radius = Int where 1 <= it <= 1000

// The standard deviation of the blur across colors, in levels out of 255.
pub type Tolerance = Int where 1 <= it <= 255

pub const dimensions = 5
pub const corner_count = dimensions + 1

const fraction_bits = 20
pub const whole_weight = 1 << fraction_bits
const fraction_mask = whole_weight - 1

// A lattice point, packed so that moving along an axis is one addition. From the lowest bit up, it
// has 9 bits for each of the first three coordinates, 16 for the fourth, and then the point's
// level. The level is five times the fifth coordinate less the other four, which says how far down
// the picture the point lies, whatever its color.
pub type Key = Int

const level_shift = 43

// What a step along each axis adds to a key. The sixth axis is the diagonal of the other five.
pub const steps: [Key; corner_count] = [
  1 - (1 << level_shift),
  (1 << 9) - (1 << level_shift),
  (1 << 18) - (1 << level_shift),
  (1 << 27) - (1 << level_shift),
  5 << level_shift,
  1 + (1 << 9) + (1 << 18) + (1 << 27) + (1 << level_shift),
]

// A cell's corners are on six levels in a row, so none is farther than this from its pixel's level.
const reach = 5

// The lattice is cut across into strips of 16 levels, which is enough that a row of pixels touches
// at most two of them.
const strip_bits = 4

// The strips begin `reach` above the picture, so no corner of a pixel's cell is in a negative one.
pub inline fn strip_of(key: Key) -> Int { ((key >> level_shift) + reach) >> strip_bits }

// Cells are found for this many pixels of a row at once, one in each lane of a vector.
pub const batch = 16

type Lanes = [i32; batch]

// The corners around each pixel of a batch, and the share of its weight that each one gets. Both
// are indexed by the corner, and then by the pixel.
pub data Cells {
  corners: [[Key; batch]; corner_count] = [[0; batch]; corner_count],
  weights: [[F64; batch]; corner_count] = [[0.0; batch]; corner_count],
}

// A column or a row of a picture.
pub type Place = Int where 0 <= it < max_side

type Unit = Int where 0 < it < whole_weight

// The units say how far one level of red, green or blue, or one pixel of x or y, moves a point.
pub type Grid { pub readonly units: [Unit; dimensions] }

pub fn Grid.new(radius: Radius, tolerance: Tolerance) -> Grid {
  Grid {
    units: [
      unit(0, tolerance),
      unit(1, tolerance),
      unit(2, tolerance),
      unit(3, radius),
      unit(4, radius),
    ],
  }
}

// This is the paper's scale, at which splatting, blurring and slicing together approximate a
// Gaussian with the given standard deviation.
fn unit(dimension: Int, deviation: Int) -> Unit {
  scale = (2.0 / F64(3 * (dimension + 1) * (dimension + 2))).sqrt()
  (scale * F64(whole_weight) / F64(deviation)).round().to_int() else panic("a unit is finite")
}

// The corners of row y's cells are all in this strip or the next.
pub fn Grid.upper_strip(self, y: Place) -> Int {
  (@levels_per_row() * y) >> (fraction_bits + strip_bits)
}

// The first row whose upper strip is this one or a later one.
pub fn Grid.first_row(self, strip: Int) -> Int {
  (strip << (fraction_bits + strip_bits)).ceil_div(@levels_per_row())
}

// This is fixed-point. A row adds six units to the fifth coordinate, which a level has five times.
fn Grid.levels_per_row(self) -> Int { 5 * 6 * @units[4] }

// Finds the cells of a batch of pixels, the first of which is at x and y.
pub simd fn Grid.find_cells(self, x: Place, y: Place, samples: [u8; 3 * batch], edit cells: Cells) {
  // The whole part of x and y goes straight into the key, so that what's left fits in 32 bits.
  across = 5 * @units[3] * x
  down = @units[3] * x + 6 * @units[4] * y
  origin = (across >> fraction_bits) * steps[3] + (down >> fraction_bits) * steps[4]

  var coordinates = [[i32(0); batch]; dimensions]
  for i in 0..batch {
    red = i32(samples[3 * i]) * i32(@units[0])
    green = i32(samples[3 * i + 1]) * i32(@units[1])
    blue = i32(samples[3 * i + 2]) * i32(@units[2])
    offset = i32(i) * i32(@units[3])
    coordinates[0][i] = 2 * red
    coordinates[1][i] = red + 3 * green
    coordinates[2][i] = red + green + 4 * blue
    coordinates[3][i] = red + green + blue + 5 * offset + i32(across & fraction_mask)
    coordinates[4][i] = red + green + blue + offset + i32(down & fraction_mask)
  }

  for i in 0..batch {
    a = coordinates[0][i] >> fraction_bits
    b = coordinates[1][i] >> fraction_bits
    c = coordinates[2][i] >> fraction_bits
    d = coordinates[3][i] >> fraction_bits
    level = 5 * (coordinates[4][i] >> fraction_bits) - a - b - c - d
    cells.corners[0][i] =
      origin + Int(a + (b << 9) + (c << 18)) + (Int(d) << 27) + (Int(level) << level_shift)
  }

  // The corners are a walk across the cube, along the axis with the largest fraction first. The low
  // three bits remember each fraction's axis through the sort.
  var fractions = [[i32(0); batch]; dimensions]
  for axis in 0..dimensions {
    for i in 0..batch {
      fractions[axis][i] = ((coordinates[axis][i] & fraction_mask) << 3) | i32(axis)
    }
  }

  sort_descending(edit fractions)

  // The weights are the gaps between the fractions.
  var previous = [i32(whole_weight); batch]
  for k in 0..dimensions {
    for i in 0..batch {
      cells.weights[k][i] = F64(previous[i] - (fractions[k][i] >> 3))
      previous[i] = fractions[k][i] >> 3
    }

    for i in 0..batch {
      cells.corners[k + 1][i] = cells.corners[k][i] +% step_along(fractions[k][i] & 7)
    }
  }

  for i in 0..batch { cells.weights[dimensions][i] = F64(previous[i]) }
}

// This is `steps[axis]` for the first five axes, without a lookup that vectors couldn't do.
inline fn step_along(axis: i32) -> Key {
  if axis == 4 { steps[4] } else { Int(i32(1) <<% ((9 *% axis) & 31)) - (1 << level_shift) }
}

// Sorts each lane's five numbers, by a sorting network.
inline fn sort_descending(edit rows: [Lanes; dimensions]) {
  firsts = [0, 1, 0, 1, 0, 2, 1, 3, 2]
  seconds = [3, 4, 2, 3, 1, 4, 2, 4, 3]
  for n in 0..9 {
    (a, b) = (firsts[n], seconds[n])
    for i in 0..batch {
      (rows[a][i], rows[b][i]) = (max(rows[a][i], rows[b][i]), min(rows[a][i], rows[b][i]))
    }
  }
}
