// The geometry of the permutohedral lattice (Adams, Baek and Davis, 2010): which cell a pixel is
// in, and how its weight is shared among that cell's corners.
//
// A pixel is a point in five dimensions: red, green, blue, x and y. It's measured here along five
// of the lattice's own axes, which are slanted. In those coordinates the lattice points are just
// the whole numbers, and each unit cube is cut into 120 cells, one for each order that the five
// fractions can come in. So finding a cell only takes a sort of five numbers. The coordinates are
// fixed-point, which makes a pixel's weights add up exactly.
import ./picture { Color, max_side }

// The standard deviation of the blur across the picture, in pixels.
pub type Radius = Int where 1 <= it <= 1000

// The standard deviation of the blur across colors, in levels out of 255.
pub type Tolerance = Int where 1 <= it <= 255

pub const dimensions = 5
pub const corner_count = dimensions + 1

const fraction_bits = 20
pub const whole_weight = 1 << fraction_bits

// A lattice point, packed so that moving along an axis is one addition. From the lowest bit up, it
// has 9 bits for each of the first three coordinates, 16 for the fourth, and then the point's
// level. The level is five times the fifth coordinate less the other four, which says how far down
// the picture the point lies, whatever its color.
pub type Key = Int

const level_shift = 43

// What a step along each axis adds to a key. The sixth axis is the diagonal of the other five.
pub const steps: [Key; corner_count] = [
  1 - (1 << level_shift),
  (1 << 9) - (1 << level_shift),
  (1 << 18) - (1 << level_shift),
  (1 << 27) - (1 << level_shift),
  5 << level_shift,
  1 + (1 << 9) + (1 << 18) + (1 << 27) + (1 << level_shift),
]

// The corners around a pixel, and the share of its weight that each one gets.
pub data Cell { corners: [Key; corner_count], weights: [Int; corner_count] }

type Unit = Int where 0 < it < whole_weight

// The units say how far one level of red, green or blue, or one pixel of x or y, moves a point.
pub type Grid { units: [Unit; dimensions] }

pub fn Grid.new(radius: Radius, tolerance: Tolerance) -> Grid {
  Grid {
    units: [
      unit(0, tolerance),
      unit(1, tolerance),
      unit(2, tolerance),
      unit(3, radius),
      unit(4, radius),
    ],
  }
}

// This is the paper's scale, at which splatting, blurring and slicing together approximate a
// Gaussian with the given standard deviation.
fn unit(dimension: Int, deviation: Int) -> Unit {
  scale = (2.0 / F64(3 * (dimension + 1) * (dimension + 2))).sqrt()
  (scale * F64(whole_weight) / F64(deviation)).round().to_int() else panic("a unit is finite")
}

pub fn Grid.cell(self, x: Int, y: Int, color: Color) -> Cell {
  require 0 <= x < max_side, 0 <= y < max_side

  features = [Int(color[0]), Int(color[1]), Int(color[2]), x, y]
  var key = 0, earlier = 0, fractions = [0; dimensions]
  for axis in 0..dimensions {
    scaled = features[axis] * @units[axis]
    coordinate = earlier + (axis + 2) * scaled
    earlier += scaled
    key += (coordinate >> fraction_bits) * steps[axis]

    // The low bits remember the axis through the sort.
    fractions[axis] = (coordinate % whole_weight) * 8 + axis
  }

  // The corners are a walk across the cube, along the axis with the largest fraction first.
  fractions.sort()
  var cell = Cell { corners: [key; corner_count], weights: [whole_weight; corner_count] }
  for k in 0..dimensions {
    largest = fractions[dimensions - 1 - k]
    cell.corners[k + 1] = cell.corners[k] + steps[largest % 8]
    cell.weights[k + 1] = largest / 8
    cell.weights[k] -= largest / 8
  }

  cell
}
