// The plain way to find a cell, one pixel at a time. It takes nothing from src/grid.stet, so that a
// slip there can't change both.
import ./picture { Color }

// A lattice point's five coordinates.
pub type PlainPoint = [Int; 5]

pub const plain_whole = 1_048_576

// The six axes: one for each coordinate, and then their diagonal.
pub const plain_axes: [PlainPoint; 6] = [
  [1, 0, 0, 0, 0],
  [0, 1, 0, 0, 0],
  [0, 0, 1, 0, 0],
  [0, 0, 0, 1, 0],
  [0, 0, 0, 0, 1],
  [1, 1, 1, 1, 1],
]

pub fn moved(point: PlainPoint, axis: PlainPoint, times: Int) -> PlainPoint {
  var to = point
  for i in 0..5 { to[i] += times * axis[i] }
  to
}

// The key that the real lattice should have for a point, by the layout that `Key` describes.
pub fn plain_key(point: PlainPoint) -> Int {
  [a, b, c, d, e] = point
  a + 512 * (b + 512 * (c + 512 * (d + 65_536 * (5 * e - a - b - c - d))))
}

pub type PlainGrid { pub readonly units: [Int; 5] }

// The paper scales feature n, counting from 1, by sqrt(2 / 3) / sqrt(n * (n + 1)).
pub fn PlainGrid.new(radius: Int, tolerance: Int) -> PlainGrid {
  var units = [tolerance, tolerance, tolerance, radius, radius]
  for n in 1..=5 {
    scale = F64(2.0 / 3.0).sqrt() / F64(n * (n + 1)).sqrt()
    units[n - 1] = (F64(plain_whole) * scale / F64(units[n - 1]) + 0.5).floor().to_int()
      else panic("it's finite")
  }

  PlainGrid { units }
}

// The corners around a pixel, and the share of its weight that each one gets.
pub data PlainCell { corners: [PlainPoint; 6], weights: [Int; 6] }

pub fn PlainGrid.cell(self, x: Int, y: Int, color: Color) -> PlainCell {
  features = [Int(color[0]), Int(color[1]), Int(color[2]), x, y]
  var first = [0; 5], earlier = 0, fractions = [0; 5]
  for axis in 0..5 {
    scaled = features[axis] * @units[axis]
    coordinate = earlier + (axis + 2) * scaled
    earlier += scaled
    first[axis] = coordinate / plain_whole

    // The low bits remember the axis through the sort.
    fractions[axis] = (coordinate % plain_whole) * 8 + axis
  }

  // The corners are a walk across the cube, along the axis with the largest fraction first.
  fractions.sort()
  var cell = PlainCell { corners: [first; 6], weights: [plain_whole; 6] }
  for k in 0..5 {
    largest = fractions[4 - k]
    cell.corners[k + 1] = moved(cell.corners[k], plain_axes[largest % 8], 1)
    cell.weights[k + 1] = largest / 8
    cell.weights[k] -= largest / 8
  }

  cell
}
