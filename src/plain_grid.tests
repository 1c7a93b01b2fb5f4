// The plain way to find a cell, one pixel at a time.
import ./grid { Grid, Key, corner_count, dimensions, steps, whole_weight }
import ./picture { Color }

// The corners around a pixel, and the share of its weight that each one gets.
pub data PlainCell { corners: [Key; corner_count], weights: [Int; corner_count] }

pub fn plain_cell(grid: Grid, x: Int, y: Int, color: Color) -> PlainCell {
  features = [Int(color[0]), Int(color[1]), Int(color[2]), x, y]
  var key = 0, earlier = 0, fractions = [0; dimensions]
  for axis in 0..dimensions {
    scaled = features[axis] * grid.units[axis]
    coordinate = earlier + (axis + 2) * scaled
    earlier += scaled
    key += coordinate / whole_weight * steps[axis]

    // The low bits remember the axis through the sort.
    fractions[axis] = (coordinate % whole_weight) * 8 + axis
  }

  // The corners are a walk across the cube, along the axis with the largest fraction first.
  fractions.sort()
  var cell = PlainCell { corners: [key; corner_count], weights: [whole_weight; corner_count] }
  for k in 0..dimensions {
    largest = fractions[dimensions - 1 - k]
    cell.corners[k + 1] = cell.corners[k] + steps[largest % 8]
    cell.weights[k + 1] = largest / 8
    cell.weights[k] -= largest / 8
  }

  cell
}
