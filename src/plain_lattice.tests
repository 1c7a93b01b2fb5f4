// The plain lattice, in a Map and with exact arithmetic. It goes by coordinates, and knows nothing
// of keys, levels, tags or bands.
import ./drawings { color_by, draw }
import ./picture { Picture, color_at }
import ./plain_grid { PlainGrid, PlainPoint, moved, plain_axes }

pub fn plain_splat(picture: Picture, grid: PlainGrid) -> Map<PlainPoint, [i128; 4]> {
  var points = Map<PlainPoint, [i128; 4]>()
  for pixel in 0..picture.width * picture.height {
    color = color_at(picture.samples, pixel)
    cell = grid.cell(pixel % picture.width, pixel / picture.width, color)
    for k, corner in cell.corners {
      edit sums = points.get_or_insert(corner, [0; 4])
      for i in 0..3 { sums[i] += cell.weights[k] * color[i] }
      sums[3] += cell.weights[k]
    }
  }

  points
}

pub fn plain_smooth(picture: Picture, radius: Int, tolerance: Int, passes: Int = 1) -> Picture {
  var smoothed = picture
  for _ in 0..passes {
    smoothed = plain_pass(smoothed, PlainGrid.new(radius, tolerance))
  }

  smoothed
}

fn plain_pass(picture: Picture, grid: PlainGrid) -> Picture {
  var points = plain_splat(picture, grid)
  for axis in plain_axes {
    before = copy points
    for point, own in before {
      edit total = points.get(point) else panic("it's a copy")
      for i in 0..4 { total[i] += own[i] }
      for side in [-1, 1] {
        sums = before.get(moved(point, axis, side)) else continue
        for i in 0..4 { total[i] += sums[i] }
      }
    }
  }

  draw(picture.width, picture.height, (x, y) => {
    cell = grid.cell(x, y, color_at(picture.row(y), x))
    var total = [i128(0); 4]
    for k, corner in cell.corners {
      sums = points.get(corner) else panic("it was splatted")
      for i in 0..4 { total[i] += sums[i] * cell.weights[k] }
    }

    color_by(i => u8((2 * total[i] + total[3]) / (2 * total[3])))
  })
}
