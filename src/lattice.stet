// One pass of an edge-preserving blur. Each pixel is spread onto the corners of its cell, the
// corners are blurred with their neighbors, and each pixel is then read back from its own corners.
// Pixels of different colors lie far apart in the lattice, so they don't mix.
import ./grid { Cells, Grid, Key, Place, batch, corner_count, steps }
import ./picture { Picture, color_at }
import ./point_table { PointTable }

// The weighted sums of red, green and blue at a point, and then the sum of the weights. Splatting
// only adds whole numbers that an F64 holds exactly, so a large flat area gathers no rounding
// error.
type Sums = [F64; 4]

const no_sums: Sums = [0.0; 4]

// The sums are indexed by each point's number in the table.
type Lattice { points: PointTable, sums: List<Sums> }

pub fn smooth(edit picture: Picture, grid: Grid) {
  var lattice = splat(picture, grid)
  for step in steps { lattice.blur(step) }
  for y in 0..picture.height {
    lattice.slice_row(grid, y, edit picture.samples.chunk(y, 3 * picture.width))
  }
}

fn splat(picture: Picture, grid: Grid) -> Lattice {
  var lattice = Lattice { points: PointTable.new(), sums: [] }
  for y in 0..picture.height { lattice.splat_row(grid, y, picture.row(y)) }
  lattice
}

simd fn Lattice.splat_row(edit self, grid: Grid, y: Place, row: [u8]) {
  var cells = Cells {}
  for x in 0..row.size / 3 by batch {
    pixels = row[3 * x..].first_items(3 * batch)
    grid.find_cells(x, y, padded(pixels), edit cells)
    for i in 0..min(batch, pixels.size / 3) {
      color = color_at(pixels, i)
      value = [F64(color[0]), F64(color[1]), F64(color[2]), 1.0]
      for k in 0..corner_count {
        point = @points.add(cells.corners[k][i])
        if point == @sums.size { @sums.push(no_sums) }
        add_scaled(edit @sums[point], value, cells.weights[k][i])
      }
    }
  }
}

// A row's last batch may be short. It's padded with black, and the extra cells are ignored.
inline fn padded(pixels: [u8]) -> [u8; 3 * batch] {
  var samples = [u8(0); 3 * batch]
  if pixels.size == 3 * batch {
    samples.copy_from(pixels)
  } else {
    samples[..pixels.size].copy_from(pixels)
  }

  samples
}

// Blurs along one axis, by 1, 2, 1. There's no need to divide by 4, as the weights grow too.
fn Lattice.blur(edit self, step: Key) {
  @sums = List.filled_by(@sums.size, point => {
    key = @points.keys[point]
    var total = no_sums
    add_scaled(edit total, @sums[point], 2.0)
    for neighbor in [key - step, key + step] {
      if @points.find(neighbor) is some(found) { add_scaled(edit total, @sums[found], 1.0) }
    }

    total
  })
}

simd fn Lattice.slice_row(self, grid: Grid, y: Place, edit row: [u8]) {
  var cells = Cells {}
  for x in 0..row.size / 3 by batch {
    edit pixels = row[3 * x..].first_items(3 * batch)
    grid.find_cells(x, y, padded(pixels), edit cells)
    for i in 0..min(batch, pixels.size / 3) {
      var total = no_sums
      for k in 0..corner_count {
        point =
          @points.find(cells.corners[k][i]) else panic("splatting stored each pixel's corners")
        add_scaled(edit total, @sums[point], cells.weights[k][i])
      }

      color = average(total)
      for c in 0..3 { pixels[3 * i + c] = u8(color[c]) }
    }
  }
}

inline fn add_scaled(edit total: Sums, sums: Sums, weight: F64) {
  for i in 0..4 { total[i] = sums[i].mul_add(weight, total[i]) }
}

// Rounds to the nearest color. An average of samples is in their range, so nothing is clamped.
inline fn average(total: Sums) -> [i32; 4] {
  var color = [i32(0); 4]
  for i in 0..4 {
    color[i] = i32((total[i] / total[3] + 0.5).to_int_clamped(0, 255))
  }

  color
}
