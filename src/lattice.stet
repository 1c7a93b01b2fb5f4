// One pass of an edge-preserving blur. Each pixel is spread onto the corners of its cell, the
// corners are blurred with their neighbors, and each pixel is then read back from its own corners.
// Pixels of different colors lie far apart in the lattice, so they don't mix.
import arrays
import ./grid { Grid, Key, corner_count, steps }
import ./picture { Color, Picture, color_at }
import ./point_table { PointTable }

// The weighted sums of red, green and blue at a point, and then the sum of the weights. Splatting
// only adds whole numbers that an F64 holds exactly, so a large flat area gathers no rounding
// error.
type Sums = [F64; 4]

const no_sums: Sums = [0.0; 4]

// The sums are indexed by each point's number in the table.
type Lattice { points: PointTable, sums: List<Sums> }

pub fn smooth(edit picture: Picture, grid: Grid) {
  var lattice = splat(picture, grid)
  for step in steps { lattice.blur(step) }
  for y in 0..picture.height {
    lattice.slice_row(grid, y, edit picture.samples.chunk(y, 3 * picture.width))
  }
}

fn splat(picture: Picture, grid: Grid) -> Lattice {
  var lattice = Lattice { points: PointTable.new(), sums: [] }
  for y in 0..picture.height { lattice.splat_row(grid, y, picture.row(y)) }
  lattice
}

fn Lattice.splat_row(edit self, grid: Grid, y: Int, row: [u8]) {
  for x in 0..row.size / 3 {
    color = color_at(row, x)
    value = [F64(color[0]), F64(color[1]), F64(color[2]), 1.0]
    cell = grid.cell(x, y, color)
    for k in 0..corner_count {
      point = @points.add(cell.corners[k])
      if point == @sums.size { @sums.push(no_sums) }
      add_scaled(edit @sums[point], value, F64(cell.weights[k]))
    }
  }
}

// Blurs along one axis, by 1, 2, 1. There's no need to divide by 4, as the weights grow too.
fn Lattice.blur(edit self, step: Key) {
  @sums = List.filled_by(@sums.size, point => {
    key = @points.keys[point]
    var total = no_sums
    add_scaled(edit total, @sums[point], 2.0)
    for neighbor in [key - step, key + step] {
      if @points.find(neighbor) is some(found) { add_scaled(edit total, @sums[found], 1.0) }
    }

    total
  })
}

fn Lattice.slice_row(self, grid: Grid, y: Int, edit row: [u8]) {
  for x in 0..row.size / 3 {
    cell = grid.cell(x, y, color_at(row, x))
    var total = no_sums
    for k in 0..corner_count {
      point = @points.find(cell.corners[k]) else panic("splatting stored each pixel's corners")
      add_scaled(edit total, @sums[point], F64(cell.weights[k]))
    }

    row.chunk(x, 3).copy_from(average(total))
  }
}

inline fn add_scaled(edit total: Sums, sums: Sums, weight: F64) {
  for i in 0..4 { total[i] += sums[i] * weight }
}

inline fn average(total: Sums) -> Color {
  arrays.map([total[0], total[1], total[2]], sum => {
    u8((sum / total[3] + 0.5).to_int(0, 255) else panic("an average of samples is in their range"))
  })
}
