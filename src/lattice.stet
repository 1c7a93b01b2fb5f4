// One pass of an edge-preserving blur. Each pixel is spread onto the corners of its cell, the
// corners are blurred with their neighbors, and each pixel is then read back from its own corners.
// Pixels of different colors lie far apart in the lattice, so they don't mix.
import ./grid { Cells, Grid, Key, Place, batch, corner_count, steps, strip_of }
import ./picture { Picture, color_at }
import ./point_table { PointTable }

// The weighted sums of red, green and blue at a point, and then the sum of the weights. Splatting
// only adds whole numbers that an F64 holds exactly, so a large flat area gathers no rounding
// error.
type Sums = [F64; 4]

const no_sums: Sums = [0.0; 4]

// The lattice is a list of strips from the top of the picture down, so that cores can fill it at
// once with no locks. A point's key decides its strip, so no two strips have the same point. The
// sums are indexed by each point's number in the table.
type Strip { points: PointTable, sums: List<Sums> }

pub fn smooth(edit picture: Picture, grid: Grid) {
  var strips = splat(picture, grid)
  blur(edit strips)

  row_size = 3 * picture.width
  picture.samples.parallel_chunks(row_size, (start, edit row) => {
    slice_row(strips, grid, start / row_size, edit row)
  })
}

// The rows between two strips add to both. So the first round fills strips 0 and 1, 2 and 3 and so
// on, and the second fills 1 and 2, 3 and 4 and so on.
fn splat(picture: Picture, grid: Grid) -> List<Strip> {
  count = grid.upper_strip(picture.height - 1) + 2
  var strips = List.filled_by(count, _ => Strip { points: PointTable.new(), sums: [] })
  for round in 0..2 {
    strips[round..].parallel_chunks(2, (start, edit pair) => {
      upper = round + start
      for y in grid.first_row(upper)..min(grid.first_row(upper + 1), picture.height) {
        splat_row(edit pair, grid, y, picture.row(y))
      }
    })
  }

  strips
}

// The pair begins with the row's upper strip.
simd fn splat_row(edit pair: [Strip], grid: Grid, y: Place, row: [u8]) {
  upper = grid.upper_strip(y)
  var cells = Cells {}
  for x in 0..row.size / 3 by batch {
    pixels = row[3 * x..].first_items(3 * batch)
    grid.find_cells(x, y, padded(pixels), edit cells)
    for i in 0..min(batch, pixels.size / 3) {
      color = color_at(pixels, i)
      value = [F64(color[0]), F64(color[1]), F64(color[2]), 1.0]
      for k in 0..corner_count {
        key = cells.corners[k][i]
        pair[strip_of(key) - upper].add(key, value, cells.weights[k][i])
      }
    }
  }
}

inline fn Strip.add(edit self, key: Key, value: Sums, weight: F64) {
  point = @points.add(key)
  if point == @sums.size { @sums.push(no_sums) }
  add_scaled(edit @sums[point], value, weight)
}

// A row's last batch may be short. It's padded with black, and the extra cells are ignored.
inline fn padded(pixels: [u8]) -> [u8; 3 * batch] {
  var samples = [u8(0); 3 * batch]
  if pixels.size == 3 * batch {
    samples.copy_from(pixels)
  } else {
    samples[..pixels.size].copy_from(pixels)
  }

  samples
}

fn blur(edit strips: [Strip]) {
  var blurred = strips.map(strip => List.filled(strip.sums.size, no_sums))
  for step in steps {
    blurred.parallel_each((index, edit sums) => blur_strip(strips, index, step, edit sums))
    for index in 0..strips.size { swap(edit strips[index].sums, edit blurred[index]) }
  }
}

// Blurs along one axis, by 1, 2, 1. There's no need to divide by 4, as the weights grow too.
simd fn blur_strip(strips: [Strip], index: Int, step: Key, edit blurred: [Sums]) {
  own = strips[index]
  for point, key in own.points.keys {
    var total = no_sums
    add_scaled(edit total, own.sums[point], 2.0)
    for neighbor in [key - step, key + step] {
      strip = strips.get(strip_of(neighbor)) else continue
      found = strip.points.find(neighbor) else continue
      add_scaled(edit total, strip.sums[found], 1.0)
    }

    blurred[point] = total
  }
}

simd fn slice_row(strips: [Strip], grid: Grid, y: Place, edit row: [u8]) {
  var cells = Cells {}
  for x in 0..row.size / 3 by batch {
    edit pixels = row[3 * x..].first_items(3 * batch)
    grid.find_cells(x, y, padded(pixels), edit cells)
    for i in 0..min(batch, pixels.size / 3) {
      var total = no_sums
      for k in 0..corner_count {
        key = cells.corners[k][i]
        strip = strips[strip_of(key)]
        point = strip.points.find(key) else panic("splatting stored each pixel's corners")
        add_scaled(edit total, strip.sums[point], cells.weights[k][i])
      }

      color = average(total)
      for c in 0..3 { pixels[3 * i + c] = u8(color[c]) }
    }
  }
}

inline fn add_scaled(edit total: Sums, sums: Sums, weight: F64) {
  for i in 0..4 { total[i] = sums[i].mul_add(weight, total[i]) }
}

// Rounds to the nearest color. An average of samples is in their range, so nothing is clamped.
inline fn average(total: Sums) -> [i32; 4] {
  var color = [i32(0); 4]
  for i in 0..4 {
    color[i] = i32((total[i] / total[3] + 0.5).to_int_clamped(0, 255))
  }

  color
}
