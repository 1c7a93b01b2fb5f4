import random
import ./picture { Color, color_at }
import ./plain_grid { PlainCell, plain_cell }

// A key's five coordinates.
fn unpacked(key: Key) -> [Int; dimensions] {
  (a, b, c, d) = (key & 511, (key >> 9) & 511, (key >> 18) & 511, (key >> 27) & 65_535)
  [a, b, c, d, ((key >> level_shift) + a + b + c + d) / 5]
}

// The point that a cell's corners average to, in the paper's coordinates: six that add up to 0,
// where a step along an axis adds 5 to one of them and takes 1 from the others.
fn center(cell: PlainCell) -> List<F64> {
  List.filled_by(corner_count, i => {
    var total = 0
    for k, corner in cell.corners {
      coordinates = unpacked(corner)
      total += cell.weights[k] * (6 * (coordinates.get(i) else 0) - coordinates.sum())
    }

    F64(total) / F64(whole_weight)
  })
}

test "a pixel's weight is all shared out, among corners that are a step apart" (
  radius: Radius,
  tolerance: Tolerance,
  x: Place,
  y: Place,
  color: Color,
) {
  cell = plain_cell(Grid.new(radius, tolerance), x, y, color)
  expect cell.weights.all(weight => weight >= 0) and cell.weights.sum() == whole_weight

  walk = List.filled_by(dimensions, k => cell.corners[k + 1] - cell.corners[k])
  expect walk.sorted() == steps[..dimensions].sorted()
}

test "distances in the lattice are those in position and color" (
  radius: Radius,
  tolerance: Tolerance,
  a: (Place, Place, Color),
  b: (Place, Place, Color),
) {
  grid = Grid.new(radius, tolerance)
  (from, to) = (center(plain_cell(grid, a.0, a.1, a.2)), center(plain_cell(grid, b.0, b.1, b.2)))
  var in_lattice = 0.0
  for i in 0..corner_count { in_lattice += (from[i] - to[i]).powi(2) }

  var deviations = (F64(a.0 - b.0).powi(2) + F64(a.1 - b.1).powi(2)) / F64(radius * radius)
  for i in 0..3 {
    deviations += (F64(Int(a.2[i]) - b.2[i]) / F64(tolerance)).powi(2)
  }

  // The paper's scale is 6 * sqrt(2 / 3). The smallest unit is 156, so rounding it is a 0.4% error.
  expected = (24.0 * deviations).sqrt()
  expect (in_lattice.sqrt() - expected).abs() <= 0.004 * expected
}

// The coordinates only grow with each feature, so this is the largest key there is.
test "the farthest corner and its neighbors fit in a key" {
  farthest =
    plain_cell(Grid.new(1, 1), max_side - 1, max_side - 1, [255, 255, 255]).corners[dimensions]
  expect unpacked(farthest) == [295, 403, 473, 60_117, 70_873]
  expect unpacked(farthest + steps[dimensions]) == [296, 404, 474, 60_118, 70_874]
}

test "the sixth axis is the diagonal" { expect steps[..dimensions].sum() == steps[dimensions] }

// The batch is the last row of its column, unless that would begin above the picture.
fn check_batch(grid: Grid, x: Place, y: Place, samples: [u8; 3 * batch]) {
  var colors = [[u8(0); batch]; 3]
  for i in 0..3 * batch { colors[i % 3][i / 3] = samples[i] }

  row = min(y, max_rows - 1)
  column = grid.column(x, y - row, batch)
  coordinates = grid.locate(column, row, colors)

  // With these strides, a tag has six bits of each coordinate.
  cells = find_cells(coordinates, 0, [1, 1 << 6, 1 << 12, 1 << 18, 1 << 24, 0, 0, 0])
  weights = find_weights(coordinates)
  for i in 0..batch {
    expected = plain_cell(grid, x + i, y, color_at(samples, i))
    for k in 0..corner_count {
      [a, b, c, d, e] = unpacked(expected.corners[k])
      tag = a
        + (b << 6)
        + (c << 12)
        + ((d - column.origin[0]) << 18)
        + ((e - column.origin[1]) << 24)
      expect cells.corners[k][i] == u32.wrap(tag)
      expect cells.weights[k][i] == expected.weights[k]
      expect weights[k][i] == F32(expected.weights[k])
    }
  }
}

test "a batch has the same cells as its pixels have one at a time" (
  radius: Radius,
  tolerance: Tolerance,
  x: Place,
  y: Place,
  seed: u32,
) {
  var rng = random.new(seed), samples = [u8(0); 3 * batch]
  samples.copy_from(rng.bytes(3 * batch))
  check_batch(Grid.new(radius, tolerance), x, y, samples)
}

// Black at the origin is on a lattice point, where all five fractions tie.
test "so has a batch at the ends of every range" {
  grid = Grid.new(each(1, 1000), each(1, 255))
  check_batch(grid, each(0, max_side - 1), each(0, max_side - 1), [each(u8(0), 255); 3 * batch])
}

// A network that sorts every list of zeros and ones sorts any list.
test "the sorting network sorts" {
  bits = each(0..32)
  var rows = [[i32(0); batch]; dimensions]
  for axis in 0..dimensions { rows[axis][0] = i32((bits >> axis) & 1) }
  sort_descending(edit rows)
  expect rows.map(row => row[0]).reversed().is_sorted()
}

test "a row's corners are between its first level and its last" (
  radius: Radius,
  tolerance: Tolerance,
  x: Place,
  y: Place,
  color: Color,
) {
  grid = Grid.new(radius, tolerance)
  for key in plain_cell(grid, x, y, color).corners {
    expect grid.first_level(y) <= level_of(key) <= grid.last_level(y)
  }
}

test "the orders are all different" { expect Set.of(orders).size == 120 }
