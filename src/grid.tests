import random
import ./picture { Color, color_at }
import ./plain_grid { PlainCell, PlainGrid, moved, plain_axes, plain_key }

// A key's five coordinates.
fn unpacked(key: Key) -> [Int; dimensions] {
  (a, b, c, d) = (key & 511, (key >> 9) & 511, (key >> 18) & 511, (key >> 27) & 65_535)
  [a, b, c, d, ((key >> level_shift) + a + b + c + d) / 5]
}

// The point that a cell's corners average to, in the paper's coordinates: six that add up to 0,
// where a step along an axis adds 5 to one of them and takes 1 from the others.
fn center(cell: PlainCell) -> List<F64> {
  List.filled_by(corner_count, i => {
    var total = 0
    for k, corner in cell.corners {
      total += cell.weights[k] * (6 * (corner.get(i) else 0) - corner.sum())
    }

    F64(total) / F64(whole_weight)
  })
}

test "a pixel's weight is all shared out, among corners that are a step apart" (
  radius: Radius,
  tolerance: Tolerance,
  x: ColumnOrRow,
  y: ColumnOrRow,
  color: Color,
) {
  cell = PlainGrid.new(radius, tolerance).cell(x, y, color)
  expect cell.weights.all(weight => weight >= 0) and cell.weights.sum() == whole_weight

  walk =
    List.filled_by(dimensions, k => plain_key(cell.corners[k + 1]) - plain_key(cell.corners[k]))
  expect walk.sorted() == steps[..dimensions].sorted()
}

test "distances in the lattice are those in position and color" (
  radius: Radius,
  tolerance: Tolerance,
  a: (ColumnOrRow, ColumnOrRow, Color),
  b: (ColumnOrRow, ColumnOrRow, Color),
) {
  grid = PlainGrid.new(radius, tolerance)
  (from, to) = (center(grid.cell(a.0, a.1, a.2)), center(grid.cell(b.0, b.1, b.2)))
  var in_lattice = 0.0
  for i in 0..corner_count { in_lattice += (from[i] - to[i]).powi(2) }

  var deviations = (F64(a.0 - b.0).powi(2) + F64(a.1 - b.1).powi(2)) / F64(radius * radius)
  for i in 0..3 {
    deviations += (F64(Int(a.2[i]) - b.2[i]) / F64(tolerance)).powi(2)
  }

  // The paper's scale is 6 * sqrt(2 / 3). The smallest unit is 156, so rounding it is a 0.4% error.
  expected = (24.0 * deviations).sqrt()
  expect (in_lattice.sqrt() - expected).abs() <= 0.004 * expected
}

// The coordinates only grow with each feature, so this is the largest key there is.
test "the farthest corner and its neighbors fit in a key" {
  farthest =
    plain_key(PlainGrid.new(1, 1).cell(max_side - 1, max_side - 1, [255, 255, 255]).corners[5])
  expect unpacked(farthest) == [295, 403, 473, 60_117, 70_873]
  expect unpacked(farthest + steps[dimensions]) == [296, 404, 474, 60_118, 70_874]
}

test "the sixth axis is the diagonal" { expect steps[..dimensions].sum() == steps[dimensions] }

test "each step moves a key along its own axis" {
  point = [7, 11, 13, 17, 19]
  for axis, step in steps {
    expect plain_key(point) + step == plain_key(moved(point, plain_axes[axis], 1))
  }
}

test "the units are the paper's, for every radius and tolerance" {
  for radius in 1..=1000 {
    tolerance = radius % 255 + 1
    expect Grid.new(radius, tolerance).units.map(unit => Int(unit))
      == PlainGrid.new(radius, tolerance).units[..]
  }

  // These were worked out separately, in decimal.
  expect PlainGrid.new(1, 1).units == [605_396, 349_525, 247_152, 191_443, 156_312]
}

// The batch is the last row of its column, unless that would begin above the picture.
fn check_batch(
  radius: Radius,
  tolerance: Tolerance,
  x: ColumnOrRow,
  y: ColumnOrRow,
  samples: [u8; 3 * batch],
) {
  (grid, plain) = (Grid.new(radius, tolerance), PlainGrid.new(radius, tolerance))
  var colors = [[u8(0); batch]; 3]
  for i in 0..3 * batch { colors[i % 3][i / 3] = samples[i] }

  row = min(y, max_rows - 1)
  column = grid.column(x, y - row, batch)
  coordinates = grid.locate(column, row, colors)

  // With these strides, a tag has six bits of each coordinate.
  cells = find_cells(coordinates, 0, [1, 1 << 6, 1 << 12, 1 << 18, 1 << 24, 0, 0, 0])
  weights = find_weights(coordinates)
  for i in 0..batch {
    expected = plain.cell(x + i, y, color_at(samples, i))
    for k in 0..corner_count {
      [a, b, c, d, e] = expected.corners[k]
      tag = a
        + (b << 6)
        + (c << 12)
        + ((d - column.origin[0]) << 18)
        + ((e - column.origin[1]) << 24)
      expect cells.corners[k][i] == u32.wrap(tag)
      expect cells.weights[k][i] == expected.weights[k]
      expect weights[k][i] == F32(expected.weights[k])
    }
  }
}

test "a batch has the same cells as its pixels have one at a time" (
  radius: Radius,
  tolerance: Tolerance,
  x: ColumnOrRow,
  y: ColumnOrRow,
  seed: u32,
) {
  var rng = random.new(seed), samples = [u8(0); 3 * batch]
  samples.copy_from(rng.bytes(3 * batch))
  check_batch(radius, tolerance, x, y, samples)
}

// Black at the origin is on a lattice point, where all five fractions tie.
test "so has a batch at the ends of every range" {
  (x, y) = (each(0, max_side - 1), each(0, max_side - 1))
  check_batch(each(1, 1000), each(1, 255), x, y, [each(u8(0), 255); 3 * batch])
}

// A network that sorts every list of zeros and ones sorts any list.
test "the sorting network sorts" {
  bits = each(0..32)
  var rows = [[i32(0); batch]; dimensions]
  for axis in 0..dimensions { rows[axis][0] = i32((bits >> axis) & 1) }
  sort_descending(edit rows)
  expect rows.map(row => row[0]).reversed().is_sorted()
}

test "a row's corners are between its first level and its last" (
  radius: Radius,
  tolerance: Tolerance,
  x: ColumnOrRow,
  y: ColumnOrRow,
  color: Color,
) {
  grid = Grid.new(radius, tolerance)
  for corner in PlainGrid.new(radius, tolerance).cell(x, y, color).corners {
    expect grid.first_level(y) <= level_of(plain_key(corner)) <= grid.last_level(y)
  }
}

test "the orders are all different" { expect Set.of(orders).size == 120 }
