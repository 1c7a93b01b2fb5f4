type Place = Int where 0 <= it < max_side

// A key's five coordinates.
fn unpacked(key: Key) -> [Int; dimensions] {
  (a, b, c, d) = (key & 511, (key >> 9) & 511, (key >> 18) & 511, (key >> 27) & 65_535)
  [a, b, c, d, ((key >> level_shift) + a + b + c + d) / 5]
}

// The point that a cell's corners average to, in the paper's coordinates: six that add up to 0,
// where a step along an axis adds 5 to one of them and takes 1 from the others.
fn center(cell: Cell) -> List<F64> {
  List.filled_by(corner_count, i => {
    var total = 0
    for k, corner in cell.corners {
      coordinates = unpacked(corner)
      total += cell.weights[k] * (6 * (coordinates.get(i) else 0) - coordinates.sum())
    }

    F64(total) / F64(whole_weight)
  })
}

test "a pixel's weight is all shared out, among corners that are a step apart" (
  radius: Radius,
  tolerance: Tolerance,
  x: Place,
  y: Place,
  color: Color,
) {
  cell = Grid.new(radius, tolerance).cell(x, y, color)
  expect cell.weights.all(weight => weight >= 0) and cell.weights.sum() == whole_weight

  walk = List.filled_by(dimensions, k => cell.corners[k + 1] - cell.corners[k])
  expect walk.sorted() == steps[..dimensions].sorted()
}

test "distances in the lattice are those in position and color" (
  radius: Radius,
  tolerance: Tolerance,
  a: (Place, Place, Color),
  b: (Place, Place, Color),
) {
  grid = Grid.new(radius, tolerance)
  (from, to) = (center(grid.cell(a.0, a.1, a.2)), center(grid.cell(b.0, b.1, b.2)))
  var in_lattice = 0.0
  for i in 0..corner_count { in_lattice += (from[i] - to[i]).powi(2) }

  var deviations = (F64(a.0 - b.0).powi(2) + F64(a.1 - b.1).powi(2)) / F64(radius * radius)
  for i in 0..3 {
    deviations += (F64(Int(a.2[i]) - b.2[i]) / F64(tolerance)).powi(2)
  }

  // The paper's scale is 6 * sqrt(2 / 3). The smallest unit is 156, so rounding it is a 0.4% error.
  expected = (24.0 * deviations).sqrt()
  expect (in_lattice.sqrt() - expected).abs() <= 0.004 * expected
}

// The coordinates only grow with each feature, so this is the largest key there is.
test "the farthest corner and its neighbors fit in a key" {
  farthest = Grid.new(1, 1).cell(max_side - 1, max_side - 1, [255, 255, 255]).corners[dimensions]
  expect unpacked(farthest) == [295, 403, 473, 60_117, 70_873]
  expect unpacked(farthest + steps[dimensions]) == [296, 404, 474, 60_118, 70_874]
}

test "the sixth axis is the diagonal" { expect steps[..dimensions].sum() == steps[dimensions] }
