import ./drawings { SmallSide, color_by, differences, draw, roof, with_grain }
import ./grid { Grid, Radius, Tolerance, max_rows }
import ./picture { Color, Picture, color_at }
import ./plain_grid { PlainGrid, plain_key }
import ./plain_lattice { plain_smooth, plain_splat }
import ./smoother { Smoother }

fn bands(picture: Picture, rows: Int) -> List<List<Tile>> {
  chunks = picture.samples.chunks(3 * picture.width * rows).list()
  List.filled_by(chunks.size, n => tile.cut_band(chunks[n], picture.width, n * rows))
}

fn smoothed(picture: Picture, grid: Grid, passes: Int = 1, rows: Int = 64) -> Picture {
  var smoother = Smoother.new(picture.height, grid, passes, rows), samples = List<u8>()
  var unread = bands(picture, smoother.band_rows()).reversed()
  while samples.size < picture.samples.size {
    if smoother.step(unread.pop()) is some(tiles) {
      samples.append(tile.join_band(tiles, picture.width))
    }
  }

  Picture { width: picture.width, height: picture.height, samples }
}

fn check_against_plain(photo: Picture, radius: Radius, tolerance: Tolerance) {
  expect smoothed(photo, Grid.new(radius, tolerance)) == plain_smooth(photo, radius, tolerance)
}

// The filter that the lattice approximates: every pixel weighs every other by a Gaussian.
fn bilateral(picture: Picture, radius: Int, tolerance: Int) -> Picture {
  draw(picture.width, picture.height, (x, y) => {
    own = color_at(picture.row(y), x)
    var total = [0.0; 3], weights = 0.0
    for pixel in 0..picture.width * picture.height {
      color = color_at(picture.samples, pixel)
      (dx, dy) = (pixel % picture.width - x, pixel / picture.width - y)
      var squared = F64(dx * dx + dy * dy) / F64(radius * radius)
      for i in 0..3 {
        squared += (F64(Int(color[i]) - own[i]) / F64(tolerance)).powi(2)
      }

      weight = (-squared / 2.0).exp()
      weights += weight
      for i in 0..3 { total[i] += weight * F64(color[i]) }
    }

    color_by(i => u8((total[i] / weights).round().to_int_clamped(0, 255)))
  })
}

test "a solid color comes back unchanged" (
  width: SmallSide,
  height: SmallSide,
  color: Color,
  radius: Radius,
  tolerance: Tolerance,
) {
  solid = draw(width, height, (_, _) => color)
  expect smoothed(solid, Grid.new(radius, tolerance)) == solid
}

test "it matches the plain lattice" (
  width: SmallSide,
  height: SmallSide,
  grain: u8,
  radius: SmallSide,
  tolerance: Tolerance,
) {
  photo = with_grain(roof(width, height), grain)
  check_against_plain(photo, radius, tolerance)
}

test "it matches the plain lattice on a picture of many levels" {
  photo = with_grain(roof(19, each(57, 60, 70)), 30)
  check_against_plain(photo, each(1, 2, 5), 20)
}

test "it matches the plain lattice across tiles" {
  photo = with_grain(roof(tile.max_width + each(1, 16), 3), 10)
  check_against_plain(photo, each(2, 40), 20)
}

// With a radius of 1 the tags' window is a single batch wide. With 9, the cache fills up first.
test "it matches the plain lattice where a tile takes several patches" {
  noise = with_grain(draw(40, 30, (_, _) => [128, 128, 128]), 127)
  (radius, tolerance) = (each(1, 9), each(1, 4))
  tagger = Tagger.new(Grid.new(radius, tolerance), 64)
  expect patch.splat(bands(noise, tagger.rows)[0][0], tagger).size > 1
  check_against_plain(noise, radius, tolerance)
}

// How each patch of a picture's first tile was splatted.
fn ways(picture: Picture, grid: Grid) -> List<Text> {
  tagger = Tagger.new(grid, 64)
  patches = patch.splat(bands(picture, tagger.rows)[0][0], tagger)
  patches.map(patch => if patch.pixels is :cells(_, _) { "by cell" } else { "by pixel" })
}

test "a flat area goes by cell from a radius of 15" {
  solid = draw(17, 2, (_, _) => [90, 50, 40])
  expect ways(solid, Grid.new(14, 20)) == ["by pixel"]
  expect ways(solid, Grid.new(15, 20)) == ["by cell"]
}

// Each of red, green and blue takes every value.
test "any solid color comes back unchanged, by pixel and by cell" {
  set_time_limit(120s)
  (radius, way) = each((5, "by pixel"), (200, "by cell"))
  grid = Grid.new(radius, 20)
  for value in 0..256 {
    solid = draw(17, 2, (_, _) => [u8(value), u8(255 - value), u8(value * 101 % 256)])
    expect ways(solid, grid) == [way]
    expect smoothed(solid, grid) == solid
  }
}

test "it matches the plain lattice where it goes by cell" (
  width: SmallSide,
  height: SmallSide,
  grain: SmallSide,
  radius: Radius,
  tolerance: Tolerance,
) {
  photo = with_grain(roof(2 * width, height), u8(grain - 1))
  check_against_plain(photo, max(radius, 16), tolerance)
}

test "it goes by pixel through a busy stretch, and by cell on either side" {
  noise = with_grain(draw(200, 12, (_, _) => [128, 128, 128]), 60)
  photo = draw(200, 12, (x, y) => if 32 <= x < 64 {
    color_at(noise.row(y), x)
  } else {
    [u8(x / 50), 0, u8(y / 8)]
  })

  expect ways(photo, Grid.new(300, 20)) == ["by cell", "by pixel", "by cell"]
  check_against_plain(photo, 300, 20)
}

test "it matches the plain lattice where a flat tile has too many cells for one patch" {
  set_time_limit(120s)
  photo = draw(500, 24, (x, y) => [u8(x / 2), 90, u8(200 + y / 6)])
  expect ways(photo, Grid.new(20, 20)).starts_with(["by cell", "by cell"])
  check_against_plain(photo, 20, 20)
}

test "it stores just the corners that pixels touch, once each" (
  width: SmallSide,
  height: SmallSide,
  grain: u8,
  radius: SmallSide,
  tolerance: Tolerance,
) {
  photo = with_grain(roof(width, height), grain)
  scaled = radius * each(1, 16)
  tagger = Tagger.new(Grid.new(scaled, tolerance), 7)
  var lattice = Lattice.new(tagger, height)
  for tiles in bands(photo, tagger.rows) { lattice.splat(tiles) }

  stored = lattice.levels.flat_map(level => copy level.points.keys)
  touched = plain_splat(photo, PlainGrid.new(scaled, tolerance)).keys()
  expect stored.sorted() == touched.map(plain_key).sorted()
  expect lattice.levels.all(level => level.sums[0].size == level.points.keys.size + 1)
}

test "passes that overlap give the same as one after another" (
  width: SmallSide,
  height: SmallSide,
  grain: u8,
  radius: SmallSide,
  rows: SmallSide,
) {
  photo = with_grain(roof(width / 4 + 1, 2 * height), grain)
  expect smoothed(photo, Grid.new(radius / 4 + 1, 20), 3, rows)
    == plain_smooth(photo, radius / 4 + 1, 20, 3)
}

test "however tall the picture is, it only holds the levels near one band" {
  photo = roof(2, 400)
  tagger = Tagger.new(Grid.new(4, 20), 8)
  var lattice = Lattice.new(tagger, photo.height)
  for tiles in bands(photo, tagger.rows) {
    lattice.add(tiles)
    expect lattice.levels.size <= 60 and lattice.waiting.size <= 4

    // Once the blur has gone by, a level keeps only its last sums.
    for level in lattice.levels {
      if lattice.tagger.grid.first_level(0) <= level.number < lattice.blurred[corner_count] - 5 {
        expect level.sums[..corner_count].all(sums => sums.is_empty())
        expect level.links.all(link => link.up.is_empty() and link.down.is_empty())
      }
    }

    _ = lattice.next()
  }
}

// The last case blends across the edge. There it shows that the lattice's kernel isn't quite a
// Gaussian, and that no blur passes through the points that aren't stored.
test "it's close to a true bilateral filter" {
  photo = with_grain(roof(24, 24), 20)
  (radius, tolerance, mean_error) = each((2, 40, 0.6), (4, 20, 0.6), (8, 30, 0.6), (3, 150, 2.5))
  errors =
    differences(smoothed(photo, Grid.new(radius, tolerance)), bilateral(photo, radius, tolerance))
  expect F64(errors.sum()) / F64(errors.size) < mean_error
}

test "grain is smoothed away, and no pixel takes color from across an edge" {
  clean = roof(48, 32)
  errors = differences(smoothed(with_grain(clean, 12), Grid.new(8, 20)), clean)
  expect errors.all(error => error <= 4)
}

test "a line one pixel wide is left as it is" {
  wires = draw(30, 30, (x, y) => if x == 7 or x == y { [20, 20, 20] } else { [200, 200, 200] })
  expect smoothed(wires, Grid.new(8, 20)) == wires
}

test "a whole number of the best bands covers the rows that reach a pixel" (radius: Radius) {
  grid = Grid.new(radius, 20)
  rows = smoother.best_rows(grid)
  expect 16 <= rows <= max_rows
  expect grid.first_level(grid.rows_reached()) - total_climb > grid.last_level(0)
  expect rows == 16 or grid.rows_reached().round_up(rows) - grid.rows_reached() < rows * 2 / 3
}
