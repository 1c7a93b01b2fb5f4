// A rectangle of the picture, which is one core's job. It's stored a column of batches at a time,
// in the order that the smoothing visits it.
import ./grid { Colors, Column, Grid, ColumnOrRow, batch, max_rows }
import ./picture { Side }

pub const max_width = 32 * batch

pub data Tile {
  x: ColumnOrRow,
  y: ColumnOrRow,
  width: Side,
  height: Int where 1 <= it <= max_rows,
  batches: List<Colors>,
} where width <= max_width, batches.size == (width + batch - 1) / batch * height

// Whether the tiles lie side by side across the picture from row y down, and have just these
// samples.
pub spec fn is_band(tiles: [Tile], samples: [u8], width: Side, y: Int) -> Bool {
  tiles.size == (width + max_width - 1) / max_width and every n, tile in tiles {
    tile.x == n * max_width
      and tile.y == y
      and tile.width == min(width - tile.x, max_width)
      and samples.size == 3 * width * tile.height
      and tile.is_cut_from(samples, width)
  }
}

// Whether the tile has the pixels of some whole rows of a picture, from its own x on.
spec fn Tile.is_cut_from(self, rows: [u8], picture_width: Int) -> Bool {
  every column in 0..(@width + batch - 1) / batch {
    every row in 0..@height {
      @batches.get(column * @height + row) is some(colors)
        and is_batch(colors, rows, picture_width, @x + batch * column, row)
    }
  }
}

// Lanes that are beyond the picture have its last pixel.
spec fn is_batch(colors: Colors, rows: [u8], picture_width: Int, left: Int, row: Int) -> Bool {
  every i in 0..batch {
    every c in 0..3 {
      rows.get(3 * (row * picture_width + min(left + i, picture_width - 1)) + c) == colors[c][i]
    }
  }
}

// A band is some whole rows of a picture, the first of which is row y.
pub fn cut_band(samples: [u8], width: Side, y: ColumnOrRow) -> List<Tile> {
  require samples.size % (3 * width) == 0, 1 <= samples.size / (3 * width) <= max_rows
  claim never panics
  claim is_band(result, samples, width, y)

  List.filled_by(width.ceil_div(max_width), n => Tile.cut(samples, width, n * max_width, y))
}

pub fn join_band(tiles: [Tile], width: Side) -> List<u8> {
  var samples = List.filled(3 * width * tiles[0].height, u8(0))
  for row in 0..tiles[0].height {
    for tile in tiles { tile.paste_row(row, edit samples.chunk(row, 3 * width)) }
  }

  samples
}

// Copies a tile out of some whole rows of a picture, the first of which is row y.
simd fn Tile.cut(rows: [u8], picture_width: Side, x: ColumnOrRow, y: ColumnOrRow) -> Tile {
  require x < picture_width, 1 <= rows.size / (3 * picture_width) <= max_rows
  claim never panics
  claim result.x == x and result.y == y and result.width == min(picture_width - x, max_width)
  claim result.height == rows.size / (3 * picture_width)
  claim result.is_cut_from(rows, picture_width)

  width = min(picture_width - x, max_width)
  height = rows.size / (3 * picture_width)
  var batches = List<Colors>()
  batches.reserve_exact(width.ceil_div(batch) * height)
  for column in 0..width.ceil_div(batch) {
    invariant batches.size == column * height
    invariant every done in 0..column {
      every row in 0..height {
        is_batch(batches[done * height + row], rows, picture_width, x + batch * done, row)
      }
    }

    left = x + batch * column
    spec before = batches
    for row in 0..height {
      invariant batches.size == column * height + row and before.is_prefix_of(batches)
      invariant every above in 0..row {
        is_batch(batches[column * height + above], rows, picture_width, left, above)
      }

      start = 3 * (row * picture_width + left)
      if left + batch <= picture_width {
        rows.prefetch(start + 6 * batch)
        batches.push(separated(rows[start..start + 3 * batch]))
      } else {
        batches.push(padded(rows[start..start + 3 * (picture_width - left)]))
      }
    }
  }

  Tile { x, y, width, height, batches }
}

inline fn separated(samples: [u8]) -> Colors {
  require samples.size == 3 * batch
  claim every i in 0..batch {
    every c in 0..3 { result[c][i] == samples[3 * i + c] }
  }

  var colors = [[u8(0); batch]; 3]
  for c in 0..3 {
    for i in 0..batch { colors[c][i] = samples[3 * i + c] }
  }

  colors
}

// The spare lanes repeat the last pixel, so that they touch no corners of their own.
fn padded(samples: [u8]) -> Colors {
  require samples.size >= 3
  claim every i in 0..batch {
    every c in 0..3 { result[c][i] == samples[min(3 * i, samples.size - 3) + c] }
  }

  var colors = [[u8(0); batch]; 3]
  for c in 0..3 {
    for i in 0..batch { colors[c][i] = samples[min(3 * i, samples.size - 3) + c] }
  }

  colors
}

// Copies one of the tile's rows to its place in a whole row of the picture.
simd fn Tile.paste_row(self, row: Size, edit picture_row: [u8]) {
  edit samples = picture_row[3 * @x..3 * (@x + @width)]
  for column in 0..@width / batch {
    @batches.prefetch(column * @height + row + 2)
    colors = @batches[column * @height + row]
    edit pixels = samples.chunk(column, 3 * batch)
    for i in 0..batch {
      for c in 0..3 { pixels[3 * i + c] = colors[c][i] }
    }
  }

  for x in @width / batch * batch..@width {
    for c in 0..3 {
      samples[3 * x + c] = @batches[x / batch * @height + row][c][x % batch]
    }
  }
}

// The hot loops each do one short job for a run of batches, which keeps the processor busier than
// one long loop would.
pub const max_run = 16

// `size` batches below one another, from number `first` on. They begin at x and y within their
// tile, and have `width` lanes that aren't spare.
pub data Run {
  first: Size,
  size: Int where 1 <= it <= max_run,
  x: Int where 0 <= it < max_width,
  y: Int where 0 <= it < max_rows,
  width: Int where 1 <= it <= batch,
} where y + size <= max_rows

// The number of the first batch in the column after this batch's.
pub fn Tile.column_end(self, number: Size) -> Size { (number / @height + 1) * @height }

// The longest run that begins at batch `first`, and doesn't go beyond `end`.
pub fn Tile.run(self, first: Size, end: Size) -> Run {
  (x, y) = (first / @height * batch, first % @height)
  Run {
    first,
    size: min(min(max_run, @height - y), end - first),
    x,
    y,
    width: min(@width - x, batch),
  }
}

pub inline fn Tile.column(self, grid: Grid, run: Run) -> Column {
  grid.column(@x + run.x, @y, run.width)
}
