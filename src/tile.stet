// A rectangle of the picture, which is one core's job. It's stored a column of batches at a time,
// in the order that the smoothing visits it.
import ./grid { Colors, Column, Grid, Place, batch, max_rows }
import ./picture { Side }

pub const max_width = 32 * batch

pub data Tile {
  x: Place,
  y: Place,
  width: Side,
  height: Int where 1 <= it <= max_rows,
  batches: List<Colors>,
}

// A band is some whole rows of a picture, the first of which is row y.
pub fn cut_band(samples: [u8], width: Side, y: Place) -> List<Tile> {
  List.filled_by(width.ceil_div(max_width), n => Tile.cut(samples, width, n * max_width, y))
}

pub fn join_band(tiles: [Tile], width: Side) -> List<u8> {
  var samples = List.filled(3 * width * tiles[0].height, u8(0))
  for row in 0..tiles[0].height {
    for tile in tiles { tile.paste_row(row, edit samples.chunk(row, 3 * width)) }
  }

  samples
}

// Copies a tile out of some whole rows of a picture, the first of which is row y.
pub simd fn Tile.cut(rows: [u8], picture_width: Side, x: Place, y: Place) -> Tile {
  width = min(picture_width - x, max_width)
  height = rows.size / (3 * picture_width)
  var batches = List<Colors>()
  batches.reserve_exact(width.ceil_div(batch) * height)
  for left in x..x + width by batch {
    for row in 0..height {
      start = 3 * (row * picture_width + left)
      if left + batch <= picture_width {
        rows.prefetch(start + 6 * batch)
        batches.push(separated(rows[start..start + 3 * batch]))
      } else {
        batches.push(padded(rows[start..start + 3 * (picture_width - left)]))
      }
    }
  }

  Tile { x, y, width, height, batches }
}

inline fn separated(samples: [u8]) -> Colors {
  require samples.size == 3 * batch

  var colors = [[u8(0); batch]; 3]
  for c in 0..3 {
    for i in 0..batch { colors[c][i] = samples[3 * i + c] }
  }

  colors
}

// The spare lanes repeat the last pixel, so that they touch no corners of their own.
fn padded(samples: [u8]) -> Colors {
  var colors = [[u8(0); batch]; 3]
  for c in 0..3 {
    for i in 0..batch { colors[c][i] = samples[min(3 * i, samples.size - 3) + c] }
  }

  colors
}

// Copies one of the tile's rows to its place in a whole row of the picture.
simd fn Tile.paste_row(self, row: Size, edit picture_row: [u8]) {
  edit samples = picture_row[3 * @x..3 * (@x + @width)]
  for column in 0..@width / batch {
    @batches.prefetch(column * @height + row + 2)
    colors = @batches[column * @height + row]
    edit pixels = samples.chunk(column, 3 * batch)
    for i in 0..batch {
      for c in 0..3 { pixels[3 * i + c] = colors[c][i] }
    }
  }

  for x in @width / batch * batch..@width {
    for c in 0..3 {
      samples[3 * x + c] = @batches[x / batch * @height + row][c][x % batch]
    }
  }
}

// The hot loops each do one short job for a run of batches, which keeps the processor busier than
// one long loop would.
pub const max_run = 16

// `size` batches below one another, from number `first` on. They begin at x and y within their
// tile, and have `width` lanes that aren't spare.
pub data Run {
  first: Size,
  size: Int where 1 <= it <= max_run,
  x: Int where 0 <= it < max_width,
  y: Int where 0 <= it < max_rows,
  width: Int where 1 <= it <= batch,
} where y + size <= max_rows

// The number of the first batch in the column after this batch's.
pub fn Tile.column_end(self, number: Size) -> Size { (number / @height + 1) * @height }

// The longest run that begins at batch `first`, and doesn't go beyond `end`.
pub fn Tile.run(self, first: Size, end: Size) -> Run {
  (x, y) = (first / @height * batch, first % @height)
  Run {
    first,
    size: min(min(max_run, @height - y), end - first),
    x,
    y,
    width: min(@width - x, batch),
  }
}

pub inline fn Tile.column(self, grid: Grid, run: Run) -> Column {
  grid.column(@x + run.x, @y, run.width)
}
