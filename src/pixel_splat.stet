// Splats each pixel straight onto its six corners.
import cpu/simd
import cpu/simd512
import ./grid { Colors, Lanes, ColoredPixel, batch, corner_count }
import ./tag_table { Spots, TagTable, capacity, touches }
import ./tags { Tagger }
import ./tile { Run, Tile }

// A run's weights take 6 KB, which leaves most of the processor's first cache to the sums.
const longest_run = 8

// A column counts as flat if it has this many pixels for each point that's new.
const flat_pixels_per_point = 70

// `sums` is what each spot has gathered. The tags and the weights are those of the latest run.
pub type PixelSplat {
  pub readonly sums: [F64; 4 * capacity] = [0.0; 4 * capacity],
  tags: [[Lanes; corner_count]; longest_run] = [[[0; batch]; corner_count]; longest_run],
  weights: [[[F64; batch]; corner_count]; longest_run] =
    [[[0.0; batch]; corner_count]; longest_run],
}

pub fn PixelSplat.new() -> PixelSplat { PixelSplat {} }

pub fn PixelSplat.clear(edit self, point_count: Size) { @sums[..4 * point_count].fill(0.0) }

// Adds batches from `first` on, until the table may be full or the tags' window ends. Returns the
// corners of each, by column, and whether it stopped sooner because the picture got flat.
pub fn PixelSplat.gather(
  edit self,
  edit table: TagTable,
  tile: Tile,
  tagger: Tagger,
  first: Size,
  stops_if_flat: Bool,
) -> (List<List<Spots>>, Bool) {
  end = min((first / tile.height + tagger.columns) * tile.height, tile.batches.size)
  var columns = List<List<Spots>>(), at = first
  while at < end and has_room(table) {
    count_before = table.count
    corners = @gather_column(edit table, tile, tagger, at)
    at += corners.size
    is_flat = (table.count - count_before) * flat_pixels_per_point < corners.size * batch
    columns.push(corners)
    if stops_if_flat and is_flat and end - at > 3 * tile.height { return (columns, true) }
  }

  (columns, false)
}

fn PixelSplat.gather_column(
  edit self,
  edit table: TagTable,
  tile: Tile,
  tagger: Tagger,
  first: Size,
) -> List<Spots> {
  end = tile.column_end(first)
  var corners = List<Spots>()
  corners.reserve_exact(end - first)
  for n in 0..longest_run { corners.prefetch(n) }
  while first + corners.size < end and has_room(table) {
    (at, found) = (first + corners.size, corners.size)
    run = tile.run(at, min(at + longest_run, end))
    @describe(tile, run, tagger)
    @find(edit table, run.size, edit corners)
    @add(tile.batches[at..at + run.size], corners[found..], run.width)
  }

  corners
}

inline fn has_room(table: TagTable) -> Bool { table.count <= capacity - touches }

simd fn PixelSplat.describe(edit self, tile: Tile, run: Run, tagger: Tagger) {
  require run.size <= longest_run
  claim every n in 0..run.size { are_corner_tags(@tags[n], tile, run, n, tagger) }

  simd512.enable()
  (column, batches) = (tile.column(tagger.grid, run), tile.batches[run.first..run.first + run.size])
  for n in 0..min(run.size, longest_run) {
    batches.prefetch(n + 2 * longest_run)
    cells = tagger.cells(column, run.y + n, batches[n])
    prove are_corner_tags(cells.corners, tile, run, n, tagger)

    for k in 0..corner_count {
      invariant every done in 0..k { @tags[n][done] == cells.corners[done] }

      for i in 0..batch { @tags[n][k][i] = cells.corners[k][i] }
      for i in 0..batch { @weights[n][k][i] = F64(cells.weights[k][i]) }
    }
  }
}

// Whether each tag is that of a corner of its own pixel, in a run's nth batch.
spec fn are_corner_tags(
  tags: [Lanes; corner_count],
  tile: Tile,
  run: Run,
  n: Int,
  tagger: Tagger,
) -> Bool {
  tile.batches.get(run.first + n) is some(colors) and every i in 0..batch {
    every pixel: ColoredPixel {
      if pixel.x == tile.x + run.x + min(i, run.width - 1)
          and pixel.y == tile.y + run.y + n
          and pixel.color == [colors[0][i], colors[1][i], colors[2][i]] {
        every k in 0..corner_count { tagger.is_corner_tag(tags[k][i], pixel) }
      }
    }
  }
}

simd fn PixelSplat.find(self, edit table: TagTable, count: Size, edit corners: List<Spots>) {
  require count <= longest_run

  simd512.enable()
  simd.enable_gathers()
  for n in 0..count {
    if not has_room(table) { return }
    table.add_corners(@tags[n], edit corners)
  }
}

simd fn PixelSplat.add(edit self, batches: [Colors], corners: [Spots], width: Size) {
  require corners.size <= batches.size <= longest_run, width <= batch

  for n, spots in corners {
    var values = [u8(0); 4 * batch]
    for i in 0..batch {
      for c in 0..4 {
        values[4 * i + c] = if c == 3 { 1 } else { batches[n][c][i] }
      }
    }

    for i in 0..width {
      var value = [0.0; 4], totals = [[0.0; 4]; corner_count], places = [0; corner_count]
      for c in 0..4 { value[c] = F64(i32(values[4 * i + c])) }

      // A pixel's corners are all different. Loading them all before storing any is twice as quick.
      for k in 0..corner_count {
        places[k] = Int(spots[batch * k + i])
        for c in 0..4 {
          totals[k][c] = value[c].mul_add(@weights[n][k][i], @sums[places[k] + c])
        }
      }

      for k in 0..corner_count {
        for c in 0..4 { @sums[places[k] + c] = totals[k][c] }
      }
    }
  }
}
