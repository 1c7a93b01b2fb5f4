// Reads pixels back from the blurred lattice, where each one's corners are known.
import cpu/simd512
import ./grid { Colors, Grid, batch, corner_count, find_weights }
import ./palette { Palette }
import ./tag_table { Spots, capacity }
import ./tile { Run, Tile, max_run }

// `sums` is the palette in F32, by spot. The weights and the totals are those of the latest run.
// Row q of a batch's totals has all four sums of its pixels q, q + 4, q + 8 and q + 12.
pub type PixelSlice {
  sums: [F32; 4 * capacity] = [0.0; 4 * capacity],
  weights: [[[F32; batch]; corner_count]; max_run] = [[[0.0; batch]; corner_count]; max_run],
  totals: [[[F32; batch]; 4]; max_run] = [[[0.0; batch]; 4]; max_run],
}

pub fn PixelSlice.new() -> PixelSlice { PixelSlice {} }

// `columns` has an item for each batch from `first` on.
pub fn PixelSlice.slice(
  edit self,
  edit tile: Tile,
  grid: Grid,
  palette: Palette,
  first: Size,
  columns: [List<Spots>],
) {
  @load(palette)
  var top = first
  for n, corners in columns {
    for done in 0..corners.size by max_run {
      run = tile.run(top + done, top + corners.size)
      some_corners = corners[done..done + run.size]
      if done + max_run >= corners.size and columns.get(n + 1) is some(next) {
        for ahead in 0..max_run { next.prefetch(ahead) }
      }

      @weigh(tile, run, grid)
      @add(some_corners)
      @finish(edit tile.batches[run.first..run.first + run.size], palette, some_corners)
    }

    top += corners.size
  }
}

simd fn PixelSlice.load(edit self, palette: Palette) {
  require palette.sums.size <= capacity

  for point, sums in palette.sums {
    for c in 0..4 { @sums[4 * point + c] = F32(sums[c]) }
  }
}

simd fn PixelSlice.weigh(edit self, tile: Tile, run: Run, grid: Grid) {
  simd512.enable()
  (column, batches) = (tile.column(grid, run), tile.batches[run.first..run.first + run.size])
  for n in 0..run.size {
    batches.prefetch(n + max_run)
    weights = find_weights(grid.locate(column, run.y + n, batches[n]))
    for k in 0..corner_count {
      for i in 0..batch { @weights[n][k][i] = weights[k][i] }
    }
  }
}

simd fn PixelSlice.add(edit self, corners: [Spots]) {
  simd512.enable()
  for n in 0..min(corners.size, max_run) {
    corners.prefetch(n + max_run)
    var totals = [[F32(0); batch]; 4]
    for k in 0..corner_count {
      weights = @weights[n][k]
      for q in 0..4 {
        var sums = [F32(0); batch]
        for p in 0..4 {
          spot = Int(corners[n][batch * k + 4 * p + q])
          for c in 0..4 { sums[4 * p + c] = @sums[spot + c] }
        }

        for i in 0..batch {
          totals[q][i] = sums[i].mul_add(weights[i / 4 * 4 + q], totals[q][i])
        }
      }
    }

    for q in 0..4 {
      for i in 0..batch { @totals[n][q][i] = totals[q][i] }
    }
  }
}

simd fn PixelSlice.finish(self, edit batches: [Colors], palette: Palette, corners: [Spots]) {
  require batches.size <= max_run

  simd512.enable()
  for n in 0..batches.size {
    var totals = [[F32(0); batch]; 4]
    for c in 0..4 {
      for i in 0..batch { totals[c][i] = @totals[n][i % 4][i / 4 * 4 + c] }
    }

    palette.round(
      totals,
      edit batches[n],
      (k, pixel) => (corners[n][batch * k + pixel], @weights[n][k][pixel]),
    )
  }
}
