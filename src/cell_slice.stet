// Reads pixels back from the blurred lattice, where each one's cell is known. A cell's six corners
// are first copied side by side, so that a pixel takes only one lookup.
import cpu/simd512
import ./cell_splat { CellSpots, max_cells }
import ./grid { Colors, Grid, batch, find_weights }
import ./palette { Palette }
import ./tag_table { Spots }
import ./tile { Run, Tile, max_run }

// Corners go in three pairs, and the two of a pair are interleaved, so that they fill a vector.
// That goes for each cell's `sums`, and for the `weights` and the `totals` of the latest run. So a
// pixel has two of each total, from its even corners and from its odd ones.
pub type CellSlice {
  sums: [F32; 24 * max_cells] = [0.0; 24 * max_cells],
  weights: [[[F32; 2 * batch]; 3]; max_run] = [[[0.0; 2 * batch]; 3]; max_run],
  totals: [[F32; 8 * batch]; max_run] = [[0.0; 8 * batch]; max_run],
}

pub fn CellSlice.new() -> CellSlice { CellSlice {} }

// `columns` has an item for each batch from `first` on, and `corners` for each sixteen cells.
pub fn CellSlice.slice(
  edit self,
  edit tile: Tile,
  grid: Grid,
  palette: Palette,
  first: Size,
  columns: [List<CellSpots>],
  corners: [Spots],
) {
  @load(palette, corners)
  var top = first
  for cells in columns {
    for ahead in 0..2 * max_run by 2 { cells.prefetch(ahead) }
    for done in 0..cells.size by max_run {
      run = tile.run(top + done, top + cells.size)
      some_cells = cells[done..done + run.size]
      @weigh(tile, run, grid)
      @add(some_cells)
      @finish(edit tile.batches[run.first..run.first + run.size], palette, some_cells, corners)
    }

    top += cells.size
  }
}

simd fn CellSlice.load(edit self, palette: Palette, corners: [Spots]) {
  require corners.size <= max_cells / batch

  rough = palette.sums.map(sums => [F32(sums[0]), F32(sums[1]), F32(sums[2]), F32(sums[3])])
  for cell in 0..min(batch * corners.size, max_cells) {
    spots = corners[cell / batch]
    for pair in 0..3 {
      even = rough[Int(spots[2 * batch * pair + cell % batch] / 4)]
      odd = rough[Int(spots[2 * batch * pair + batch + cell % batch] / 4)]
      var sums = [F32(0); 8]
      for c in 0..4 { (sums[2 * c], sums[2 * c + 1]) = (even[c], odd[c]) }
      for j in 0..8 { @sums[24 * cell + 8 * pair + j] = sums[j] }
    }
  }
}

simd fn CellSlice.weigh(edit self, tile: Tile, run: Run, grid: Grid) {
  simd512.enable()
  (column, batches) = (tile.column(grid, run), tile.batches[run.first..run.first + run.size])
  for n in 0..run.size {
    batches.prefetch(n + max_run)
    weights = find_weights(grid.locate(column, run.y + n, batches[n]))
    for pair in 0..3 {
      for half in 0..2 {
        for j in 0..16 {
          @weights[n][pair][16 * half + j] = weights[2 * pair + j % 2][8 * half + j / 2]
        }
      }
    }
  }
}

simd fn CellSlice.add(edit self, cells: [CellSpots]) {
  for n in 0..min(cells.size, max_run) {
    cells.prefetch(n + 2 * max_run)
    for i in 0..batch {
      at = 6 * Int(cells[n][i])
      var total = [F32(0); 8]
      for pair in 0..3 {
        var weights = [F32(0); 8]
        for j in 0..8 { weights[j] = @weights[n][pair][2 * i + j % 2] }
        for j in 0..8 {
          sum = @sums[at + 8 * pair + j]
          total[j] = if pair == 0 { sum * weights[j] } else { sum.mul_add(weights[j], total[j]) }
        }
      }

      for j in 0..8 { @totals[n][8 * i + j] = total[j] }
    }
  }
}

simd fn CellSlice.finish(
  self,
  edit batches: [Colors],
  palette: Palette,
  cells: [CellSpots],
  corners: [Spots],
) {
  require batches.size <= max_run

  simd512.enable()
  for n in 0..batches.size {
    var joined = [[F32(0); batch]; 4], totals = [[F32(0); batch]; 4]
    for q in 0..4 {
      for j in 0..batch {
        joined[q][j] = @totals[n][32 * q + 2 * j] + @totals[n][32 * q + 2 * j + 1]
      }
    }

    for c in 0..4 {
      for i in 0..batch { totals[c][i] = joined[i / 4][i % 4 * 4 + c] }
    }

    palette.round(totals, edit batches[n], (k, pixel) => {
      cell = Int(cells[n][pixel] / 4)
      (corners[cell / batch][batch * k + cell % batch], @weights[n][k / 2][2 * pixel + k % 2])
    })
  }
}
