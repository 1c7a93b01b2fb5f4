// Reads a tile's patches back from the blurred lattice, each in the way that it was splatted.
import ./cell_slice { CellSlice }
import ./grid { Grid }
import ./palette { Palette }
import ./patch { Patch }
import ./pixel_slice { PixelSlice }
import ./tile { Tile }

pub fn slice(edit tile: Tile, grid: Grid, patches: [Patch], palette_of: fn(Int) -> Palette) {
  if patches.any(patch => patch.pixels is :corners(_)) {
    slice_busy(edit tile, grid, patches, palette_of)
  }

  if patches.any(patch => patch.pixels is :cells(_, _)) {
    slice_flat(edit tile, grid, patches, palette_of)
  }
}

fn slice_busy(edit tile: Tile, grid: Grid, patches: [Patch], palette_of: fn(Int) -> Palette) {
  var scratch = PixelSlice.new()
  for n, patch in patches {
    if patch.pixels is :corners(corners) {
      scratch.slice(edit tile, grid, palette_of(n), patch.first, corners)
    }
  }
}

fn slice_flat(edit tile: Tile, grid: Grid, patches: [Patch], palette_of: fn(Int) -> Palette) {
  var scratch = CellSlice.new()
  for n, patch in patches {
    if patch.pixels is :cells(cells, corners) {
      scratch.slice(edit tile, grid, palette_of(n), patch.first, cells, corners)
    }
  }
}
