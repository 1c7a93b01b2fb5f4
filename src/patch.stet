// What a run of a tile's batches adds to the lattice. Neighboring pixels share most of their
// corners, so their shares are first added up in a small cache, and each corner then costs the
// lattice one lookup. The patch remembers each pixel's corners, so slicing needs no lookups at all.
import ./cell_splat { CellSplat, CellSpots, Shares }
import ./grid { Key, batch, level_of }
import ./pixel_splat { PixelSplat }
import ./tag_table { Spot, Spots, TagTable }
import ./tags { Tag, Tagger }
import ./tile { Tile }

// The weighted sums of red, green and blue at a point, and then the sum of the weights. Splatting
// only adds whole numbers that an F64 holds exactly, so the order that it adds them in can't
// matter.
pub type Sums = [F64; 4]

pub const no_sums: Sums = [0.0; 4]

// `pixels` covers the batches from `first` on. `spots`, `keys` and `sums` have one for
// each point, sorted by level, and `starts` says where each of the tile's levels begins in them.
pub data Patch {
  first: Size,
  pixels: Pixels,
  starts: List<Int>,
  spots: List<Spot>,
  keys: List<Key>,
  sums: List<Sums>,
}

// Either each pixel's corners, or each pixel's cell and then each cell's corners. There's a list
// for each column, as the size of a whole patch isn't known until it's done.
pub type Pixels = corners(List<List<Spots>>) | cells(List<List<CellSpots>>, corners: List<Spots>)

pub fn Patch.end(self) -> Size {
  @first + (match @pixels {
    :corners(columns) => batch_count(columns)
    :cells(columns, _) => batch_count(columns)
  })
}

fn batch_count<T>(columns: [List<T>]) -> Size { columns.sum(column => column.size) }

// It goes by cell where the tile is flat, and by pixel where it's busy.
pub fn splat(tile: Tile, tagger: Tagger) -> List<Patch> {
  var patches = List<Patch>(), table = TagTable.new()
  var is_flat = cell_splat.suits(tagger)
  while next_batch(patches) < tile.batches.size {
    if is_flat {
      splat_flat(tile, tagger, edit table, edit patches)
    } else {
      splat_busy(tile, tagger, edit table, edit patches)
    }

    is_flat = not is_flat
  }

  patches
}

fn next_batch(patches: [Patch]) -> Size { patches.last()?.end() else 0 }

// Adds patches until the tile ends or gets busy.
fn splat_flat(tile: Tile, tagger: Tagger, edit table: TagTable, edit patches: List<Patch>) {
  var scratch = CellSplat.new(), is_flat = true
  while is_flat and next_batch(patches) < tile.batches.size {
    first = next_batch(patches)
    table.clear()
    cells = scratch.gather(edit table, tile, tagger, first)
    is_flat = cell_splat.is_worthwhile(table.count, batch_count(cells))
    Shares { corners, sums } = scratch.spread(edit table, tile, tagger)
    patches.push(Patch.new(tile, tagger, first, :cells(cells, corners), table.tags(), sums))
  }
}

// Adds patches until the tile ends or gets flat.
fn splat_busy(tile: Tile, tagger: Tagger, edit table: TagTable, edit patches: List<Patch>) {
  var scratch = PixelSplat.new(), is_flat = false
  while not is_flat and next_batch(patches) < tile.batches.size {
    first = next_batch(patches)
    table.clear()
    (corners, has_calmed) =
      scratch.gather(edit table, tile, tagger, first, cell_splat.suits(tagger))
    patches.push(Patch.new(tile, tagger, first, :corners(corners), table.tags(), scratch.sums))
    is_flat = has_calmed
    if not is_flat and next_batch(patches) < tile.batches.size { scratch.clear(table.count) }
  }
}

// Copies the points out, by a counting sort on their levels.
simd fn Patch.new(
  tile: Tile,
  tagger: Tagger,
  first: Size,
  take pixels: Pixels,
  tags: [Tag],
  totals: [F64],
) -> Patch {
  unsorted = tagger.keys(tile.x + first / tile.height * batch, tile.y, tags)
  first_level = tagger.grid.first_level(tile.y)
  level_count = tagger.grid.last_level(tile.y + tile.height - 1) + 1 - first_level
  var starts = List.filled(level_count + 1, 0)
  for key in unsorted { starts[level_of(key) - first_level] += 1 }
  for level in 0..level_count { starts[level + 1] += starts[level] }

  var spots = List.filled(tags.size, Spot(0))
  for point, key in reverse unsorted {
    edit start = starts[level_of(key) - first_level]
    start -= 1
    spots[start] = u16(4 * point)
  }

  keys = spots.map(spot => unsorted[Int(spot / 4)])
  sums = spots.map(spot => {
    var total = no_sums
    for c in 0..4 { total[c] = totals[Int(spot) + c] }
    total
  })

  Patch { first, pixels, starts, spots, keys, sums }
}
