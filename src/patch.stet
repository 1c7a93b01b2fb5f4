// What a run of a tile's batches adds to the lattice. Neighboring pixels share most of their
// corners, so their shares are first added up in a small cache, and each corner then costs the
// lattice one lookup. The patch remembers each pixel's corners, so slicing needs no lookups at all.
import ./by_pixel
import ./grid { Key, batch, level_of }
import ./tag_table { Spot, Spots, TagTable }
import ./tags { Tag, Tagger }
import ./tile { Tile }

// The weighted sums of red, green and blue at a point, and then the sum of the weights. Splatting
// only adds whole numbers that an F64 holds exactly, so the order that it adds them in can't
// matter.
pub type Sums = [F64; 4]

pub const no_sums: Sums = [0.0; 4]

// `corners` has an item for each batch from `first` on. `spots`, `keys` and `sums` have one for
// each point, sorted by level, and `starts` says where each of the tile's levels begins in them.
pub data Patch {
  first: Size,
  corners: List<Spots>,
  starts: List<Int>,
  spots: List<Spot>,
  keys: List<Key>,
  sums: List<Sums>,
}

pub fn splat(tile: Tile, tagger: Tagger) -> List<Patch> {
  var patches = List<Patch>(), first = 0, table = TagTable.new(), scratch = by_pixel.Scratch.new()
  while first < tile.batches.size {
    scratch.clear(table.count)
    table.clear()
    corners = scratch.splat(edit table, tile, tagger, first)
    patch = Patch.new(tile, tagger, first, corners, table.tags(), scratch.sums)
    first += patch.corners.size
    patches.push(patch)
  }

  patches
}

// Copies the points out, by a counting sort on their levels.
simd fn Patch.new(
  tile: Tile,
  tagger: Tagger,
  first: Size,
  take corners: List<Spots>,
  tags: [Tag],
  totals: [F64],
) -> Patch {
  unsorted = tagger.keys(tile.x + first / tile.height * batch, tile.y, tags)
  first_level = tagger.grid.first_level(tile.y)
  level_count = tagger.grid.last_level(tile.y + tile.height - 1) + 1 - first_level
  var starts = List.filled(level_count + 1, 0)
  for key in unsorted { starts[level_of(key) - first_level] += 1 }
  for level in 0..level_count { starts[level + 1] += starts[level] }

  var spots = List.filled(tags.size, Spot(0))
  for point, key in reverse unsorted {
    edit start = starts[level_of(key) - first_level]
    start -= 1
    spots[start] = u16(4 * point)
  }

  keys = spots.map(spot => unsorted[Int(spot / 4)])
  sums = spots.map(spot => {
    var total = no_sums
    for c in 0..4 { total[c] = totals[Int(spot) + c] }
    total
  })

  Patch { first, corners, starts, spots, keys, sums }
}
