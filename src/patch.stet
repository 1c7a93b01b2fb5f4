// What a run of a tile's batches adds to the lattice. Neighboring pixels share most of their
// corners, so their shares are first added up in a small cache, and each corner then costs the
// lattice one lookup. The patch remembers each pixel's corners, so slicing needs no lookups at all.
import ./cell_splat { CellSplat, CellSpots, Shares, moment_limit }
import ./grid { Key, batch, level_of }
import ./pixel_splat { PixelSplat }
import ./tag_table { Spot, Spots, TagTable }
import ./tags { Tag, Tagger }
import ./tile { Tile }

// The weighted sums of red, green and blue at a point, and then the sum of the weights. Splatting
// only adds whole numbers that an F64 holds exactly, so the order that it adds them in can't
// matter.
pub type Sums = [F64; 4]

pub const no_sums: Sums = [0.0; 4]

// `pixels` covers the batches from `first` on. `spots`, `keys` and `sums` have one for
// each point, sorted by level, and `starts` says where each of the tile's levels begins in them.
pub data Patch {
  first: Size,
  pixels: Pixels,
  starts: List<Int>,
  spots: List<Spot>,
  keys: List<Key>,
  sums: List<Sums>,
}

// Either each pixel's corners, or each pixel's cell and then each cell's corners. There's a list
// for each column, as the size of a whole patch isn't known until it's done.
pub type Pixels = corners(List<List<Spots>>) | cells(List<List<CellSpots>>, corners: List<Spots>)

// Whether the keys from `starts[n]` on are on the nth level from this one, for each n.
pub spec fn Patch.is_sorted_from(self, first_level: Int) -> Bool {
  every n in 0..@starts.size - 1 {
    every at, key in @keys {
      if @starts[n] <= at < @starts[n + 1] { level_of(key) == first_level + n }
    }
  }
}

pub spec fn are_sorted(patches: [Patch], first_level: Int) -> Bool {
  every patch in patches { patch.is_sorted_from(first_level) }
}

pub fn Patch.end(self) -> Size {
  @first + (match @pixels {
    :corners(columns) => batch_count(columns)
    :cells(columns, _) => batch_count(columns)
  })
}

fn batch_count<T>(columns: [List<T>]) -> Size { columns.sum(column => column.size) }

// It goes by cell where the tile is flat, and by pixel where it's busy.
pub fn splat(tile: Tile, tagger: Tagger) -> List<Patch> {
  claim are_sorted(result, tagger.grid.first_level(tile.y))

  var patches = List<Patch>(), table = TagTable.new()
  var is_flat = cell_splat.suits(tagger)
  while next_batch(patches) < tile.batches.size {
    if is_flat {
      splat_flat(tile, tagger, edit table, edit patches)
    } else {
      splat_busy(tile, tagger, edit table, edit patches)
    }

    is_flat = not is_flat
  }

  patches
}

fn next_batch(patches: [Patch]) -> Size { patches.last()?.end() else 0 }

// Adds patches until the tile ends or gets busy.
fn splat_flat(tile: Tile, tagger: Tagger, edit table: TagTable, edit patches: List<Patch>) {
  proved require are_sorted(patches, tagger.grid.first_level(tile.y))
  claim are_sorted(patches, tagger.grid.first_level(tile.y))

  var scratch = CellSplat.new(), is_flat = true
  while is_flat and next_batch(patches) < tile.batches.size {
    first = next_batch(patches)
    table.clear()
    cells = scratch.gather(edit table, tile, tagger, first)
    is_flat = cell_splat.is_worthwhile(table.count, batch_count(cells))
    Shares { corners, sums } = scratch.spread(edit table, tile, tagger)
    patches.push(Patch.new(tile, tagger, first, :cells(cells, corners), table.tags(), sums))
  }
}

// Adds patches until the tile ends or gets flat.
fn splat_busy(tile: Tile, tagger: Tagger, edit table: TagTable, edit patches: List<Patch>) {
  proved require are_sorted(patches, tagger.grid.first_level(tile.y))
  claim are_sorted(patches, tagger.grid.first_level(tile.y))

  var scratch = PixelSplat.new(), is_flat = false
  while not is_flat and next_batch(patches) < tile.batches.size {
    first = next_batch(patches)
    table.clear()
    (corners, has_calmed) =
      scratch.gather(edit table, tile, tagger, first, cell_splat.suits(tagger))
    patches.push(Patch.new(tile, tagger, first, :corners(corners), table.tags(), scratch.sums))
    is_flat = has_calmed
    if not is_flat and next_batch(patches) < tile.batches.size { scratch.clear(table.count) }
  }
}

// Copies the points out, sorted by level.
simd fn Patch.new(
  tile: Tile,
  tagger: Tagger,
  first: Size,
  take pixels: Pixels,
  tags: [Tag],
  totals: [F64],
) -> Patch {
  claim result.first == first and identical(result.pixels, old pixels)
  claim result.is_sorted_from(tagger.grid.first_level(tile.y))

  unsorted = tagger.keys(tile.x + first / tile.height * batch, tile.y, tags)
  first_level = tagger.grid.first_level(tile.y)
  level_count = tagger.grid.last_level(tile.y + tile.height - 1) + 1 - first_level
  (starts, spots) = sort_by_level(unsorted, first_level, level_count)
  keys = spots.map(spot => unsorted[Int(spot / 4)])
  sums = spots.map(spot => {
    var total = no_sums
    for c in 0..4 { total[c] = totals[Int(spot) + c] }
    total
  })

  Patch { first, pixels, starts, spots, keys, sums }
}

// A counting sort. Returns where each level begins, and the points' spots.
inline fn sort_by_level(
  keys: [Key],
  first_level: Int,
  level_count: Size,
) -> (List<Int>, List<Spot>) {
  claim result.0.size == level_count + 1 and result.1.size == keys.size
  claim every n in 0..level_count {
    every at, spot in result.1 {
      if result.0[n] <= at < result.0[n + 1] { is_on_level(keys, spot, first_level + n) }
    }
  }

  var starts = List.filled(level_count + 1, 0)
  for done, key in keys {
    invariant every n, start in starts { start == count_on(keys[..done], first_level + n) }
    invariant count_before(keys[..done], first_level) == 0

    starts[level_of(key) - first_level] += 1
  }

  for level in 0..level_count {
    invariant every n, start in starts {
      start
        == if n <= level {
          count_before(keys, first_level + n + 1)
        } else {
          count_on(keys, first_level + n)
        }
    }

    starts[level + 1] += starts[level]
  }

  var spots = List.filled(keys.size, Spot(0))
  for point, key in reverse keys {
    invariant every n, start in starts {
      start == count_before(keys, first_level + n) + count_on(keys[..point], first_level + n)
    }

    invariant every n, start in starts {
      every at, spot in spots {
        if start <= at < count_before(keys, first_level + n + 1) {
          is_on_level(keys, spot, first_level + n)
        }
      }
    }

    prove count_on(keys[..point + 1], level_of(key)) <= count_on(keys, level_of(key))
    prove every n in 0..starts.size {
      if first_level + n < level_of(key) {
        count_before(keys, first_level + n + 1) <= count_before(keys, level_of(key))
      } else {
        first_level + n == level_of(key)
          or count_before(keys, level_of(key) + 1) <= count_before(keys, first_level + n)
      }
    }

    edit start = starts[level_of(key) - first_level]
    start -= 1
    spots[start] = u16(4 * point)
  }

  (starts, spots)
}

spec fn is_on_level(keys: [Key], spot: Int, level: Int) -> Bool {
  keys.get(spot / 4) is some(key) and level_of(key) == level
}

spec fn count_on(keys: [Key], level: Int) -> Int { keys.count(key => level_of(key) == level) }

spec fn count_before(keys: [Key], level: Int) -> Int { keys.count(key => level_of(key) < level) }

proof fn counts_add_up(keys: [Key], level: Int) {
  about count_on(keys, level)
  claim count_before(keys, level + 1) == count_before(keys, level) + count_on(keys, level)
}
