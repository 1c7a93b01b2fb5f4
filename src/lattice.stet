// One pass of an edge-preserving blur. Each pixel is spread onto the corners of its cell, the
// corners are blurred with their neighbors, and each pixel is then read back from its own corners.
// Pixels of different colors lie far apart in the lattice, so they don't mix.
import parallel
import ./grid { Grid, Key, level_of, steps }
import ./patch { Patch, Sums, no_sums }
import ./picture { Picture }
import ./point_table { PointTable }
import ./slicing { Palette }
import ./tags { Tagger }
import ./tile { Tile }

// The lattice is a list of levels from the top of the picture down, so that cores can fill it at
// once with no locks. A point's key says its level, so no two levels have the same point. The sums
// are indexed by each point's number in the table.
type Level { points: PointTable, sums: List<Sums> }

type Lattice { first_level: Int, levels: List<Level> }

// A row of tiles that has been splatted. It has patches for each tile, and a receipt for each
// level.
type Band { tiles: List<Tile>, patches: List<List<Patch>>, receipts: List<Receipt> }

// The numbers that a level gave to a band's points, and where each tile's begin.
type Receipt { numbers: List<u32> = [], starts: List<Int> = [] }

pub fn smooth(edit picture: Picture, grid: Grid) {
  tagger = Tagger.new(grid, 64)
  var (lattice, bands) = splat(picture, tagger)
  lattice.blur()

  row_size = 3 * picture.width
  for number, edit band in bands {
    lattice.slice(edit band, grid)
    edit rows = picture.samples.chunk_up_to(number, tagger.rows * row_size)
    tiles = band.tiles
    rows.parallel_chunks(row_size, (start, edit row) => {
      for tile in tiles { tile.paste_row(start / row_size, edit row) }
    })
  }
}

fn splat(picture: Picture, tagger: Tagger) -> (Lattice, List<Band>) {
  first_level = tagger.grid.first_level(0)
  count = tagger.grid.last_level(picture.height - 1) + 1 - first_level
  levels = List.filled_by(count, _ => Level { points: PointTable.new(), sums: [] })
  var lattice = Lattice { first_level, levels }, bands = List<Band>()
  for rows in picture.samples.chunks(tagger.rows * 3 * picture.width) {
    y = bands.size * tagger.rows
    tiles = parallel.filled_by(picture.width.ceil_div(tile.max_width), n => {
      Tile.cut(rows, picture.width, n * tile.max_width, y)
    })

    bands.push(lattice.splat(tiles, tagger))
  }

  (lattice, bands)
}

fn Lattice.splat(edit self, take tiles: List<Tile>, tagger: Tagger) -> Band {
  var patches = parallel.map(tiles, tile => patch.splat(tile, tagger))
  first = tagger.grid.first_level(tiles[0].y) - @first_level
  var receipts = List.filled(patches[0][0].starts.size - 1, Receipt {})
  edit levels = @levels[first..first + receipts.size]
  parallel.each_index(receipts.size, n => { receipts[n] = levels[n].absorb(patches, n) })

  // The sums are the lattice's now.
  for edit of_tile in patches {
    for edit patch in of_tile { (patch.keys, patch.sums) = ([], []) }
  }

  Band { tiles, patches, receipts }
}

// Adds the patches' points that are on this level, which is the nth that their band touches.
simd fn Level.absorb(edit self, patches: [List<Patch>], n: Int) -> Receipt {
  var receipt = Receipt {}
  for of_tile in patches {
    receipt.starts.push(receipt.numbers.size)
    for patch in of_tile {
      for at in patch.starts[n]..patch.starts[n + 1] {
        point = @points.add(patch.keys[at])
        if point == @sums.size { @sums.push(no_sums) }
        add_scaled(edit @sums[point], patch.sums[at], 1.0)
        receipt.numbers.push(u32(point))
      }
    }
  }

  receipt
}

fn Lattice.blur(edit self) {
  var blurred = @levels.map(level => List.filled(level.sums.size, no_sums))
  for step in steps {
    blurred.parallel_each((index, edit sums) => @blur_level(index, step, edit sums))
    for index in 0..@levels.size { swap(edit @levels[index].sums, edit blurred[index]) }
  }
}

// Blurs along one axis, by 1, 2, 1. There's no need to divide by 4, as the weights grow too.
simd fn Lattice.blur_level(self, index: Int, step: Key, edit blurred: [Sums]) {
  own = @levels[index]
  for point, key in own.points.keys {
    var total = no_sums
    add_scaled(edit total, own.sums[point], 2.0)
    for neighbor in [key - step, key + step] {
      level = @levels.get(level_of(neighbor) - @first_level) else continue
      found = level.points.find(neighbor) else continue
      add_scaled(edit total, level.sums[found], 1.0)
    }

    blurred[point] = total
  }
}

fn Lattice.slice(self, edit band: Band, grid: Grid) {
  levels = @levels[grid.first_level(band.tiles[0].y) - @first_level..]
  (patches, receipts) = (band.patches[..], band.receipts[..])
  band.tiles.parallel_each((number, edit tile) => {
    var palette = Palette.new(), cursors = receipts.map(receipt => receipt.starts[number])
    for patch in patches[number] {
      for n, receipt in receipts {
        spots = patch.spots[patch.starts[n]..patch.starts[n + 1]]
        palette.load(spots, receipt.numbers[cursors[n]..][..spots.size], levels[n].sums)
        cursors[n] += spots.size
      }

      palette.slice(edit tile, grid, patch)
    }
  })
}

inline fn add_scaled(edit total: Sums, sums: Sums, weight: F64) {
  for i in 0..4 { total[i] = sums[i].mul_add(weight, total[i]) }
}
