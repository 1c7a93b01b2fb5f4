// Splats a flat area a cell at a time. Inside one cell, a pixel's weights are linear in its color
// and position. So the shares of all the cell's pixels follow exactly from a few sums of products,
// their moments, and a pixel costs one addition to those in place of six to its corners.
part moment_limits

import cpu/simd
import cpu/simd512
import ./grid {
  Colors, Grid, Lanes, axis_at, batch, corner_count, dimensions, max_rows, whole_weight,
}
import ./tag_table { Spots, TagTable, capacity, touches }
import ./tags { Tagger, Walks }
import ./tile { Run, Tile, max_run }

// The table has room for all the corners of this many cells.
pub const max_cells = capacity / touches * batch

// Four times the number of each pixel's cell.
pub type CellSpots = [CellSpot; batch]
type CellSpot = u16 where it <= 4 * (max_cells - 1), it % 4 == 0

// A cell costs about as much as this way saves on so many pixels. A patch gets some cells for free,
// since its first pixels have none to share yet.
const pixels_per_cell = 7
const free_cells = 64

// With a smaller radius, even a solid color has too many cells.
const min_radius = 15

pub fn suits(tagger: Tagger) -> Bool { tagger.can_name_cells and tagger.grid.radius >= min_radius }

pub fn is_worthwhile(cells: Size, batches: Size) -> Bool {
  cells <= free_cells + batches * batch / pixels_per_cell
}

// A pixel's features are its red, green and blue, a 1, and then x and y within its tile. These say
// which two of them each moment multiplies.
const firsts = [0, 1, 2, 3, 0, 1, 2, 0, 1, 2, 0, 1, 2, 0, 1, 2]
const seconds = [3, 3, 3, 3, 0, 1, 2, 1, 2, 0, 4, 4, 4, 5, 5, 5]

// Neighboring pixels add to two separate sets of moments, so that they needn't wait for each other.
// The sums of x and of y alone don't fit in those, and are the two halves of an item of `places`.
// The tags and the features are those of the latest run, with eight features for each pixel.
pub type CellSplat {
  moments: [u32; 32 * max_cells] = [0; 32 * max_cells],
  places: [u64; 4 * max_cells] = [0; 4 * max_cells],
  tags: [Lanes; max_run] = [[0; batch]; max_run],
  features: [[u16; 8 * batch]; max_run] = [[0; 8 * batch]; max_run],
}

pub fn CellSplat.new() -> CellSplat {
  claim result.is_under(0)

  CellSplat {}
}

// Adds batches from `first` on, for as long as they have few cells. Returns the cells of each, by
// column.
pub fn CellSplat.gather(
  edit self,
  edit table: TagTable,
  tile: Tile,
  tagger: Tagger,
  first: Size,
) -> List<List<CellSpots>> {
  proved require first <= tile.batches.size, @is_under(moment_limit(tile, first))
  spec end = first + result.sum(column => column.size)
  claim end <= tile.batches.size and @is_under(moment_limit(tile, end))

  var columns = List<List<CellSpots>>(), at = first
  while at < tile.batches.size and has_room(table) and is_worthwhile(table.count, at - first) {
    invariant at == first + columns.sum(column => column.size) and at <= tile.batches.size

    // The limit counts all the tile's batches so far, so it doesn't rest on moments being cleared.
    invariant @is_under(moment_limit(tile, at))

    run = tile.run(at, tile.batches.size)
    if columns.is_empty() or run.y == 0 {
      columns.push([])
      columns[columns.size - 1].reserve_exact(tile.column_end(at) - at)
    }

    edit cells = columns[columns.size - 1]
    found = cells.size
    @describe(tile, run, tagger)
    @find(edit table, run.size, edit cells)
    proof limit_after(tile, at, cells.size - found)
    proof moments_fit_in_31_bits(tile, at + cells.size - found)
    @add(cells[found..], run, proof_only(moment_limit(tile, at)))
    at += cells.size - found
  }

  columns
}

inline fn has_room(table: TagTable) -> Bool { table.count <= max_cells - batch }

// The features that are the same in every batch: the 1, and how far along the batch a pixel is.
const lane_features: [u16; 8 * batch] = make_lane_features()

fn make_lane_features() -> [u16; 8 * batch] {
  var features = [u16(0); 8 * batch]
  for i in 0..batch { (features[8 * i + 3], features[8 * i + 4]) = (1, u16(i)) }

  features
}

simd fn CellSplat.describe(edit self, tile: Tile, run: Run, tagger: Tagger) {
  require run.x % batch == 0
  claim @moments == old @moments and @places == old @places
  claim every n in 0..run.size { are_small(@features[n], run.x) }

  simd512.enable()
  (grid, batches) = (tagger.grid, tile.batches[run.first..run.first + run.size])
  column = tile.column(grid, run)
  origin = tagger.origin(column)
  for n in 0..run.size {
    batches.prefetch(n + max_run)
    colors = batches[n]
    @tags[n] = tagger.cell_tags(grid.locate(column, run.y + n, colors), origin)

    set_features(edit @features[n], colors, u16(run.x), u16(run.y + n))
  }
}

inline fn set_features(edit features: [u16; 8 * batch], colors: Colors, x: u16, y: u16) {
  proved require x % batch == 0, y <= 255
  claim are_small(features, x)

  var place = [u16(0); 32]
  for j in 0..32 {
    place[j] = if j % 8 == 4 { x } else if j % 8 == 5 { y } else { 0 }
  }

  for quarter in 0..4 {
    var color = [u16(0); 32]
    for j in 0..32 {
      color[j] = if j % 8 < 3 { u16(colors[j % 8][4 * quarter + j / 8]) } else { 0 }
    }

    // A batch begins at a multiple of 16, so this adds the lane to x.
    for j in 0..32 {
      features[32 * quarter + j] = color[j] | place[j] | lane_features[32 * quarter + j]
    }
  }
}

simd fn CellSplat.find(self, edit table: TagTable, count: Size, edit cells: List<CellSpots>) {
  require count <= max_run
  claim (old cells).size <= cells.size <= (old cells).size + count

  simd512.enable()
  simd.enable_gathers()
  for n in 0..count {
    if not has_room(table) { return }
    spots = table.add_row(@tags[n])
    var checked = [CellSpot(0); batch]
    for i in 0..batch { checked[i] = spots[i] }

    cells.prefetch(cells.size + 2 * max_run)
    cells.push(checked)
  }
}

simd fn CellSplat.add(edit self, cells: [CellSpots], run: Run, limit: ProofOnly<Int>) {
  spec each_pixel = 255 * largest_feature(run.x)
  require cells.size <= max_run
  proved require @is_under(limit), limit + cells.size * (8 * each_pixel) < 1 << 31
  proved require every n in 0..cells.size { are_small(@features[n], run.x) }
  claim @is_under(limit + cells.size * (8 * each_pixel))

  simd512.enable()
  for n in 0..cells.size {
    spec before = limit + n * (8 * each_pixel)

    if run.width == batch {
      @add_batch(cells[n], n, run, batch, proof_only(before))
    } else {
      @add_batch(cells[n], n, run, run.width, proof_only(before))
    }
  }
}

inline fn CellSplat.add_batch(
  edit self,
  cells: CellSpots,
  n: Size,
  run: Run,
  width: Size,
  limit: ProofOnly<Int>,
) {
  spec each_pixel = 255 * largest_feature(run.x)
  require n < max_run, width <= batch
  proved require @is_under(limit), limit + 8 * each_pixel < 1 << 31, are_small(@features[n], run.x)
  claim @is_under(limit + 8 * each_pixel) and @features == old @features

  place = run.x + ((run.y + n) << 32)
  for i in 0..width {
    invariant every at, moment in @moments {
      moment <= limit + (i + 1 - at / 16 % 2) / 2 * each_pixel
    }

    invariant every at, sum in @places {
      sum % (1 << 32) <= limit + (i + 1 - at % 2) / 2 * each_pixel
    }

    add_products(
      edit @moments,
      8 * Int(cells[i]) + 16 * (i % 2),
      @features[n],
      i,
      proof_only(run.x),
    )
    @places[Int(cells[i]) + i % 2] += u64(place + i)
  }
}

// Adds pixel i's products to the set of moments that begins at `at`.
inline fn add_products(
  edit moments: [u32; 32 * max_cells],
  at: Size,
  of_batch: [u16; 8 * batch],
  i: Size,
  x: ProofOnly<Int>,
) {
  require at <= 32 * max_cells - 16, i < batch
  proved require are_small(of_batch, x), x < 512
  proved require every m in at..at + 16 { moments[m] < 1 << 31 }

  // No moment overflows: each of those grows by exactly its product.
  claim every m in 0..16 {
    moments[at + m]
      == (old moments)[at + m] + Int(of_batch[8 * i + firsts[m]]) * of_batch[8 * i + seconds[m]]
  }

  claim every m, moment in moments {
    if at <= m < at + 16 {
      moment <= (old moments)[m] + 255 * largest_feature(x)
    } else {
      moment == (old moments)[m]
    }
  }

  var features = [u16(0); 8], totals = [u32(0); 16]
  for f in 0..8 { features[f] = of_batch[8 * i + f] }

  prove every m in 0..16 {
    Int(features[firsts[m]]) * features[seconds[m]] <= 255 * largest_feature(x)
  }

  for m in 0..16 {
    totals[m] = moments[at + m] +% u32(features[firsts[m]]) * u32(features[seconds[m]])
  }

  for m in 0..16 { moments[at + m] = totals[m] }
}

// The corners of the cells, sixteen cells to an item, and the sums that those corners get.
pub data Shares { corners: List<Spots>, sums: List<F64> }

// Turns the moments of the table's cells into shares, and leaves their corners in the table.
pub fn CellSplat.spread(edit self, edit table: TagTable, tile: Tile, tagger: Tagger) -> Shares {
  claim every limit: Int {
    if (old self).is_under(limit) { @is_under(limit) }
  }

  count = table.count
  walks = tagger.walks(tile.x, tile.y, table.tags())
  table.clear()
  corners = find_corners(edit table, walks)

  // Moments are measured from the tile's corner, and this is where that lies.
  units = tagger.grid.units
  origin = [0, 0, 0, 5 * units[3] * tile.x, units[3] * tile.x + 6 * units[4] * tile.y]
  var sums = List.filled(4 * table.count, 0.0)
  for n, spots in corners {
    @spread_batch(tagger.grid, origin, n, min(batch, count - batch * n), walks[n], spots, edit sums)
  }

  Shares { corners, sums }
}

simd fn find_corners(edit table: TagTable, walks: [Walks]) -> List<Spots> {
  simd512.enable()
  simd.enable_gathers()
  var corners = List<Spots>()
  corners.reserve_exact(walks.size)
  for some_walks in walks { table.add_corners(some_walks.corners, edit corners) }

  corners
}

// This is `find_cells` for all of a cell's pixels at once, with every number multiplied by their
// values. They're all whole numbers under 2^53, so nothing is rounded.
simd fn CellSplat.spread_batch(
  edit self,
  grid: Grid,
  origin: [Int; dimensions],
  number: Size,
  count: Size,
  walks: Walks,
  spots: Spots,
  edit sums: [F64],
) {
  require count <= batch, number < max_cells / batch
  claim every limit: Int {
    if (old self).is_under(limit) { @is_under(limit) }
  }

  simd512.enable()
  var offsets = [[0.0; batch]; dimensions]
  for axis in 0..dimensions {
    for i in 0..batch {
      offsets[axis][i] = F64(origin[axis]) - F64(walks.cube[axis][i]) * F64(whole_weight)
    }
  }

  for i in 0..count {
    moments = @take_moments(batch * number + i)
    var fractions = coordinates_of(moments, grid), previous = [0.0; 4]
    for c in 0..4 { previous[c] = moments[3][c] * F64(whole_weight) }
    for axis in 0..dimensions {
      for c in 0..4 {
        fractions[axis][c] = moments[3][c].mul_add(offsets[axis][i], fractions[axis][c])
      }
    }

    for k in 0..corner_count {
      next = if k < dimensions { fractions[axis_at(walks.orders[i], k)] } else { [0.0; 4] }
      spot = Int(spots[batch * k + i])
      edit total = sums[spot..spot + 4]
      for c in 0..4 { total[c] += previous[c] - next[c] }
      previous = copy next
    }
  }
}

// For each feature, the sums of its products with red, green, blue and 1.
type Moments = [[F64; 4]; 6]

// Returns a cell's moments, and leaves zeros for the next patch.
inline fn CellSplat.take_moments(edit self, cell: Size) -> Moments {
  require cell < max_cells
  claim every limit: Int {
    if (old self).is_under(limit) { @is_under(limit) }
  }

  var m = [0.0; 16]
  for j in 0..16 {
    m[j] = F64(@moments[32 * cell + j] + @moments[32 * cell + 16 + j])
  }

  for j in 0..32 { @moments[32 * cell + j] = 0 }
  place = replace(edit @places[4 * cell], 0) + replace(edit @places[4 * cell + 1], 0)
  (x, y) = (F64(Int(place & 0xffff_ffff)), F64(Int(place >> 32)))
  [
    [m[4], m[7], m[9], m[0]],
    [m[7], m[5], m[8], m[1]],
    [m[9], m[8], m[6], m[2]],
    [m[0], m[1], m[2], m[3]],
    [m[10], m[11], m[12], x],
    [m[13], m[14], m[15], y],
  ]
}

// This is `Grid.locate`, with moments in place of one pixel's features.
inline fn coordinates_of(moments: Moments, grid: Grid) -> [[F64; 4]; dimensions] {
  [red, green, blue, _, x, y] = moments
  units = grid.units
  var coordinates = [[0.0; 4]; dimensions]
  for c in 0..4 {
    (r, g, b) = (red[c] * F64(units[0]), green[c] * F64(units[1]), blue[c] * F64(units[2]))
    (across, down) = (x[c] * F64(units[3]), y[c] * F64(units[4]))
    sum = r + g + b
    coordinates[0][c] = r + r
    coordinates[1][c] = g.mul_add(3.0, r)
    coordinates[2][c] = b.mul_add(3.0, sum)
    coordinates[3][c] = across.mul_add(5.0, sum)
    coordinates[4][c] = down.mul_add(6.0, sum + across)
  }

  coordinates
}
