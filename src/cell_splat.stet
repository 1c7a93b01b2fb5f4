// Splats a flat area a cell at a time. Inside one cell, a pixel's weights are linear in its color
// and position. So the shares of all the cell's pixels follow exactly from a few sums of products,
// their moments, and a pixel costs one addition to those in place of six to its corners.
import masks
import cpu/simd
import cpu/simd512
import ./grid { Grid, Lanes, axis_at, batch, corner_count, dimensions, whole_weight }
import ./tag_table { Spots, TagTable, capacity, touches }
import ./tags { Tagger, Walks }
import ./tile { Run, Tile, max_run }

// The table has room for all the corners of this many cells.
pub const max_cells = capacity / touches * batch

// Four times the number of each pixel's cell.
pub type CellSpots = [CellSpot; batch]
type CellSpot = u16 where it <= 4 * (max_cells - 1)

// A cell costs about as much as this way saves on so many pixels. A patch gets some cells for free,
// since its first pixels have none to share yet.
const pixels_per_cell = 7
const free_cells = 64

// Under a radius of about 16, even a solid color has too many cells.
pub fn suits(tagger: Tagger) -> Bool {
  tagger.can_name_cells and tagger.grid.position(4, 16) < 5 * whole_weight
}

pub fn is_worthwhile(cells: Size, batches: Size) -> Bool {
  cells <= free_cells + batches * batch / pixels_per_cell
}

// A pixel's features are its red, green and blue, a 1, and then x and y within its tile. These say
// which two of them each moment multiplies.
const firsts = [0, 1, 2, 3, 0, 1, 2, 0, 1, 2, 0, 1, 2, 0, 1, 2]
const seconds = [3, 3, 3, 3, 0, 1, 2, 1, 2, 0, 4, 4, 4, 5, 5, 5]

// Neighboring pixels add to two separate sets of moments, so that they needn't wait for each other.
// The sums of x and of y alone don't fit in those, and are the two halves of an item of `places`.
// The tags and the features are those of the latest run, with eight features for each pixel.
pub type CellSplat {
  moments: [u32; 32 * max_cells] = [0; 32 * max_cells],
  places: [u64; 4 * max_cells] = [0; 4 * max_cells],
  tags: [Lanes; max_run] = [[0; batch]; max_run],
  features: [[u16; 8 * batch]; max_run] = [[0; 8 * batch]; max_run],
}

pub fn CellSplat.new() -> CellSplat { CellSplat {} }

// Adds batches from `first` on, for as long as they have few cells. Returns the cells of each, by
// column.
pub fn CellSplat.gather(
  edit self,
  edit table: TagTable,
  tile: Tile,
  tagger: Tagger,
  first: Size,
) -> List<List<CellSpots>> {
  var columns = List<List<CellSpots>>(), at = first
  while at < tile.batches.size and has_room(table) and is_worthwhile(table.count, at - first) {
    run = tile.run(at, tile.batches.size)
    if columns.is_empty() or run.y == 0 {
      columns.push([])
      columns[columns.size - 1].reserve_exact(tile.column_end(at) - at)
    }

    edit cells = columns[columns.size - 1]
    found = cells.size
    @describe(tile, run, tagger)
    @find(edit table, run.size, edit cells)
    @add(cells[found..], run)
    at += cells.size - found
  }

  columns
}

inline fn has_room(table: TagTable) -> Bool { table.count <= max_cells - batch }

// The features that are the same in every batch: the 1, and how far along the batch a pixel is.
const lane_features: [u16; 8 * batch] = make_lane_features()

fn make_lane_features() -> [u16; 8 * batch] {
  var features = [u16(0); 8 * batch]
  for i in 0..batch { (features[8 * i + 3], features[8 * i + 4]) = (1, u16(i)) }

  features
}

simd fn CellSplat.describe(edit self, tile: Tile, run: Run, tagger: Tagger) {
  simd512.enable()
  (grid, batches) = (tagger.grid, tile.batches[run.first..run.first + run.size])
  column = tile.column(grid, run)
  origin = tagger.origin(column)
  for n in 0..run.size {
    batches.prefetch(n + max_run)
    colors = batches[n]
    @tags[n] = tagger.cell_tags(grid.locate(column, run.y + n, colors), origin)

    var place = [u16(0); 32]
    for j in 0..32 {
      place[j] = if j % 8 == 4 { u16(run.x) } else if j % 8 == 5 { u16(run.y + n) } else { 0 }
    }

    for quarter in 0..4 {
      var color = [u16(0); 32]
      for j in 0..32 {
        color[j] = if j % 8 < 3 { u16(colors[j % 8][4 * quarter + j / 8]) } else { 0 }
      }

      // A batch begins at a multiple of 16, so this adds the lane to x.
      for j in 0..32 {
        @features[n][32 * quarter + j] = color[j] | place[j] | lane_features[32 * quarter + j]
      }
    }
  }
}

simd fn CellSplat.find(self, edit table: TagTable, count: Size, edit cells: List<CellSpots>) {
  require count <= max_run

  simd512.enable()
  simd.enable_gathers()
  for n in 0..count {
    if not has_room(table) { return }
    spots = table.add_row(@tags[n])
    var checked = [CellSpot(0); batch]
    for i in 0..batch { checked[i] = spots[i] }

    cells.prefetch(cells.size + 2 * max_run)
    cells.push(checked)
  }
}

simd fn CellSplat.add(edit self, cells: [CellSpots], run: Run) {
  require cells.size <= max_run

  simd512.enable()
  var seen = [u32(0); 16]
  for n in 0..cells.size {
    place = run.x + ((run.y + n) << 32)
    if run.width == batch {
      for i in 0..batch { @add_pixel(cells[n][i], n, i, place, edit seen) }
    } else {
      for i in 0..run.width { @add_pixel(cells[n][i], n, i, place, edit seen) }
    }
  }

  // This is the overflow check for all of those additions. A product is under 2^17, so a moment
  // would have to set its top bit before it could wrap.
  if masks.bitmask_x16(m => seen[m] >= 1 << 31) != 0 {
    panic("half a tile's moments fit in 31 bits")
  }
}

inline fn CellSplat.add_pixel(
  edit self,
  spot: CellSpot,
  n: Size,
  i: Size,
  place: Size,
  edit seen: [u32; 16],
) {
  require n < max_run, i < batch

  var features = [u16(0); 8], totals = [u32(0); 16]
  for f in 0..8 { features[f] = @features[n][8 * i + f] }

  at = 8 * Int(spot) + 16 * (i % 2)
  for m in 0..16 {
    totals[m] = @moments[at + m] +% u32(features[firsts[m]]) * u32(features[seconds[m]])
  }

  for m in 0..16 {
    (@moments[at + m], seen[m]) = (totals[m], seen[m] | totals[m])
  }

  @places[Int(spot) + i % 2] += u64(place + i)
}

// The corners of the cells, sixteen cells to an item, and the sums that those corners get.
pub data Shares { corners: List<Spots>, sums: List<F64> }

// Turns the moments of the table's cells into shares, and leaves their corners in the table.
pub fn CellSplat.spread(edit self, edit table: TagTable, tile: Tile, tagger: Tagger) -> Shares {
  count = table.count
  walks = tagger.walks(tile.x, tile.y, table.tags())
  table.clear()
  corners = find_corners(edit table, walks)

  // Moments are measured from the tile's corner, and this is where that lies.
  units = tagger.grid.units
  origin = [0, 0, 0, 5 * units[3] * tile.x, units[3] * tile.x + 6 * units[4] * tile.y]
  var sums = List.filled(4 * table.count, 0.0)
  for n, spots in corners {
    @spread_batch(tagger.grid, origin, n, min(batch, count - batch * n), walks[n], spots, edit sums)
  }

  Shares { corners, sums }
}

simd fn find_corners(edit table: TagTable, walks: [Walks]) -> List<Spots> {
  simd512.enable()
  simd.enable_gathers()
  var corners = List<Spots>()
  corners.reserve_exact(walks.size)
  for some_walks in walks { table.add_corners(some_walks.corners, edit corners) }

  corners
}

// This is `find_cells` for all of a cell's pixels at once, with every number multiplied by their
// values. They're all whole numbers under 2^53, so nothing is rounded.
simd fn CellSplat.spread_batch(
  edit self,
  grid: Grid,
  origin: [Int; dimensions],
  number: Size,
  count: Size,
  walks: Walks,
  spots: Spots,
  edit sums: [F64],
) {
  require count <= batch, number < max_cells / batch

  simd512.enable()
  var offsets = [[0.0; batch]; dimensions]
  for axis in 0..dimensions {
    for i in 0..batch {
      offsets[axis][i] = F64(origin[axis]) - F64(walks.cube[axis][i]) * F64(whole_weight)
    }
  }

  for i in 0..count {
    moments = @take_moments(batch * number + i)
    var fractions = coordinates_of(moments, grid), previous = [0.0; 4]
    for c in 0..4 { previous[c] = moments[3][c] * F64(whole_weight) }
    for axis in 0..dimensions {
      for c in 0..4 {
        fractions[axis][c] = moments[3][c].mul_add(offsets[axis][i], fractions[axis][c])
      }
    }

    for k in 0..corner_count {
      next = if k < dimensions { fractions[axis_at(walks.orders[i], k)] } else { [0.0; 4] }
      spot = Int(spots[batch * k + i])
      edit total = sums[spot..spot + 4]
      for c in 0..4 { total[c] += previous[c] - next[c] }
      previous = copy next
    }
  }
}

// For each feature, the sums of its products with red, green, blue and 1.
type Moments = [[F64; 4]; 6]

// Returns a cell's moments, and leaves zeros for the next patch.
inline fn CellSplat.take_moments(edit self, cell: Size) -> Moments {
  require cell < max_cells

  var m = [0.0; 16]
  for j in 0..16 {
    m[j] = F64(@moments[32 * cell + j] + @moments[32 * cell + 16 + j])
  }

  for j in 0..32 { @moments[32 * cell + j] = 0 }
  place = replace(edit @places[4 * cell], 0) + replace(edit @places[4 * cell + 1], 0)
  (x, y) = (F64(Int(place & 0xffff_ffff)), F64(Int(place >> 32)))
  [
    [m[4], m[7], m[9], m[0]],
    [m[7], m[5], m[8], m[1]],
    [m[9], m[8], m[6], m[2]],
    [m[0], m[1], m[2], m[3]],
    [m[10], m[11], m[12], x],
    [m[13], m[14], m[15], y],
  ]
}

// This is `Grid.locate`, with moments in place of one pixel's features.
inline fn coordinates_of(moments: Moments, grid: Grid) -> [[F64; 4]; dimensions] {
  [red, green, blue, _, x, y] = moments
  units = grid.units
  var coordinates = [[0.0; 4]; dimensions]
  for c in 0..4 {
    (r, g, b) = (red[c] * F64(units[0]), green[c] * F64(units[1]), blue[c] * F64(units[2]))
    (across, down) = (x[c] * F64(units[3]), y[c] * F64(units[4]))
    sum = r + g + b
    coordinates[0][c] = r + r
    coordinates[1][c] = g.mul_add(3.0, r)
    coordinates[2][c] = b.mul_add(3.0, sum)
    coordinates[3][c] = across.mul_add(5.0, sum)
    coordinates[4][c] = down.mul_add(6.0, sum + across)
  }

  coordinates
}
