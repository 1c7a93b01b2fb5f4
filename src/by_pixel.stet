// Splats each pixel straight onto its six corners.
import cpu/simd
import cpu/simd512
import ./grid { Colors, Column, Row, batch, corner_count, find_cells, max_rows }
import ./tag_table { Spots, TagTable, capacity, touches }
import ./tags { Tagger }
import ./tile { Tile }

// Corners are found for this many batches, and then their shares are added. Two short loops keep
// the processor busier than one long one.
const run = 8

// `sums` is what each spot has gathered, and `weights` are those of the latest run.
pub type Scratch {
  pub readonly sums: [F64; 4 * capacity] = [0.0; 4 * capacity],
  weights: [[[F64; batch]; corner_count]; run] = [[[0.0; batch]; corner_count]; run],
}

pub fn Scratch.new() -> Scratch { Scratch {} }

pub fn Scratch.clear(edit self, point_count: Size) { @sums[..4 * point_count].fill(0.0) }

// Adds batches from `first` on, until the table may be full or the tags' window ends. Returns the
// corners of each.
pub fn Scratch.splat(
  edit self,
  edit table: TagTable,
  tile: Tile,
  tagger: Tagger,
  first: Size,
) -> List<Spots> {
  end = min((first / tile.height + tagger.columns) * tile.height, tile.batches.size)
  var corners = List<Spots>()
  corners.reserve(end - first)
  while first + corners.size < end and not is_full(table) {
    (at, found) = (first + corners.size, corners.size)
    (number, row) = (at / tile.height, at % tile.height)
    batches = tile.batches[at..at + min(run, tile.height - row)]
    @find_run(edit table, batches, tagger, tile.column(tagger.grid, number), row, edit corners)
    @add_run(batches, corners[found..], min(tile.width - batch * number, batch))
  }

  corners
}

inline fn is_full(table: TagTable) -> Bool { table.count > capacity - touches }

// Finds the corners and the weights of some batches of a column, which begin at `top`.
simd fn Scratch.find_run(
  edit self,
  edit table: TagTable,
  batches: [Colors],
  tagger: Tagger,
  column: Column,
  top: Row,
  edit corners: List<Spots>,
) {
  require batches.size <= run, top + batches.size <= max_rows

  simd512.enable()
  simd.enable_gathers()
  (grid, origin, strides) = (tagger.grid, tagger.origin(column), tagger.strides)
  for n in 0..min(batches.size, run) {
    if is_full(table) { return }
    batches.prefetch(n + 2 * run)
    cells = find_cells(grid.locate(column, top + n, batches[n]), origin, strides)
    edit weights = @weights[n]
    for k in 0..corner_count {
      for i in 0..batch { weights[k][i] = F64(cells.weights[k][i]) }
    }

    table.add_corners(cells.corners, edit corners)
  }
}

// Adds the shares of the batches that `find_run` has just found corners for.
simd fn Scratch.add_run(edit self, batches: [Colors], corners: [Spots], real_lanes: Size) {
  require corners.size <= batches.size <= run, real_lanes <= batch

  for n, spots in corners {
    var values = [u8(0); 4 * batch]
    for i in 0..batch {
      for c in 0..4 {
        values[4 * i + c] = if c == 3 { 1 } else { batches[n][c][i] }
      }
    }

    for i in 0..real_lanes {
      var value = [0.0; 4], totals = [[0.0; 4]; corner_count], places = [0; corner_count]
      for c in 0..4 { value[c] = F64(i32(values[4 * i + c])) }

      // A pixel's corners are all different. Loading them all before storing any is twice as quick.
      for k in 0..corner_count {
        places[k] = Int(spots[batch * k + i])
        for c in 0..4 {
          totals[k][c] = value[c].mul_add(@weights[n][k][i], @sums[places[k] + c])
        }
      }

      for k in 0..corner_count {
        for c in 0..4 { @sums[places[k] + c] = totals[k][c] }
      }
    }
  }
}
