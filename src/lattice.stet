// One pass of an edge-preserving blur. Each pixel is spread onto the corners of its cell, the
// corners are blurred with their neighbors, and each pixel is then read back from its own corners.
// Pixels of different colors lie far apart in the lattice, so they don't mix.
//
// The picture goes through in bands, from the top. The blur only reaches a few levels, so a band
// comes out soon after it went in, and the levels above it are then dropped.
import parallel
import ./grid { Grid, corner_count, total_climb }
import ./level { Level, Link, Receipt, climb }
import ./palette { Palette }
import ./patch { Patch }
import ./picture { Side }
import ./slicer
import ./tags { Tagger }
import ./tile { Tile }

// `levels` begins with level number `first`. The levels before `blurred[n]` have been blurred along
// n axes, so those before `blurred[0]` have all their pixels' shares. The rows before
// `next_row` have been splatted.
pub type Lattice {
  tagger: Tagger,
  height: Side,
  next_row: Size,
  first: Int,
  levels: List<Level>,
  blurred: [Int; corner_count + 1],
  waiting: Deque<Band>,
}
  // No two levels have the same number, and a level only has points of its own number.
  claim every i, level in @levels { level.number == @first + i }

  // No level that has been dropped is within reach of the blur, of a waiting band or of a later
  // row.
  claim every done in @blurred { @first + longest_climb <= @blurred[corner_count] <= done }
  claim every axis in 0..corner_count { @blurred[axis + 1] <= @blurred[axis] }
  claim every band in @waiting { @first <= band.first_level }
  claim @first <= @tagger.grid.first_level(@next_row)
  claim are_in_order(@waiting.items(), @tagger.grid, @next_row)

  // The blur hasn't begun on any level that a later row adds to.
  claim @next_row >= @height or @blurred[0] <= @tagger.grid.first_level(@next_row)

// A row of tiles that has been splatted. It has patches for each tile, and a receipt for each of
// the levels from `first_level` on.
type Band {
  first_level: Int,
  end_row: Size,
  tiles: List<Tile>,
  patches: List<List<Patch>>,
  receipts: List<Receipt>,
}

spec fn are_in_order(bands: [Band], grid: Grid, next_row: Int) -> Bool {
  every later, band in bands {
    band.end_row <= next_row
      and every earlier in 0..later { grid.first_level(bands[earlier].end_row) <= band.first_level }
  }
}

// The most levels that a step climbs.
const longest_climb = 5

// It begins with some empty levels above the picture, so that every level has neighbors.
pub fn Lattice.new(tagger: Tagger, height: Side) -> Lattice {
  top = tagger.grid.first_level(0)
  Lattice {
    tagger,
    height,
    next_row: 0,
    first: top - longest_climb,
    levels: List.filled_by(longest_climb, i => Level.above_picture(top - longest_climb + i)),
    blurred: [top; corner_count + 1],
    waiting: Deque(),
  }
}

// Takes the next band of the picture.
pub fn Lattice.add(edit self, take tiles: List<Tile>) {
  @splat(tiles)
  (grid, end) = (@tagger.grid, @next_row)
  @blur(if end < @height { grid.first_level(end) } else { grid.last_level(end) + 1 + total_climb })
}

// Returns the next smoothed band, if all the levels that it touches have been blurred.
pub fn Lattice.next(edit self) -> List<Tile>? {
  oldest = try @waiting.first()
  if oldest.first_level + oldest.receipts.size > @blurred[corner_count] { return none }

  var band = try @waiting.pop_front()
  @slice(edit band)

  unused =
    min(@tagger.grid.first_level(band.end_row), @blurred[corner_count] - longest_climb) - @first
  @levels.remove_range(0, unused)
  @first += unused
  take band.tiles
}

pub fn Lattice.is_done(self) -> Bool {
  @waiting.is_empty() and @blurred[0] > @tagger.grid.last_level(@height - 1)
}

// No point is stored twice, on one level or on two.
pub proof fn each_point_is_stored_once(lattice: Lattice, a: (Size, Size), b: (Size, Size)) {
  require a.0 < lattice.levels.size, a.1 < lattice.levels[a.0].points.keys.size
  require b.0 < lattice.levels.size, b.1 < lattice.levels[b.0].points.keys.size
  claim a == b or lattice.levels[a.0].points.keys[a.1] != lattice.levels[b.0].points.keys[b.1]
}

// Where a level is in `levels`. All the code finds its levels by this.
inline fn Lattice.index(self, number: Int) -> Int {
  // A level that has been dropped is never needed again.
  proved require number >= @first

  number - @first
}

fn Lattice.level(self, number: Int) -> edit Level { @levels[@index(number)] }

fn Lattice.extend_to(edit self, end: Int) {
  for number in @first + @levels.size..end { @levels.push(Level.new(number)) }
}

fn Lattice.splat(edit self, take tiles: List<Tile>) {
  require @next_row < @height, tiles.all(tile => tile.y == @next_row)

  tagger = @tagger
  var patches = parallel.map(tiles, tile => patch.splat(tile, tagger))
  first_level = tagger.grid.first_level(@next_row)
  count = patches[0][0].starts.size - 1
  @extend_to(first_level + count)
  start = @index(first_level)

  var receipts = List.filled(count, Receipt {})
  edit levels = @levels[start..][..count]
  parallel.each_index(count, n => { receipts[n] = levels[n].absorb(patches, n) })

  // The sums are the lattice's now.
  for edit of_tile in patches {
    for edit patch in of_tile { (patch.keys, patch.sums) = ([], []) }
  }

  @next_row += tiles[0].height
  @waiting.push_back(Band { first_level, end_row: @next_row, tiles, patches, receipts })
}

// Takes the blur as far as it can go, given that the levels before `complete` will get no more.
fn Lattice.blur(edit self, complete: Int) {
  proved require @blurred[0] <= complete
  proved require @next_row >= @height or complete <= @tagger.grid.first_level(@next_row)

  @extend_to(complete)
  @link(@blurred[0], complete)
  @blurred[0] = complete

  for axis in 0..corner_count {
    (start, reach) = (@blurred[axis + 1], climb(axis))
    end = max(start, @blurred[axis] - reach)
    results = @for_levels(start, end, number => {
      @level(number).blur(@level(number - reach), @level(number + reach), axis)
    })

    for i, sums in take results {
      @level(start + i).sums[axis + 1] = sums
      @level(start + i).links[axis] = Link {}
      @level(start + i - reach).sums[axis] = []
    }

    @blurred[axis + 1] = end
  }
}

fn Lattice.link(edit self, start: Int, end: Int) {
  proved require @first + longest_climb <= start <= end

  found = @for_levels(start, end, number => {
    List.filled_by(corner_count, axis => @level(number).link(@level(number - climb(axis)), axis))
  })

  for i, links in take found {
    for axis, link in take links { @level(start + i).links[axis] = link }
  }
}

// Sharing a job among the cores costs more than it saves on a few hundred points, which is all that
// a narrow picture's levels have. This limit is a rough one, and only affects the speed.
const min_shared_points = 2000

// Does a job for each of some levels, on one core if they have too few points to be worth sharing.
fn Lattice.for_levels<T>(self, start: Int, end: Int, job: fn(Int) -> T) -> List<T> {
  proved require @first <= start <= end

  points = @levels[@index(start)..@index(end)].sum(level => level.points.keys.size)
  if points < min_shared_points { return List.filled_by(end - start, i => job(start + i)) }

  parallel.filled_by(end - start, i => job(start + i))
}

fn Lattice.slice(self, edit band: Band) {
  proved require @first <= band.first_level

  (grid, levels) = (@tagger.grid, @levels[@index(band.first_level)..])
  (patches, receipts) = (band.patches[..], band.receipts[..])
  band.tiles.parallel_each((number, edit tile) => {
    earlier = patches[..number].sum(of_tile => of_tile.size)
    slicer.slice(
      edit tile,
      grid,
      patches[number],
      n => palette_of(patches[number][n], earlier + n, receipts, levels),
    )
  })
}

// `number` counts the band's patches before this one.
fn palette_of(patch: Patch, number: Int, receipts: [Receipt], levels: [Level]) -> Palette {
  var palette = Palette.new(patch.spots.size)
  for n, receipt in receipts {
    spots = patch.spots[patch.starts[n]..patch.starts[n + 1]]
    entries = receipt.entries[receipt.starts[number]..][..spots.size]
    palette.load(spots, entries, levels[n].sums[corner_count])
  }

  palette
}
