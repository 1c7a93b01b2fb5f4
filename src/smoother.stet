// Sends a picture through all the passes, a band at a time. A pass starts on the top of the picture
// while the one before it is still further down, so only a few bands of each are ever in memory.
import parallel
import ./grid { Grid }
import ./lattice { Lattice }
import ./picture { Picture, Side }
import ./tags { Tagger }
import ./tile { Tile }

pub type Passes = Int where it >= 1

// The height of a band, unless the grid is too fine for that.
const band_rows = 64

// `stages` has the passes that have begun and not yet ended, and `unstarted` counts the later ones.
pub type Smoother {
  tagger: Tagger,
  width: Side,
  height: Side,
  stages: List<Stage>,
  unstarted: Int,
  pub readonly rows_taken: Size = 0,
  rows_given: Size = 0,
}

// Between steps, `band` is what the pass has just given. Each step first moves it on to the next.
type Stage { lattice: Lattice, band: List<Tile>? = none }

pub fn Smoother.new(
  width: Side,
  height: Side,
  grid: Grid,
  passes: Passes,
  rows: Int = band_rows,
) -> Smoother {
  Smoother { tagger: Tagger.new(grid, rows), width, height, stages: [], unstarted: passes }
}

// How many rows the next step takes.
pub fn Smoother.rows_wanted(self) -> Size { min(@tagger.rows, @height - @rows_taken) }

pub fn Smoother.is_done(self) -> Bool { @rows_given == @height }

// Takes the samples of the picture's next rows, and returns those of the next smoothed rows, if any
// are ready.
pub fn Smoother.step(edit self, samples: [u8]) -> List<u8> {
  require samples.size == 3 * @width * @rows_wanted()

  var moving = if samples.is_empty() { none } else { cut(samples, @width, @rows_taken) }
  @rows_taken += @rows_wanted()
  for edit stage in @stages { swap(edit stage.band, edit moving) }

  if moving is not none and @unstarted > 0 {
    @stages.push(Stage { lattice: Lattice.new(@tagger, @height), band: moving.take() })
    @unstarted -= 1
  }

  @stages.retain(stage => stage.band is not none or not stage.lattice.is_done())
  @stages.parallel_each((_, edit stage) => {
    if stage.band.take() is some(tiles) { stage.lattice.add(tiles) }
    stage.band = stage.lattice.next()
  })

  if @unstarted > 0 { return [] }
  tiles = @stages[@stages.size - 1].band.take() else return []
  @rows_given += tiles[0].height
  joined(tiles, @width)
}

fn cut(samples: [u8], width: Side, y: Int) -> List<Tile> {
  parallel.filled_by(width.ceil_div(tile.max_width), n => {
    Tile.cut(samples, width, n * tile.max_width, y)
  })
}

fn joined(tiles: [Tile], width: Side) -> List<u8> {
  var samples = List.filled(3 * width * tiles[0].height, u8(0))
  samples.parallel_chunks(3 * width, (start, edit row) => {
    for tile in tiles { tile.paste_row(start / (3 * width), edit row) }
  })

  samples
}

pub fn smooth(edit picture: Picture, grid: Grid, passes: Passes, rows: Int = band_rows) {
  var smoother = Smoother.new(picture.width, picture.height, grid, passes, rows), end = 0
  row_size = 3 * picture.width
  while not smoother.is_done() {
    rest = picture.samples[smoother.rows_taken * row_size..]
    samples = smoother.step(rest[..smoother.rows_wanted() * row_size])
    picture.samples[end..end + samples.size].copy_from(samples)
    end += samples.size
  }
}
