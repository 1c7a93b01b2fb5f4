// Sends a picture through all the passes, a band at a time. A pass starts on the top of the picture
// while the one before it is still further down, so only a few bands of each are ever in memory.
import ./grid { Grid, max_rows }
import ./lattice { Lattice }
import ./picture { Side }
import ./tags { Tagger }
import ./tile { Tile }

pub type Passes = Int where it >= 1

// `stages` has the passes that have begun and not yet ended, and `unstarted` counts the later ones.
pub type Smoother { tagger: Tagger, height: Side, stages: List<Stage>, unstarted: Int }

// Between steps, `band` is what the pass has just given. Each step first moves it on to the next.
type Stage { lattice: Lattice, band: List<Tile>? = none }

pub fn Smoother.new(height: Side, grid: Grid, passes: Passes, rows: Int) -> Smoother {
  Smoother { tagger: Tagger.new(grid, rows), height, stages: [], unstarted: passes }
}

// A taller band shares fewer points with the next, so it's quicker. But each band has to wait in
// memory for all the rows that reach it, so it's best if a whole number of bands just covers those.
pub fn best_rows(grid: Grid) -> Int {
  reached = grid.rows_reached()
  max(reached.ceil_div(reached.ceil_div(max_rows)), 16)
}

// How many rows each band has to have, but for the last.
pub fn Smoother.band_rows(self) -> Size { @tagger.rows }

// Takes the picture's next band, if there is one, and returns the next smoothed band if it's ready.
pub fn Smoother.step(edit self, take band: List<Tile>?) -> List<Tile>? {
  var moving = band
  for edit stage in @stages { swap(edit stage.band, edit moving) }

  if moving is not none and @unstarted > 0 {
    @stages.push(Stage { lattice: Lattice.new(@tagger, @height), band: moving.take() })
    @unstarted -= 1
  }

  @stages.retain(stage => stage.band is not none or not stage.lattice.is_done())
  @stages.parallel_each((_, edit stage) => {
    if stage.band.take() is some(tiles) { stage.lattice.add(tiles) }
    stage.band = stage.lattice.next()
  })

  if @unstarted > 0 { none } else { (try @stages.last()).band.take() }
}
