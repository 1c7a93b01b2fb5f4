// Keeps the cores and the disk busy together. While the smoother takes a step, the band that it
// gave last is written and the one that it takes next is read.
import io
import parallel
import tasks
import ./grid { ColumnOrRow, max_rows }
import ./photo { Photo }
import ./shades { Shades }
import ./smoother { Smoother }
import ./solid { Seen }
import ./stretch { Stretch }
import ./stretch_rules { all_stretched }
import ./tile { Tile, is_band }

// The disk is asked to catch up after this many bytes, so that little is left for the final sync.
const bytes_between_syncs = 8 << 20

// `incoming` has been read and not yet smoothed, and `outgoing` smoothed and not yet written.
type Pipeline {
  stretch: Stretch?,
  smoother: Smoother,
  incoming: List<Tile>? = none,
  outgoing: List<Tile>? = none,
  rows_read: Size = 0,
  rows_written: Size = 0,
  seen: Seen = :nothing,
}

pub fn run(
  photo: Photo,
  stretch: Stretch?,
  take smoother: Smoother,
  draft: io.File,
  edit shades: Shades,
) {
  proved require draft.name == shades.flat.path

  rows_between_syncs = bytes_between_syncs / (3 * photo.width)
  var pipeline = Pipeline { stretch, smoother }
  while pipeline.rows_written < photo.height {
    has_written = pipeline.rows_written > 0
    end = min(pipeline.rows_written + rows_between_syncs, photo.height)
    _ = tasks.all(
      () => {
        while pipeline.rows_written < end { pipeline.step(photo, draft, edit shades) }
      },
      () => {
        if has_written { draft.sync() }
      },
    )
  }
}

fn Pipeline.step(edit self, photo: Photo, draft: io.File, edit shades: Shades) {
  proved require draft.name == shades.flat.path, @rows_read <= photo.height
  claim @rows_read <= photo.height

  (finished, y) = (@outgoing.take(), @rows_read)
  rows = min(@smoother.band_rows(), photo.height - y)
  @rows_read += rows
  if finished is some(tiles) { @rows_written += tiles[0].height }

  var incoming = @incoming.take()
  stretch = @stretch
  edit smoother = @smoother
  edit seen = @seen
  (@incoming, @outgoing) = parallel.both_complete(
    () => {
      if finished is some(tiles) {
        samples = tile.join_band(tiles, photo.width)
        if not seen.allows(samples) { panic("a solid color comes back unchanged") }
        shades.add(draft, samples)
      }

      if rows == 0 { return none }
      band = read_band(photo, stretch, y, rows)
      seen.add(band)
      band
    },
    () => smoother.step(incoming.take()),
  )
}

fn read_band(photo: Photo, stretch: Stretch?, y: ColumnOrRow, rows: Size) -> List<Tile> {
  proved require 1 <= rows <= max_rows, y + rows <= photo.height
  claim never uses files except [files.read]

  // It has the photo's own rows, which are stretched just if there's a stretch.
  claim every samples: List<u8>, own: List<u8> {
    if succeeds and photo.has_samples(samples) and own == photo.rows_in(samples, y, rows) {
      match stretch {
        some(given) => is_band(result, all_stretched(own, given.low, given.high), photo.width, y)
        none => is_band(result, own, photo.width, y)
      }
    }
  }

  var band = photo.band(y, rows)
  if stretch is some(given) { given.apply(edit band) }
  band
}
