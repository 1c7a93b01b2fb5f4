// The photograph that's being flattened. A raw PPM in a file is read a few rows at a time, as
// they're needed. Anything else is read whole, since it can't be known to be sound until its end.
import io
import system { Stat }
import ./grid { Place }
import ./netpbm
import ./picture { Picture, Side }
import ./tile { Tile }

// `file` says which file it's in, unless it came through a pipe.
pub type Photo {
  pub readonly width: Side,
  pub readonly height: Side,
  pub readonly file: Stat?,
  pixels: Pixels,
}

type Pixels = loaded(List<u8>) | stored(file: io.File, start: Size)

// This tells a failure to read the photo's rows from a failure to write the output.
pub data Unreadable { error: io.Error }

// A header with longer comments than this is still read, along with the whole file.
const usual_header_size = 4096

// Opens standard input if there's no path. A damaged picture is refused here, and not later.
pub fn Photo.open(path: Path?) -> Photo {
  if path is some(named) {
    if io.stat(named)?.kind == :file { return from_file(io.open(named)) }
    return loaded(netpbm.decode(io.reader(named).read_all()), io.stat(named))
  }

  redirected = io.open_stdin() else return loaded(netpbm.decode(io.read_stdin()), none)
  from_file(redirected)
}

fn from_file(take file: io.File) -> Photo {
  stat = file.stat()
  var start = [u8(0); usual_header_size]
  size = file.read_at(0, edit start)
  if netpbm.raw_layout(start[..size], stat.size) is some(layout) {
    pixels = Pixels.stored(file, layout.start)
    return Photo { width: layout.width, height: layout.height, file: stat, pixels }
  }

  loaded(netpbm.decode(file.read_all()), stat)
}

fn loaded(take picture: Picture, file: Stat?) -> Photo {
  Photo {
    width: picture.width,
    height: picture.height,
    file,
    pixels: :loaded(take picture.samples),
  }
}

// Returns some whole rows, from row y on.
pub fn Photo.band(self, y: Place, rows: Size) -> List<Tile> {
  (offset, size) = (3 * @width * y, 3 * @width * rows)
  match @pixels {
    :loaded(samples) => tile.cut_band(samples[offset..offset + size], @width, y)
    :stored(file, start) => {
      samples = @read_unchanged(file, start + offset, size) catch error {
        fail Unreadable { error }
      }

      tile.cut_band(samples, @width, y)
    }
  }
}

// Rows from before and after a change would make a picture that never was.
fn Photo.read_unchanged(self, file: io.File, at: Size, size: Size) -> List<u8> {
  samples = file.read_exact(at, size) else fail file.error(:changed)
  if file.stat() != @file { fail file.error(:changed) }
  samples
}
