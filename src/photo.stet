// The photograph that's being flattened. A raw PPM in a file is read a few rows at a time, as
// they're needed. Anything else is read whole, since it can't be known to be sound until its end.
// But reading stops soon after any damage, as a wrong file may be far larger than memory.
import io
import system { Stat }
import ./grid { ColumnOrRow, max_rows }
import ./netpbm { RawLayout }
import ./netpbm_format { height_of, is_sound, sample_of, width_of }
import ./picture { Picture, Side }
import ./tile { Tile, is_band }

// `file` says which file it's in, unless it came through a pipe.
pub type Photo {
  pub readonly width: Side,
  pub readonly height: Side,
  pub readonly file: Stat?,
  pixels: Pixels,
}
  where match pixels {
    :loaded(samples) => samples.size == 3 * width * height
    :stored(_, start) => start <= usual_header_size
  }

type Pixels = loaded(List<u8>) | stored(file: io.File, start: Size)

// Whether a file with these contents is sound, and is this photo.
pub spec fn Photo.is_from(self, contents: [u8]) -> Bool {
  match @pixels {
    :loaded(samples) => is_sound(contents)
      and @width == width_of(contents)
      and @height == height_of(contents)
      and every i, sample in samples { sample == sample_of(contents, i) }
    :stored(_, start) => RawLayout { width: @width, height: @height, start }.describes(contents)
  }
}

// Whether what has been read of the photo's rows so far agrees with these contents.
pub spec fn Photo.still_holds(self, contents: [u8]) -> Bool {
  @pixels is not :stored(file, _) or io.holds(file.name, contents)
}

// Whether these are the samples of a file that's this photo, and that still holds.
pub spec fn Photo.has_samples(self, samples: [u8]) -> Bool {
  samples.size == 3 * @width * @height and any contents: List<u8> {
    @is_from(contents)
      and @still_holds(contents)
      and every i, sample in samples { sample == sample_of(contents, i) }
  }
}

pub spec fn Photo.rows_in(self, samples: [u8], y: Int, rows: Int) -> [u8] {
  require 0 <= y, 0 <= rows, y + rows <= @height, samples.size == 3 * @width * @height

  samples[3 * @width * y..3 * @width * y + 3 * @width * rows]
}

// This tells a failure to read the photo's rows from a failure to write the output.
pub data Unreadable { error: io.Error }

// A header with longer comments than this is still read, along with the whole file.
const usual_header_size = 4096

// Each look for damage starts from the top, so it waits until this many times as much has been
// read.
const growth_between_looks = 4

// Opens standard input if there's no path. A damaged picture is refused here, and not later.
pub fn Photo.open(path: Path?) -> Photo {
  claim never panics

  if path is some(named) {
    if io.stat(named)?.kind == :file { return from_file(io.open(named)) }
    return loaded(read_stream(io.reader(named)), io.stat(named))
  }

  redirected = io.open_stdin() else return loaded(read_stream(io.stdin()), stat_of_stream())
  from_file(redirected)
}

// Standard input that has to be read in order may still be a file, if that's open for writing too
// or has been partly read. Where the system can't say, it counts as a pipe.
fn stat_of_stream() -> Stat? {
  io.stat("/dev/stdin") catch _ { none }
}

fn from_file(take file: io.File) -> Photo {
  spec name = (old file).name
  claim never uses files except [files.read]
  claim every contents: List<u8> {
    if succeeds and io.holds(name, contents) { result.is_from(contents) }
  }

  claim every contents: List<u8> {
    if io.holds(name, contents) and is_sound(contents) { succeeds or fails io.Error }
  }

  stat = file.stat()
  var start = [u8(0); usual_header_size + 1]  // The layout depends on the byte after the header.
  size = file.read_at(0, edit start)
  if netpbm.raw_layout(start[..size], file.size()) is some(layout) {
    pixels = Pixels.stored(file, layout.start)
    return Photo { width: layout.width, height: layout.height, file: stat, pixels }
  }

  loaded(read_file(file), stat)
}

// Returns the whole file, or else a start of it that's damaged.
fn read_file(file: io.File) -> List<u8> {
  claim never uses files except [files.read]
  claim every contents: List<u8> {
    if succeeds and io.holds(file.name, contents) { stands_for(result, contents) }
  }

  var size = usual_header_size
  while size < file.size() {
    start = file.read_exact(0, size) else break
    if netpbm.is_damaged_start(start) { return start }
    size = size.checked_mul(growth_between_looks) else break
  }

  file.read_all()
}

// Returns the whole stream, or else a start of it that's damaged.
fn read_stream(take input: io.Reader) -> List<u8> {
  spec name = (old input).name
  proved require input.position() == 0, input.end == system.no_limit
  claim never uses files except [files.read]
  claim every contents: List<u8> {
    if succeeds and io.holds(name, contents) { stands_for(result, contents) }
  }

  var start = List<u8>(), next_look: Size = usual_header_size
  while input.fill(1) > 0 {
    invariant input.name == name and input.end == system.no_limit
    invariant every contents: List<u8> {
      if io.holds(name, contents) {
        start.is_prefix_of(contents) and start.size == input.position()
      }
    }

    start.extend(input.buffered())
    input.skip(input.buffered().size)
    if start.size >= next_look {
      if netpbm.is_damaged_start(start) { break }
      next_look *= growth_between_looks
    }
  }

  start
}

// Reading only stops early if what has been read is damaged, and so is the whole.
spec fn stands_for(bytes: [u8], contents: [u8]) -> Bool {
  bytes == contents or (not is_sound(bytes) and not is_sound(contents))
}

fn loaded(take contents: List<u8>, file: Stat?) -> Photo {
  claim succeeds == is_sound(old contents)
  claim if succeeds { result.is_from(old contents) }

  Picture { width, height, samples } = netpbm.decode(contents)
  Photo { width, height, file, pixels: :loaded(samples) }
}

// Returns some whole rows, from row y on.
pub fn Photo.band(self, y: ColumnOrRow, rows: Size) -> List<Tile> {
  proved require 1 <= rows <= max_rows, y + rows <= @height
  claim never panics
  claim never uses files except [files.read]
  claim every contents: List<u8> {
    if succeeds and @is_from(contents) and @still_holds(contents) {
      any samples: List<u8> {
        samples.size == 3 * @width * rows
          and is_band(result, samples, @width, y)
          and every i, sample in samples { sample == sample_of(contents, 3 * @width * y + i) }
      }
    }
  }

  claim every all: List<u8> {
    if succeeds and @has_samples(all) { is_band(result, @rows_in(all, y, rows), @width, y) }
  }

  (offset, size) = (3 * @width * y, 3 * @width * rows)
  match @pixels {
    :loaded(samples) => tile.cut_band(samples[offset..offset + size], @width, y)
    :stored(file, start) => {
      samples = @read_unchanged(file, start + offset, size) catch error {
        fail Unreadable { error }
      }

      tile.cut_band(samples, @width, y)
    }
  }
}

// Returns the samples from number `start` up to `end`.
pub fn Photo.samples(self, start: Size, end: Size) -> List<u8> {
  require start <= end <= 3 * @width * @height
  claim never uses files except [files.read]
  claim if succeeds { result.size == end - start }
  claim every all: List<u8> {
    if succeeds and @has_samples(all) { result == all[start..end] }
  }

  match @pixels {
    :loaded(samples) => copy samples[start..end]
    :stored(file, first) => @read_unchanged(file, first + start, end - start) catch error {
      fail Unreadable { error }
    }
  }
}

// Rows from before and after a change would make a picture that never was.
fn Photo.read_unchanged(self, file: io.File, at: Size, size: Size) -> List<u8> {
  samples = file.read_exact(at, size) else fail file.error(:changed)
  if file.stat() != @file { fail file.error(:changed) }
  samples
}
