// flatten PHOTO FOLDER
import cli
import io
import system { Stat }
import ./grid { Grid, Radius, Tolerance }
import ./netpbm
import ./output
import ./picture { Picture }
import ./smoother { Passes }
import ./tones

// Smooths a photograph into flat areas with crisp edges, and divides it into tone layers.
data Options {
  photo: cli.FileOrDash,      // an 8-bit PPM or PGM, or - for standard input
  folder: cli.File,           // where to write flat.ppm, and the layers from tone-1.pbm (darkest)
  radius: Radius?,            // how far to smooth, in pixels; by default 1/150 of the longer side
  tolerance: Tolerance = 20,  // how far apart colors can be and still blend
  passes: Passes = 3,         // how many times to smooth; more is flatter
  layers: tones.Count = 4,    // how many tone layers to write
}

Options is cli.Cli {
  photo as "PHOTO",
  folder as "FOLDER",
  radius as "-r --radius",
  tolerance as "-t --tolerance",
  passes as "-p --passes",
  layers as "-l --layers"
}

// Texture is as many pixels wide as the camera made it, so the radius grows with the picture.
fn default_radius(picture: Picture) -> Radius { max(max(picture.width, picture.height) / 150, 3) }

// Also returns which file the photo was in, unless it came through a pipe.
fn read_photo(path: Path?) -> (Picture, Stat?) {
  if path is some(named) {
    return (netpbm.decode(io.reader(named).read_all()), io.stat(named))
  }

  redirected = io.open_stdin() else return (netpbm.decode(io.read_stdin()), none)
  (netpbm.decode(redirected.read_all()), redirected.stat())
}

fn main() -> u8 {
  options = cli.read<Options>("flatten") catch e { return cli.report(e) }
  folder = options.folder.path()
  var (picture, source) = read_photo(options.photo.path()) catch e {
    return match e {
      netpbm.Problem(problem) => io.report(1, "flatten: can't use the photo: {problem.message}")
      io.Error(error) => io.report(2, "flatten: {error}")
    }
  }

  if source is some(file) {
    is_at_risk = output.would_destroy(folder, file) catch e { return io.report(3, "flatten: {e}") }
    if is_at_risk {
      return io.report(2, "flatten: the output would replace the photo")
    }
  }

  grid = Grid.new(options.radius else default_radius(picture), options.tolerance)
  smoother.smooth(edit picture, grid, options.passes)

  levels = tones.brightness_levels(picture.samples)
  scale = tones.Scale.fit(tones.histogram(levels), options.layers)
  layers = List.filled_by(options.layers, tone => scale.layer(levels, picture.width, u8(tone)))
  output.save(folder, picture, layers) catch e { return io.report(3, "flatten: {e}") }

  0
}
