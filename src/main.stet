// flatten PHOTO FOLDER
import cli
import io
import ./grid { Grid }
import ./lattice
import ./netpbm
import ./picture { Picture }

// Smooths a photograph into flat areas with crisp edges.
data Options {
  photo: cli.FileOrDash,           // an 8-bit PPM or PGM, or - for standard input
  folder: cli.File,                // where to write flat.ppm
  radius: grid.Radius = 8,         // how far to smooth, in pixels
  tolerance: grid.Tolerance = 20,  // how different two colors can be and still blend, out of 255
  passes: Passes = 3,              // how many times to smooth; more is flatter
}

type Passes = Int where it >= 1

Options is cli.Cli {
  photo as "PHOTO",
  folder as "FOLDER",
  radius as "-r --radius",
  tolerance as "-t --tolerance",
  passes as "-p --passes"
}

fn read_photo(path: Path?) -> Picture { netpbm.decode(io.reader_or_stdin(path).read_all()) }

fn save(folder: Path, flat: Picture) {
  io.make_folders(folder)
  io.save_with("{folder}/flat.ppm", add => {
    add(netpbm.ppm_header(flat))
    add(flat.samples)
  })
}

fn main() -> u8 {
  options = cli.read<Options>("flatten") catch e { return cli.report(e) }
  var picture = read_photo(options.photo.path()) catch e {
    return match e {
      netpbm.Problem(problem) => io.report(1, "flatten: can't use the photo: {problem.message}")
      io.Error(error) => io.report(2, "flatten: {error}")
    }
  }

  grid = Grid.new(options.radius, options.tolerance)
  for _ in 0..options.passes { lattice.smooth(edit picture, grid) }

  save(options.folder.path(), picture) catch e { return io.report(3, "flatten: {e}") }
  0
}
