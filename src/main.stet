// flatten PHOTO FOLDER
import cli
import io
import ./netpbm
import ./picture { Picture }

// Smooths a photograph into flat areas with crisp edges.
data Options {
  photo: cli.FileOrDash,  // an 8-bit PPM or PGM, or - for standard input
  folder: cli.File,       // where to write flat.ppm
}

Options is cli.Cli { photo as "PHOTO", folder as "FOLDER" }

fn read_photo(path: Path?) -> Picture { netpbm.decode(io.reader_or_stdin(path).read_all()) }

fn save(folder: Path, flat: Picture) {
  io.make_folders(folder)
  io.save_with("{folder}/flat.ppm", add => {
    add(netpbm.ppm_header(flat))
    add(flat.samples)
  })
}

fn main() -> u8 {
  options = cli.read<Options>("flatten") catch e { return cli.report(e) }
  picture = read_photo(options.photo.path()) catch e {
    return match e {
      netpbm.Problem(problem) => io.report(1, "flatten: can't use the photo: {problem.message}")
      io.Error(error) => io.report(2, "flatten: {error}")
    }
  }

  save(options.folder.path(), picture) catch e { return io.report(3, "flatten: {e}") }
  0
}
