// flatten PHOTO FOLDER
import cli
import io
import ./grid { Grid, Radius, Tolerance }
import ./lines { Style }
import ./marks { Edge }
import ./netpbm
import ./output
import ./pen { Pen }
import ./photo { Photo, Unreadable }
import ./picture { Side }
import ./pipeline
import ./shades { Shades }
import ./smoother { Passes, Smoother }
import ./stretch { Stretch }
import ./strokes { Length }
import ./survey
import ./tones
import ./transcript

// Smooths a photograph into flat areas with crisp edges, and divides it into tone layers.
data Options {
  photo: cli.FileOrDash,      // an 8-bit PPM or PGM, or - for standard input
  folder: cli.File,           // where to write flat.ppm, and the layers from tone-1.pbm (darkest)
  radius: Radius?,            // how far to smooth, in pixels; by default 1/150 of the longer side
  tolerance: Tolerance = 20,  // how far apart colors can be and still blend
  passes: Passes = 3,         // how many times to smooth; more is flatter
  layers: tones.Count = 4,    // how many tone layers to write
  stretch: Bool,              // first widen the range of a dark or hazy photo
  lines: Bool,                // also write lines.pbm, the lines to trace, and preview.pgm
  edge: Edge?,                // the contrast that a line needs; by default the tolerance
  shortest: Length?,          // the shortest line; by default 1/75 of the longer side
  pen: Pen?,                  // how wide a line is; by default 1/1500 of the longer side
}
  where lines or (edge is none and shortest is none and pen is none),
    "--edge, --shortest and --pen need --lines"

Options is cli.Cli {
  photo as "PHOTO",
  folder as "FOLDER",
  radius as "-r --radius",
  tolerance as "-t --tolerance",
  passes as "-p --passes",
  layers as "-l --layers"
}

// Files are only written through a transcript, and only `publish` gives them their names.
claim never uses files except [
  files.read,
  io.Folder.open_or_create,
  io.Folder.lock,
  io.File.sync,
  transcript.create,
  transcript.Transcript.add,
  output.publish,
  output.remove_drafts,
]

// A folder's name may come to mean another, so files are only changed in a folder that's open.
claim never uses files except [
  files.read,
  io.Folder.open_or_create,
  io.Folder.lock,
  io.Folder.create_new,
  io.Folder.remove,
  io.Folder.rename,
  io.File.add,
  io.File.sync,
]

claim never uses output.publish except [output.save]
claim never uses output.remove_drafts except [output.save]
claim never uses transcript.create except [output.save]

// Texture is as many pixels wide as the camera made it, so the radius grows with the picture.
fn default_radius(width: Side, height: Side) -> Radius { max(max(width, height) / 150, 3) }

fn default_shortest(width: Side, height: Side) -> Length { max(max(width, height) / 75, 4) }

fn default_pen(width: Side, height: Side) -> Pen { max(max(width, height) / 1500, 1) }

// Returns none unless lines are asked for.
fn Options.style(self, width: Side, height: Side) -> Style? {
  if not @lines { return none }
  Style {
    edge: @edge else @tolerance,
    shortest: @shortest else default_shortest(width, height),
    pen: @pen else default_pen(width, height),
  }
}

fn Options.plan(self, width: Side, height: Side) -> output.Plan {
  output.Plan { width, height, layer_count: @layers, style: @style(width, height) }
}

// Returns the stretch that the photo was given, if any. Finding it reads the whole photo, so that
// waits until `output.save` calls this. A run that can't use its folder then fails at once, and for
// that reason, even if the photo has changed too.
fn stretch_and_smooth(
  photo: Photo,
  options: Options,
  draft: io.File,
  edit shades: Shades,
) -> Stretch? {
  proved require draft.name == shades.flat.path

  radius = options.radius else default_radius(photo.width, photo.height)
  grid = Grid.new(radius, options.tolerance)
  passes = Smoother.new(photo.height, grid, options.passes, smoother.best_rows(grid))
  stretch = if options.stretch { survey.find_stretch(photo) } else { none }
  pipeline.run(photo, stretch, passes, draft, edit shades)
  stretch
}

fn main() -> u8 {
  // Nothing is saved until the photo's file has been found to be out of harm's way.
  claim before output.save(into, _, _, _) {
    any Photo.open(_) returned photo {
      photo.file is not some(file) or any output.would_destroy(folder, checked) returned false {
        folder.name == into.name and checked == file
      }
    }
  }

  // A damaged photo ends the run before any folder is opened or made.
  claim before io.Folder.open_or_create(_) { Photo.open returned _ }
  claim if Photo.open failed netpbm.Problem(_) { result == 1 }

  // The photo gets the stretch that was found for it if that was asked for, and otherwise none.
  claim before pipeline.run(smoothed, given, _, _, _) {
    any cli.read<Options> returned asked {
      if asked.stretch { survey.find_stretch(smoothed) returned given } else { given is none }
    }
  }

  // It opens just one folder.
  claim io.Folder.open_or_create.calls.size <= 1

  // A run that reports success has put its files in place, unless it only printed help.
  claim if result == 0 { output.publish returned _ or cli.read<Options> failed _ }

  options = cli.read<Options>("flatten") catch e { return cli.report(e) }
  photo = Photo.open(options.photo.path()) catch e {
    return match e {
      netpbm.Problem(problem) => io.report(1, "flatten: can't use the photo: {problem.message}")
      io.Error(error) => io.report(2, "flatten: {error}")
    }
  }

  path = options.folder.path()
  folder = io.Folder.open_or_create(path) catch e { return io.report(3, "flatten: {e}") }
  if photo.file is some(file) {
    is_at_risk = output.would_destroy(folder, file) catch e { return io.report(3, "flatten: {e}") }
    if is_at_risk {
      return io.report(2, "flatten: the output would replace the photo")
    }
  }

  plan = options.plan(photo.width, photo.height)
  stretch = output.save(folder, path, plan, (draft, edit shades) => {
    stretch_and_smooth(photo, options, draft, edit shades)
  }) catch e {
    return match e {
      Unreadable(problem) => io.report(2, "flatten: {problem.error}")
      io.Error(error) => io.report(3, "flatten: {error}")
    }
  }

  if options.stretch and stretch is none {
    Log.line("flatten: the photo has too little contrast to stretch, so it wasn't stretched")
  }

  0
}
