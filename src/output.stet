// The folder that a run writes: flat.ppm, and the layers from tone-1.pbm, which is the darkest.
import io
import system { Stat }
import ./netpbm
import ./picture { Picture }
import ./tones { Layer }

// Whether `save` would replace or remove the file.
pub fn would_destroy(folder: Path, file: Stat) -> Bool {
  owned_paths(folder).any(path => io.stat(path) is some(found) and found.is_same_file(file))
}

// An earlier run's files all go first, as it may have had more layers, and flat.ppm comes last. So
// even after a crash the files are from one run, and if flat.ppm is there, so are all its layers.
pub fn save(folder: Path, flat: Picture, layers: [Layer]) {
  io.make_folders(folder)
  _lock = io.lock("{folder}/")
  for path in owned_paths(folder) { io.remove(path) }
  for tone, layer in layers {
    save_file(layer_path(folder, tone), netpbm.pbm_header(flat), layer)
  }

  save_file(flat_path(folder), netpbm.ppm_header(flat), flat.samples)
}

fn save_file(path: Path, header: Str, pixels: [u8]) {
  io.save_with(path, add => {
    add(header)
    add(pixels)
  })
}

// Every file that any run may write, with flat.ppm first.
fn owned_paths(folder: Path) -> List<Path> {
  var paths: List<Path> = [flat_path(folder)]
  for tone in 0..tones.max_count { paths.push(layer_path(folder, tone)) }
  paths
}

fn flat_path(folder: Path) -> Path { "{folder}/flat.ppm" }

fn layer_path(folder: Path, tone: Int) -> Path { "{folder}/tone-{tone + 1}.pbm" }
