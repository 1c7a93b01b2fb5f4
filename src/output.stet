// The folder that a run writes: flat.ppm, and the layers from tone-1.pbm, which is the darkest.
import cores
import io
import system { Stat }
import tasks
import ./netpbm
import ./picture { Side }
import ./tones { Count, Histogram, Scale }

// Whether a run would replace or remove the file.
pub fn would_destroy(folder: Path, file: Stat) -> Bool {
  paths = all_names().flat_map(name => [final_path(folder, name), draft_path(folder, name)])
  paths.any(path => io.stat(path) is some(found) and found.is_same_file(file))
}

// The layers can't be made until the whole picture has been seen, so this keeps the brightness of
// each band that has been written, and a count of its levels.
pub type Shades { bands: List<List<u8>> = [], pixels_at: Histogram = [0; 256] }

pub fn Shades.add(edit self, samples: [u8]) {
  levels = tones.brightness_levels(samples)
  for level, count in tones.histogram(levels) { @pixels_at[level] += count }

  @bands.push(levels)
}

// `fill` adds the smoothed picture's samples to the file and to the shades that it's given.
//
// Each file is written under a hidden name. Once they're all on the disk, an earlier run's files
// all go, as it may have had more layers, and flat.ppm is the last to get its name. So even after a
// crash the files are from one run, and if flat.ppm is there, so are all its layers.
pub fn save<E>(
  folder: Path,
  width: Side,
  height: Side,
  count: Count,
  fill: fn(io.File, edit Shades) fails E | io.Error,
) {
  io.make_folders(folder)
  _lock = io.lock("{folder}/")
  remove_drafts(folder)
  {
    var shades = Shades {}
    flat = io.create_new(draft_path(folder, flat_name), replacing: none)
    flat.add(netpbm.ppm_header(width, height))
    fill(flat, edit shades)
    _ = tasks.all(() => draft_layers(folder, width, height, count, shades), () => flat.sync())
    publish(folder, count)
  } catch e {
    // If this fails too, the next run removes them.
    remove_drafts(folder) catch _ {}
    fail e
  }
}

fn draft_layers(folder: Path, width: Side, height: Side, count: Count, shades: Shades) {
  scale = Scale.fit(shades.pixels_at, count)
  _ = cores.map(List.filled_by(count, tone => tone), tone => {
    file = io.create_new(draft_path(folder, layer_name(tone)), replacing: none)
    file.add(netpbm.pbm_header(width, height))
    for levels in shades.bands { file.add(scale.layer(levels, width, u8(tone))) }

    file.sync()
  })
}

fn publish(folder: Path, count: Count) {
  for name in all_names() { io.remove(final_path(folder, name)) }
  for name in List.filled_by(count, layer_name) + [flat_name] {
    io.rename(draft_path(folder, name), final_path(folder, name))
  }
}

fn remove_drafts(folder: Path) {
  for name in all_names() { io.remove(draft_path(folder, name), durable: false) }
}

const flat_name = "flat.ppm"

fn layer_name(tone: Int) -> Text { "tone-{tone + 1}.pbm" }

// Every file that any run may write, with flat.ppm first.
fn all_names() -> List<Text> {
  var names: List<Text> = [flat_name]
  for tone in 0..tones.max_count { names.push(layer_name(tone)) }
  names
}

fn final_path(folder: Path, name: Str) -> Path { "{folder}/{name}" }

fn draft_path(folder: Path, name: Str) -> Path { "{folder}/.{name}.unfinished" }
