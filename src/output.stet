// The folder that a run writes: flat.ppm, and the layers from tone-1.pbm, which is the darkest.
import cores
import io
import system { Stat }
import tasks
import ./picture { Side }
import ./shades { Shades, is_mask }
import ./tones { Count, Scale }
import ./transcript { Finished }

// Whether a run would replace or remove the file.
pub fn would_destroy(folder: Path, file: Stat) -> Bool {
  paths = all_names().flat_map(name => [final_path(folder, name), draft_path(folder, name)])
  paths.any(path => io.stat(path) is some(found) and found.is_same_file(file))
}

// `fill` adds the smoothed picture's rows to the shades, which write them to the file.
//
// Each file is written under a hidden name. Once they're all on the disk, an earlier run's files
// all go, as it may have had more layers, and flat.ppm is the last to get its name. So even after a
// crash the files are from one run, and if flat.ppm is there, so are all its layers.
pub fn save<E>(
  folder: Path,
  width: Side,
  height: Side,
  count: Count,
  fill: fn(io.File, edit Shades) fails E | io.Error,
) {
  claim if succeeds {
    any publish(into, _, layers, _, _, _) returned _ { into == folder and layers.size == count }
  }

  io.make_folders(folder)
  _lock = io.lock("{folder}/")
  remove_drafts(folder)
  {
    var (flat, shades) = Shades.create(draft_path(folder, flat_name), width, height)
    fill(flat, edit shades)
    scale = shades.scale(count)
    (layers, _) = tasks.all(() => draft_layers(folder, shades, scale), () => flat.sync())
    publish(folder, shades.finish(flat), layers, width, height, scale)
  } catch e {
    // If this fails too, the next run removes them.
    remove_drafts(folder) catch _ {}
    fail e
  }
}

fn draft_layers(folder: Path, shades: Shades, scale: Scale) -> List<Finished> {
  claim if succeeds {
    are_layers(folder, result, shades.flat.bytes, shades.width, shades.height, scale)
  }

  cores.map(List.filled_by(scale.count, tone => tone), tone => {
    shades.write_layer(draft_path(folder, layer_name(tone)), scale, u8(tone))
  })
}

// There's a draft for each of the scale's tones, which is that tone's mask of the picture.
spec fn are_layers(
  folder: Path,
  layers: [Finished],
  flat: [u8],
  width: Side,
  height: Side,
  scale: Scale,
) -> Bool {
  layers.size == scale.count and every tone, layer in layers {
    layer.name == draft_path(folder, layer_name(tone)).display()
      and is_mask(layer.bytes, flat, width, height, scale, tone)
  }
}

fn publish(
  folder: Path,
  flat: Finished,
  layers: [Finished],
  width: Side,
  height: Side,
  scale: Scale,
) {
  // Each pixel of flat.ppm is black in the mask of its brightness's tone, and in no other.
  proved require flat.name == draft_path(folder, flat_name).display()
  proved require are_layers(folder, layers, flat.bytes, width, height, scale)

  // Those are the files that get their names, and the picture is the last.
  claim before io.rename(from, to, _) {
    (is_move(folder, flat_name, from, to) and are_layers_named(folder, layers.size))
      or any tone in 0..layers.size { is_move(folder, layer_name(tone), from, to) }
  }

  claim if succeeds {
    is_named(folder, flat_name) and are_layers_named(folder, layers.size)
  }

  // By then, all of an earlier run's files have gone.
  claim before io.rename(_, _, _) {
    is_removed(folder, flat_name)
      and every tone in 0..tones.max_count { is_removed(folder, layer_name(tone)) }
  }

  io.remove(final_path(folder, flat_name))
  for tone in 0..tones.max_count { io.remove(final_path(folder, layer_name(tone))) }
  for tone in 0..layers.size { put_in_place(folder, layer_name(tone)) }
  put_in_place(folder, flat_name)
}

fn put_in_place(folder: Path, name: Str) {
  io.rename(draft_path(folder, name), final_path(folder, name))
}

spec fn is_move(folder: Path, name: Str, from: Path, to: Path) -> Bool {
  from == draft_path(folder, name) and to == final_path(folder, name)
}

spec fn is_named(folder: Path, name: Str) -> Bool {
  any io.rename(from, to, _) returned _ { is_move(folder, name, from, to) }
}

spec fn are_layers_named(folder: Path, count: Int) -> Bool {
  every tone in 0..count { is_named(folder, layer_name(tone)) }
}

spec fn is_removed(folder: Path, name: Str) -> Bool {
  any io.remove(path, _) returned _ { path == final_path(folder, name) }
}

fn remove_drafts(folder: Path) {
  for name in all_names() { io.remove(draft_path(folder, name), durable: false) }
}

const flat_name = "flat.ppm"

fn layer_name(tone: Int) -> Text { "tone-{tone + 1}.pbm" }

// Every file that any run may write, with flat.ppm first.
fn all_names() -> List<Text> {
  var names: List<Text> = [flat_name]
  for tone in 0..tones.max_count { names.push(layer_name(tone)) }
  names
}

fn final_path(folder: Path, name: Str) -> Path { "{folder}/{name}" }

fn draft_path(folder: Path, name: Str) -> Path { "{folder}/.{name}.unfinished" }
