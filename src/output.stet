// The folder that a run writes: flat.ppm, the layers from tone-1.pbm, which is the darkest, and the
// lines and their preview if they're asked for.
import cores
import io
import system { Stat }
import tasks
import ./bitmap_rules { bitmap_size }
import ./lines { Style, are_lines }
import ./mark_rules { Image }
import ./picture { Side }
import ./preview { is_preview }
import ./shades { Shades, is_mask, pbm_start, ppm_start }
import ./tones { Count, Scale }
import ./transcript { Finished }

// Whether a run would replace or remove the file.
pub fn would_destroy(folder: io.Folder, file: Stat) -> Bool {
  names = all_names().flat_map(name => [copy name, draft_name(name)])
  names.any(name => folder.stat(name) is some(found) and found.is_same_file(file))
}

// What a run is to write. With no `style`, there are no lines.
pub data Plan { width: Side, height: Side, layer_count: Count, style: Style? }

// `fill` adds the smoothed picture's rows to the shades, which write them to the file. `path` is
// where the folder was when it was opened.
//
// Each file is written under a hidden name. Once they're all on the disk, an earlier run's files
// all go, as it may have had more layers, and flat.ppm is the last to get its name. So even after a
// crash the files are from one run, and if flat.ppm is there, so are all its run's files.
pub fn save<E>(
  folder: io.Folder,
  path: Path,
  plan: Plan,
  fill: fn(io.File, edit Shades) fails E | io.Error,
) {
  claim if succeeds {
    any publish(into, drafts) returned _ {
      into.name == folder.name
        and drafts.layers.size == plan.layer_count
        and (drafts.drawing is none) == (plan.style is none)
    }
  }

  // The lines were drawn as asked, from the picture that they're published with.
  claim before publish(_, drafts) {
    any draft_drawing(_, _, source, _, asked) returned drawn {
      identical(drawn, drafts.drawing)
        and asked == plan.style
        and source.flat.bytes == drafts.flat.bytes
    }
  }

  _lock = folder.lock()
  check_no_folder_in_the_way(folder)
  remove_drafts(folder)
  {
    var (flat, shades) = Shades.create(folder, draft_name(flat_name), plan.width, plan.height)
    fill(flat, edit shades)
    drafts = finish_drafts(folder, flat, shades, plan)
    check_not_moved(folder, path)
    publish(folder, drafts)
  } catch e {
    // If this fails too, the next run removes them.
    remove_drafts(folder) catch _ {}
    fail e
  }
}

// A folder may have been moved to keep an earlier run's files safe.
fn check_not_moved(folder: io.Folder, path: Path) {
  found = io.stat(path) else fail io.error(path, :missing)
  opened = folder.stat() else fail io.error(path, :missing)
  if not found.is_same_file(opened) { fail io.error(path, :changed) }
}

// A link to a folder doesn't count, since it's replaced as any link is.
fn check_no_folder_in_the_way(folder: io.Folder) {
  claim if succeeds { is_way_clear(folder) }

  names = all_names()
  for at, name in names {
    invariant every done in 0..at { is_no_folder(folder, names[done]) }

    if folder.stat(name)?.kind == :folder { fail folder.error(name, :is_folder) }
  }
}

// All of a run's files, which are on the disk under their hidden names. The size and the scale are
// those that they were made with.
data Drafts {
  flat: Finished,
  layers: List<Finished>,
  drawing: Drawing?,
  width: Side,
  height: Side,
  scale: Scale,
}

// Makes the other drafts from the whole smoothed picture, while the disk catches up with that.
fn finish_drafts(folder: io.Folder, flat: io.File, take shades: Shades, plan: Plan) -> Drafts {
  proved require flat.name == shades.flat.path

  (width, height, scale) = (shades.width, shades.height, shades.scale(plan.layer_count))
  ((layers, drawing), _) = tasks.all(
    () => (
      draft_layers(folder, shades, scale),
      draft_drawing(folder, flat, shades, scale, plan.style),
    ),
    () => flat.sync(),
  )
  Drafts { flat: shades.finish(flat), layers, drawing, width, height, scale }
}

fn draft_layers(folder: io.Folder, shades: Shades, scale: Scale) -> List<Finished> {
  claim if succeeds {
    are_layers(result, shades.flat.bytes, shades.width, shades.height, scale)
  }

  cores.map(List.filled_by(scale.count, tone => tone), tone => {
    shades.write_layer(folder, draft_name(layer_name(tone)), scale, u8(tone))
  })
}

// There's a draft for each of the scale's tones, which is that tone's mask of the picture.
spec fn are_layers(
  layers: [Finished],
  flat: [u8],
  width: Side,
  height: Side,
  scale: Scale,
) -> Bool {
  layers.size == scale.count and every tone, layer in layers {
    layer.name == draft_name(layer_name(tone))
      and is_mask(layer.bytes, flat, width, height, scale, tone)
  }
}

// The drafts that only a run with lines has.
data Drawing { lines: Finished, preview: Finished }

fn draft_drawing(
  folder: io.Folder,
  flat: io.File,
  shades: Shades,
  scale: Scale,
  style: Style?,
) -> Drawing? {
  proved require flat.name == shades.flat.path
  claim if succeeds { (result is none) == (style is none) }
  claim if succeeds and result is some(drawn) {
    is_drawing(drawn, shades.flat.bytes, shades.width, shades.height, scale)
  }

  claim if succeeds and result is some(drawn) and style is some(asked) and shades.reads_back() {
    are_lines(
      ink_in(drawn, shades.width, shades.height),
      image_in(shades.flat.bytes, shades.width, shades.height),
      asked,
    )
  }

  ink = lines.draw(flat, shades, try style)
  Drawing {
    lines: lines.write(folder, draft_name(lines_name), ink, shades.width, shades.height),
    preview: preview.write(folder, draft_name(preview_name), shades, scale, ink),
  }
}

// The drafts are a whole PBM of the picture's size, and its ink over that picture's tones.
spec fn is_drawing(drawing: Drawing, flat: [u8], width: Side, height: Side, scale: Scale) -> Bool {
  ink = ink_in(drawing, width, height)
  drawing.lines.name == draft_name(lines_name)
    and drawing.lines.bytes == pbm_start(width, height) + ink
    and ink.size == bitmap_size(width, height)
    and drawing.preview.name == draft_name(preview_name)
    and is_preview(drawing.preview.bytes, image_in(flat, width, height), scale, ink)
}

spec fn ink_in(drawing: Drawing, width: Side, height: Side) -> [u8] {
  after(pbm_start(width, height), drawing.lines.bytes)
}

spec fn image_in(flat: [u8], width: Side, height: Side) -> Image {
  Image { width, height, samples: after(ppm_start(width, height), flat) }
}

spec fn after(header: [u8], file: [u8]) -> [u8] { file[min(header.size, file.size)..] }

// Replaces an earlier run's files with the drafts.
fn publish(folder: io.Folder, drafts: Drafts) {
  // Each pixel of flat.ppm is black in the mask of its brightness's tone, and in no other.
  proved require drafts.flat.name == draft_name(flat_name)
  proved require are_layers(
    drafts.layers, drafts.flat.bytes, drafts.width, drafts.height, drafts.scale,
  )

  // The preview shows the lines beside it, over those same tones.
  proved require drafts.drawing is not some(drawn)
    or is_drawing(drawn, drafts.flat.bytes, drafts.width, drafts.height, drafts.scale)

  // Those are the files that get their names: the layers, then any drawing, and the picture last.
  claim before io.Folder.rename(within, from, to, _, into) {
    within.name == folder.name
      and into is none
      and from == draft_name(to)
      and ((to == flat_name
          and are_layers_named(folder, drafts.layers.size)
          and (drafts.drawing is none or is_drawing_named(folder)))
        or ((to == lines_name or to == preview_name)
          and drafts.drawing is not none
          and are_layers_named(folder, drafts.layers.size))
        or any tone in 0..drafts.layers.size { to == layer_name(tone) })
  }

  claim if succeeds {
    is_named(folder, flat_name)
      and are_layers_named(folder, drafts.layers.size)
      and (drafts.drawing is none or is_drawing_named(folder))
  }

  // By then, all of an earlier run's files have gone.
  claim before io.Folder.rename(_, _, _, _, _) {
    is_removed(folder, flat_name)
      and is_removed(folder, lines_name)
      and is_removed(folder, preview_name)
      and every tone in 0..tones.max_count { is_removed(folder, layer_name(tone)) }
  }

  // None of them goes until it's known that no folder is in the way of the rest.
  claim before io.Folder.remove(_, _, _) { is_way_clear(folder) }

  // Of those, flat.ppm goes first, and no layer goes while its lines or preview are still there.
  claim before io.Folder.remove(_, removed, _) {
    removed == flat_name
      or (is_removed(folder, flat_name)
        and (removed == lines_name
          or removed == preview_name
          or (is_removed(folder, lines_name) and is_removed(folder, preview_name))))
  }

  // One may have been made during the run.
  check_no_folder_in_the_way(folder)
  folder.remove(flat_name)
  folder.remove(preview_name)
  folder.remove(lines_name)
  for tone in 0..tones.max_count { folder.remove(layer_name(tone)) }
  for tone in 0..drafts.layers.size { put_in_place(folder, layer_name(tone)) }
  if drafts.drawing is not none {
    put_in_place(folder, lines_name)
    put_in_place(folder, preview_name)
  }

  put_in_place(folder, flat_name)
}

fn put_in_place(folder: io.Folder, name: Str) { folder.rename(draft_name(name), name) }

spec fn is_named(folder: io.Folder, name: Str) -> Bool {
  any io.Folder.rename(within, from, to, _, _) returned _ {
    within.name == folder.name and from == draft_name(name) and to == name
  }
}

spec fn are_layers_named(folder: io.Folder, count: Int) -> Bool {
  every tone in 0..count { is_named(folder, layer_name(tone)) }
}

spec fn is_drawing_named(folder: io.Folder) -> Bool {
  is_named(folder, lines_name) and is_named(folder, preview_name)
}

spec fn is_removed(folder: io.Folder, name: Str) -> Bool {
  any io.Folder.remove(within, removed, _) returned _ {
    within.name == folder.name and removed == name
  }
}

spec fn is_way_clear(folder: io.Folder) -> Bool {
  is_no_folder(folder, flat_name)
    and is_no_folder(folder, lines_name)
    and is_no_folder(folder, preview_name)
    and every tone in 0..tones.max_count { is_no_folder(folder, layer_name(tone)) }
}

spec fn is_no_folder(folder: io.Folder, name: Str) -> Bool {
  any io.Folder.stat(within, asked) returned found {
    within.name == folder.name and asked == name and found?.kind != :folder
  }
}

fn remove_drafts(folder: io.Folder) {
  for name in all_names() { folder.remove(draft_name(name), durable: false) }
}

const flat_name = "flat.ppm"
const lines_name = "lines.pbm"
const preview_name = "preview.pgm"

fn layer_name(tone: Int) -> Text { "tone-{tone + 1}.pbm" }

// Every file that any run may write, with flat.ppm first.
fn all_names() -> List<Text> {
  claim result.size == 3 + tones.max_count and result[..3] == [flat_name, lines_name, preview_name]
  claim every tone in 0..tones.max_count { result[3 + tone] == layer_name(tone) }

  var names: List<Text> = [flat_name, lines_name, preview_name]
  for tone in 0..tones.max_count { names.push(layer_name(tone)) }
  names
}

fn draft_name(name: Str) -> Text { ".{name}.unfinished" }
