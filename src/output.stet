// The folder that a run writes: flat.ppm, the layers from tone-1.pbm, which is the darkest, and the
// lines and their preview if they're asked for.
part output/names, output/drafts, output/publishing, output/rules

import cores
import io
import system { Stat }
import tasks
import ./bitmap_rules { bitmap_size }
import ./lines { Style, are_lines }
import ./mark_rules { Image }
import ./picture { Side }
import ./preview { is_preview }
import ./shades { Shades, is_mask, pbm_start, ppm_start }
import ./tones { Count, Scale }
import ./transcript { Finished }

// Whether a run would replace or remove the file.
pub fn would_destroy(folder: io.Folder, file: Stat) -> Bool {
  names = all_names().flat_map(name => [copy name, draft_name(name)])
  names.any(name => folder.stat(name) is some(found) and found.is_same_file(file))
}

// What a run is to write. With no `style`, there are no lines.
pub data Plan { width: Side, height: Side, layer_count: Count, style: Style? }

// `fill` adds the smoothed picture's rows to the shades, which write them to the file, and its
// answer is returned. It's only called once the folder is locked and has been found fit to write
// in. `path` is where the folder was when it was opened.
//
// Each file is written under a hidden name. Once they're all on the disk, an earlier run's files
// all go, as it may have had more layers, and flat.ppm is the last to get its name. So even after a
// crash the files are from one run, and if flat.ppm is there, so are all its run's files.
pub fn save<T: Owned, E>(
  folder: io.Folder,
  path: Path,
  plan: Plan,
  fill: fn(io.File, edit Shades) -> T fails E | io.Error,
) -> T {
  claim if succeeds {
    any publish(into, drafts) returned _ {
      into.name == folder.name
        and drafts.layers.size == plan.layer_count
        and (drafts.drawing is none) == (plan.style is none)
    }
  }

  // The lines were drawn as asked, from the picture that they're published with.
  claim before publish(_, drafts) {
    any draft_drawing(_, _, source, _, asked) returned drawn {
      identical(drawn, drafts.drawing)
        and asked == plan.style
        and source.flat.bytes == drafts.flat.bytes
    }
  }

  _lock = folder.lock()
  check_no_folder_in_the_way(folder)
  remove_drafts(folder)
  {
    var (flat, shades) = Shades.create(folder, draft_name(flat_name), plan.width, plan.height)
    answer = fill(flat, edit shades)
    drafts = finish_drafts(folder, flat, shades, plan)
    check_not_moved(folder, path)
    publish(folder, drafts)
    answer
  } catch e {
    // If this fails too, the next run removes them.
    remove_drafts(folder) catch _ {}
    fail e
  }
}
