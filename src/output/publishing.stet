// Puts the drafts in place of an earlier run's files, and checks first that they can go there.
part of output

fn publish(folder: io.Folder, drafts: Drafts) {
  // Each pixel of flat.ppm is black in the mask of its brightness's tone, and in no other.
  proved require drafts.flat.name == draft_name(flat_name)
  proved require are_layers(
    drafts.layers, drafts.flat.bytes, drafts.width, drafts.height, drafts.scale,
  )

  // The preview shows the lines beside it, over those same tones.
  proved require drafts.drawing is not some(drawn)
    or is_drawing(drawn, drafts.flat.bytes, drafts.width, drafts.height, drafts.scale)

  // Those are the files that get their names: the layers, then any drawing, and the picture last.
  claim before io.Folder.rename(within, from, to, _, into) {
    within.name == folder.name
      and into is none
      and from == draft_name(to)
      and ((to == flat_name
          and are_layers_named(folder, drafts.layers.size)
          and (drafts.drawing is none or is_drawing_named(folder)))
        or ((to == lines_name or to == preview_name)
          and drafts.drawing is not none
          and are_layers_named(folder, drafts.layers.size))
        or any tone in 0..drafts.layers.size { to == layer_name(tone) })
  }

  claim if succeeds {
    is_named(folder, flat_name)
      and are_layers_named(folder, drafts.layers.size)
      and (drafts.drawing is none or is_drawing_named(folder))
  }

  // By then, all of an earlier run's files have gone.
  claim before io.Folder.rename(_, _, _, _, _) {
    is_removed(folder, flat_name)
      and is_removed(folder, lines_name)
      and is_removed(folder, preview_name)
      and every tone in 0..tones.max_count { is_removed(folder, layer_name(tone)) }
  }

  // None of them goes until it's known that no folder is in the way of the rest.
  claim before io.Folder.remove(_, _, _) { is_way_clear(folder) }

  // Of those, flat.ppm goes first, and no layer goes while its lines or preview are still there.
  claim before io.Folder.remove(_, removed, _) {
    removed == flat_name
      or (is_removed(folder, flat_name)
        and (removed == lines_name
          or removed == preview_name
          or (is_removed(folder, lines_name) and is_removed(folder, preview_name))))
  }

  // One may have been made during the run.
  check_no_folder_in_the_way(folder)
  folder.remove(flat_name)
  folder.remove(preview_name)
  folder.remove(lines_name)
  for tone in 0..tones.max_count { folder.remove(layer_name(tone)) }
  for tone in 0..drafts.layers.size { put_in_place(folder, layer_name(tone)) }
  if drafts.drawing is not none {
    put_in_place(folder, lines_name)
    put_in_place(folder, preview_name)
  }

  put_in_place(folder, flat_name)
}

fn put_in_place(folder: io.Folder, name: Str) { folder.rename(draft_name(name), name) }

// A link to a folder doesn't count, since it's replaced as any link is.
fn check_no_folder_in_the_way(folder: io.Folder) {
  claim if succeeds { is_way_clear(folder) }

  names = all_names()
  for at, name in names {
    invariant every done in 0..at { is_no_folder(folder, names[done]) }

    if folder.stat(name)?.kind == :folder { fail folder.error(name, :is_folder) }
  }
}

// A folder may have been moved to keep an earlier run's files safe.
fn check_not_moved(folder: io.Folder, path: Path) {
  found = io.stat(path) else fail io.error(path, :missing)
  opened = folder.stat() else fail io.error(path, :missing)
  if not found.is_same_file(opened) { fail io.error(path, :changed) }
}
