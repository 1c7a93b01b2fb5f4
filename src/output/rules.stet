// What the drafts hold and what has been done in the folder, for claims. None of this is built.
part of output

// There's a draft for each of the scale's tones, which is that tone's mask of the picture.
spec fn are_layers(
  layers: [Finished],
  flat: [u8],
  width: Side,
  height: Side,
  scale: Scale,
) -> Bool {
  layers.size == scale.count and every tone, layer in layers {
    layer.name == draft_name(layer_name(tone))
      and is_mask(layer.bytes, flat, width, height, scale, tone)
  }
}

// The drafts are a whole PBM of the picture's size, and its ink over that picture's tones.
spec fn is_drawing(drawing: Drawing, flat: [u8], width: Side, height: Side, scale: Scale) -> Bool {
  ink = ink_in(drawing, width, height)
  drawing.lines.name == draft_name(lines_name)
    and drawing.lines.bytes == pbm_start(width, height) + ink
    and ink.size == bitmap_size(width, height)
    and drawing.preview.name == draft_name(preview_name)
    and is_preview(drawing.preview.bytes, image_in(flat, width, height), scale, ink)
}

spec fn ink_in(drawing: Drawing, width: Side, height: Side) -> [u8] {
  after(pbm_start(width, height), drawing.lines.bytes)
}

spec fn image_in(flat: [u8], width: Side, height: Side) -> Image {
  Image { width, height, samples: after(ppm_start(width, height), flat) }
}

spec fn after(header: [u8], file: [u8]) -> [u8] { file[min(header.size, file.size)..] }

// Each of the rest is about the calls that have been made so far.
spec fn is_named(folder: io.Folder, name: Str) -> Bool {
  any io.Folder.rename(within, from, to, _, _) returned _ {
    within.name == folder.name and from == draft_name(name) and to == name
  }
}

spec fn are_layers_named(folder: io.Folder, count: Int) -> Bool {
  every tone in 0..count { is_named(folder, layer_name(tone)) }
}

spec fn is_drawing_named(folder: io.Folder) -> Bool {
  is_named(folder, lines_name) and is_named(folder, preview_name)
}

spec fn is_removed(folder: io.Folder, name: Str) -> Bool {
  any io.Folder.remove(within, removed, _) returned _ {
    within.name == folder.name and removed == name
  }
}

spec fn is_way_clear(folder: io.Folder) -> Bool {
  is_no_folder(folder, flat_name)
    and is_no_folder(folder, lines_name)
    and is_no_folder(folder, preview_name)
    and every tone in 0..tones.max_count { is_no_folder(folder, layer_name(tone)) }
}

spec fn is_no_folder(folder: io.Folder, name: Str) -> Bool {
  any io.Folder.stat(within, asked) returned found {
    within.name == folder.name and asked == name and found?.kind != :folder
  }
}
