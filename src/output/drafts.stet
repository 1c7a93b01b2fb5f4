// Writes a run's files under their hidden names.
part of output

// All of a run's files, which are on the disk under their hidden names. The size and the scale are
// those that they were made with.
data Drafts {
  flat: Finished,
  layers: List<Finished>,
  drawing: Drawing?,
  width: Side,
  height: Side,
  scale: Scale,
}

// The drafts that only a run with lines has.
data Drawing { lines: Finished, preview: Finished }

// Makes the other drafts from the whole smoothed picture, while the disk catches up with that.
fn finish_drafts(folder: io.Folder, flat: io.File, take shades: Shades, plan: Plan) -> Drafts {
  proved require flat.name == shades.flat.path

  (width, height, scale) = (shades.width, shades.height, shades.scale(plan.layer_count))
  ((layers, drawing), _) = tasks.all(
    () => (
      draft_layers(folder, shades, scale),
      draft_drawing(folder, flat, shades, scale, plan.style),
    ),
    () => flat.sync(),
  )
  Drafts { flat: shades.finish(flat), layers, drawing, width, height, scale }
}

fn draft_layers(folder: io.Folder, shades: Shades, scale: Scale) -> List<Finished> {
  claim if succeeds {
    are_layers(result, shades.flat.bytes, shades.width, shades.height, scale)
  }

  cores.map(List.filled_by(scale.count, tone => tone), tone => {
    shades.write_layer(folder, draft_name(layer_name(tone)), scale, u8(tone))
  })
}

fn draft_drawing(
  folder: io.Folder,
  flat: io.File,
  shades: Shades,
  scale: Scale,
  style: Style?,
) -> Drawing? {
  proved require flat.name == shades.flat.path
  claim if succeeds { (result is none) == (style is none) }
  claim if succeeds and result is some(drawn) {
    is_drawing(drawn, shades.flat.bytes, shades.width, shades.height, scale)
  }

  claim if succeeds and result is some(drawn) and style is some(asked) and shades.reads_back() {
    are_lines(
      ink_in(drawn, shades.width, shades.height),
      image_in(shades.flat.bytes, shades.width, shades.height),
      asked,
    )
  }

  ink = lines.draw(flat, shades, try style)
  Drawing {
    lines: lines.write(folder, draft_name(lines_name), ink, shades.width, shades.height),
    preview: preview.write(folder, draft_name(preview_name), shades, scale, ink),
  }
}

fn remove_drafts(folder: io.Folder) {
  for name in all_names() { folder.remove(draft_name(name), durable: false) }
}
