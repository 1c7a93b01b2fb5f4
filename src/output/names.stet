// The names of a run's files.
part of output

const flat_name = "flat.ppm"
const lines_name = "lines.pbm"
const preview_name = "preview.pgm"

fn layer_name(tone: Int) -> Text { "tone-{tone + 1}.pbm" }

// Every file that any run may write, with flat.ppm first.
fn all_names() -> List<Text> {
  claim result.size == 3 + tones.max_count and result[..3] == [flat_name, lines_name, preview_name]
  claim every tone in 0..tones.max_count { result[3 + tone] == layer_name(tone) }

  var names: List<Text> = [flat_name, lines_name, preview_name]
  for tone in 0..tones.max_count { names.push(layer_name(tone)) }
  names
}

// A file has this hidden name until all of its run's files are on the disk.
fn draft_name(name: Str) -> Text { ".{name}.unfinished" }
