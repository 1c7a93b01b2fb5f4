// The lines to trace. They're drawn from the smoothed picture's file once that's complete, so they
// can't change it, and a run without them keeps nothing for them.
import io
import parallel
import ./marks { Edge, Mark, reach }
import ./netpbm
import ./pen { Pen }
import ./picture { Side }
import ./shades { Shades }
import ./strokes { Length }
import ./tones { Layer }
import ./transcript { Finished }

pub data Style { edge: Edge, shortest: Length, pen: Pen }

// The picture is read back this many rows at a time.
const band_rows = 64

pub fn draw(flat: io.File, shades: Shades, style: Style) -> Layer {
  var rows = find_marks(flat, shades, style.edge)
  strokes.keep(edit rows, shades.width, style.shortest)
  pen.ink(rows, shades.width, style.pen)
}

fn find_marks(flat: io.File, shades: Shades, edge: Edge) -> List<List<Mark>> {
  var rows = List<List<Mark>>()
  while rows.size < shades.height {
    (top, end) = (rows.size, min(rows.size + band_rows, shades.height))
    first_read = max(top - reach, 0)
    band = shades.read_rows(flat, first_read, min(end + reach, shades.height))
    rows.append(
      parallel.filled_by(end - top, y => marks.mark_row(band, top + y - first_read, edge))
    )
  }

  rows
}

pub fn write(folder: io.Folder, name: Str, ink: Layer, width: Side, height: Side) -> Finished {
  var (file, lines) = transcript.create(folder, name)
  lines.add(file, netpbm.pbm_header(width, height))
  lines.add(file, ink)
  lines.finish(file)
}
