// The lines to trace. They're drawn from the smoothed picture's file once that's complete, so they
// can't change it, and a run without them keeps nothing for them.
import io
import parallel
import ./bitmap { Bitmap }
import ./bitmap_rules { bitmap_size, has_pixel }
import ./mark_rules { Image }
import ./marks { Edge, Mark, image_of, reach }
import ./netpbm
import ./pen { Pen, covers }
import ./picture { Side }
import ./shades { Shades, pbm_start }
import ./stroke_rules { is_in_kept_stroke }
import ./strokes { Length, Pixel }
import ./transcript { Finished }

pub data Style { edge: Edge, shortest: Length, pen: Pen }

// The picture is read back this many rows at a time.
const band_rows = 64

pub fn draw(flat: io.File, shades: Shades, style: Style) -> Bitmap {
  proved require flat.name == shades.flat.path
  claim never uses files except [files.read]
  claim if succeeds { result.size == bitmap_size(shades.width, shades.height) }
  claim if succeeds and shades.reads_back() { are_lines(result, shades.image(), style) }

  var rows = find_marks(flat, shades, style.edge)
  spec found = rows
  strokes.keep(edit rows, shades.width, style.shortest)
  ink = pen.ink(rows, shades.width, style.pen)
  prove is_ink_of(ink, found, shades.width, style)
  ink
}

// Whether these are the bits of the picture's lines.
pub spec fn are_lines(ink: [u8], image: Image, style: Style) -> Bool {
  opaque
  any rows: List<List<Mark>> {
    image.has_marks(rows, style.edge) and is_ink_of(ink, rows, image.width, style)
  }
}

// There's ink in the square of each pixel of a kept stroke, and nowhere else.
spec fn is_ink_of(ink: [u8], rows: [List<Mark>], width: Int, style: Style) -> Bool {
  every y in 0..rows.size {
    every x in 0..width {
      has_pixel(ink, width, x, y) == any pixel: Pixel {
        is_in_kept_stroke(rows, pixel, style.shortest) and covers(pixel, x, y, style.pen)
      }
    }
  }
}

pub proof fn a_solid_color_has_no_lines(ink: [u8], image: Image, style: Style, x: Int, y: Int) {
  require image.is_solid(), are_lines(ink, image, style), image.has(x, y)
  claim not has_pixel(ink, image.width, x, y)

  prove every pixel: Pixel { image.mark(pixel.x, pixel.y, style.edge) is :blank } by {
    mark_rules.a_solid_color_has_no_marks(image, pixel.x, pixel.y, style.edge)
  }
}

fn find_marks(flat: io.File, shades: Shades, edge: Edge) -> List<List<Mark>> {
  require shades.rows == shades.height
  proved require flat.name == shades.flat.path
  claim never uses files except [files.read]
  claim if succeeds {
    result.size == shades.height and every row in result { is_unsettled(row, shades.width) }
  }

  claim if succeeds and shades.reads_back() { shades.image().has_marks(result, edge) }

  var rows = List<List<Mark>>()
  while rows.size < shades.height {
    invariant rows.size <= shades.height and every row in rows { is_unsettled(row, shades.width) }
    invariant if shades.reads_back() {
      every y, row in rows { shades.image().has_row(row, y, edge) }
    }

    (top, end) = (rows.size, min(rows.size + band_rows, shades.height))
    first_read = max(top - reach, 0)
    band = shades.read_rows(flat, first_read, min(end + reach, shades.height))

    // The band has the rows that reach these, so it gives them the whole picture's marks.
    prove every y in top..end {
      every x in 0..shades.width {
        if shades.reads_back() {
          image_of(band).mark(x, y - first_read, edge) == shades.image().mark(x, y, edge)
        }
      }
    } by {
      mark_rules.band_is_enough(shades.image(), image_of(band), first_read, x, y - first_read, edge)
    }

    rows.append(
      parallel.filled_by(end - top, y => marks.mark_row(band, top + y - first_read, edge))
    )
  }

  rows
}

spec fn is_unsettled(row: [Mark], width: Int) -> Bool {
  row.size == width and every mark in row { mark is not :kept }
}

pub fn write(folder: io.Folder, name: Str, ink: Bitmap, width: Side, height: Side) -> Finished {
  claim if succeeds {
    result.name == name and result.bytes == pbm_start(width, height) + ink
  }

  var (file, lines) = transcript.create(folder, name)
  lines.add(file, netpbm.pbm_header(width, height))
  lines.add(file, ink)
  lines.finish(file)
}
