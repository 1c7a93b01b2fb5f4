// Inks the strokes that are kept. Each of their pixels blackens a square that's centered on it. An
// even width has its extra column on the right, and its extra row below.
import parallel
import ./marks { Mark }
import ./picture { Side }
import ./tones { Layer }

// How many pixels wide the square is.
pub type Pen = Int where 1 <= it <= 64

pub fn ink(marks: [List<Mark>], width: Side, pen: Pen) -> Layer {
  var lines = List<u8>()
  for row in parallel.filled_by(marks.size, y => ink_row(marks, width, y, pen)) {
    lines.extend(row)
  }

  lines
}

// The marks are spread up and down, and then sideways, so that the work grows with the pen's width
// and not with its area.
simd fn ink_row(marks: [List<Mark>], width: Side, y: Int, pen: Pen) -> Layer {
  // This is how far from a pixel a mark can be, on either side, and still ink it.
  (before, after) = (pen / 2, (pen - 1) / 2)
  var columns = List.filled(before + width + after, u8(0))
  for row in max(y - before, 0)..min(y + after + 1, marks.size) {
    add_kept(edit columns[before..before + width], marks[row])
  }

  var inked = List.filled(width, u8(0))
  for shift in 0..pen { add_ink(edit inked, columns[shift..shift + width]) }

  tones.layer_row(inked, 1, 256)
}

inline fn add_kept(edit inked: [u8], marks: [Mark]) {
  require inked.size == marks.size

  for x in 0..inked.size { inked[x] = max(inked[x], u8(marks[x] is :kept)) }
}

inline fn add_ink(edit inked: [u8], more: [u8]) {
  require inked.size == more.size

  for x in 0..inked.size { inked[x] = max(inked[x], more[x]) }
}
