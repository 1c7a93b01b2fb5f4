// Inks the strokes that are kept. Each of their pixels blackens a square that's centered on it. An
// even width has its extra column on the right, and its extra row below.
import parallel
import ./bitmap { Bitmap }
import ./bitmap_rules { bitmap_size, has_bit, has_pixel }
import ./marks { Mark }
import ./picture { Side }
import ./stroke_rules { is_grid, mark_at }
import ./strokes { Pixel }

// How many pixels wide the square is.
pub type Pen = Int where 1 <= it <= 64

pub fn ink(marks: [List<Mark>], width: Side, pen: Pen) -> Bitmap {
  proved require is_grid(marks, width)
  claim result.size == bitmap_size(width, marks.size)
  claim every y in 0..marks.size {
    every x in 0..width { has_pixel(result, width, x, y) == is_inked(marks, x, y, pen) }
  }

  var lines = List<u8>()
  for done, row in parallel.filled_by(marks.size, y => ink_row(marks, width, y, pen)) {
    invariant lines.size == bitmap_size(width, done)

    // The rows so far have their ink.
    invariant every y in 0..done {
      every x in 0..width { has_pixel(lines, width, x, y) == is_inked(marks, x, y, pen) }
    }

    lines.extend(row)
  }

  lines
}

// The marks are spread up and down, and then sideways, so that the work grows with the pen's width
// and not with its area.
simd fn ink_row(marks: [List<Mark>], width: Side, y: Int, pen: Pen) -> Bitmap {
  proved require is_grid(marks, width), 0 <= y < marks.size
  claim result.size == bitmap_size(width, 1)
  claim every x in 0..width { has_bit(result[x / 8], x % 8) == is_inked(marks, x, y, pen) }

  // This is how far from a pixel a mark can be, on either side, and still ink it.
  (before, after) = (pen / 2, (pen - 1) / 2)
  var columns = List.filled(before + width + after, u8(0))
  for row in max(y - before, 0)..min(y + after + 1, marks.size) {
    invariant every at, found in columns {
      (found > 0) == any above in y - before..row { is_kept(marks, at - before, above) }
    }

    add_kept(edit columns[before..before + width], marks[row])
  }

  var inked = List.filled(width, u8(0))
  for shift in 0..pen {
    invariant every x, found in inked {
      (found > 0) == any at in x..x + shift { columns[at] > 0 }
    }

    add_ink(edit inked, columns[shift..shift + width])
  }

  prove every x in 0..width { (inked[x] > 0) == is_inked(marks, x, y, pen) } by {
    is_inked_from_nearby(marks, width, x, y, pen)
  }

  bitmap.pack_nonzero(inked)
}

inline fn add_kept(edit inked: [u8], marks: [Mark]) {
  require inked.size == marks.size
  claim every x, found in inked { (found > 0) == ((old inked)[x] > 0 or marks[x] is :kept) }

  for x in 0..inked.size { inked[x] = max(inked[x], u8(marks[x] is :kept)) }
}

inline fn add_ink(edit inked: [u8], more: [u8]) {
  require inked.size == more.size

  for x in 0..inked.size { inked[x] = max(inked[x], more[x]) }
}

// Whether a pixel's square covers this place.
pub spec fn covers(pixel: Pixel, x: Int, y: Int, pen: Int) -> Bool {
  (left, top) = (pixel.x - (pen - 1) / 2, pixel.y - (pen - 1) / 2)
  left <= x < left + pen and top <= y < top + pen
}

pub spec fn is_inked(marks: [List<Mark>], x: Int, y: Int, pen: Int) -> Bool {
  opaque
  any pixel: Pixel { mark_at(marks, pixel) is :kept and covers(pixel, x, y, pen) }
}

spec fn is_kept(marks: [List<Mark>], x: Int, y: Int) -> Bool {
  0 <= y < marks.size and 0 <= x < marks[y].size and marks[y][x] is :kept
}

proof fn is_inked_from_nearby(marks: [List<Mark>], width: Side, x: Int, y: Int, pen: Pen) {
  require is_grid(marks, width)
  claim is_inked(marks, x, y, pen) == any at in x..x + pen {
    any row in y - pen / 2..y + (pen - 1) / 2 + 1 { is_kept(marks, at - pen / 2, row) }
  }

  prove every at in x..x + pen {
    every row in y - pen / 2..y + (pen - 1) / 2 + 1 {
      if is_kept(marks, at - pen / 2, row) { is_inked(marks, x, y, pen) }
    }
  } by {
    if is_kept(marks, at - pen / 2, row) {
      pixel = Pixel { x: u16(at - pen / 2), y: u16(row) }
      prove mark_at(marks, pixel) is :kept and covers(pixel, x, y, pen)
    }
  }

  prove every pixel: Pixel {
    if mark_at(marks, pixel) is :kept and covers(pixel, x, y, pen) {
      any at in x..x + pen {
        any row in y - pen / 2..y + (pen - 1) / 2 + 1 { is_kept(marks, at - pen / 2, row) }
      }
    }
  } by {
    at = pixel.x + pen / 2
    prove x <= at < x + pen and is_kept(marks, at - pen / 2, pixel.y)
  }
}
