// Chooses which marks to draw. Marks that touch, even at a corner, are one stroke, and a stroke is
// kept if it has a strong mark and is long enough.
import ./marks { Mark }
import ./picture { Side }

// A stroke's length is the larger of the numbers of columns and rows that it spans.
pub type Length = Side

data Pixel { x: u16, y: u16 }

// Turns the marks of each stroke that's kept to `kept`. Of the others, some are rubbed out and the
// rest stay weak.
pub fn keep(edit marks: [List<Mark>], width: Side, shortest: Length) {
  var stroke = List<Pixel>()
  for y in 0..marks.size {
    for x in 0..width {
      if marks[y][x] is not :strong { continue }
      lift(edit marks, width, Pixel { x: u16(x), y: u16(y) }, edit stroke)
      if length(stroke) >= shortest {
        for pixel in stroke { marks[pixel.y][pixel.x] = :kept }
      }
    }
  }
}

// Rubs out the stroke that has this pixel, and lists it. A stroke can wind over the whole picture,
// so this doesn't recurse: the end of the list is the pixels whose neighbors haven't been seen.
fn lift(edit marks: [List<Mark>], width: Side, start: Pixel, edit stroke: List<Pixel>) {
  stroke.clear()
  stroke.push(start)
  marks[start.y][start.x] = :blank
  var done = 0
  while done < stroke.size {
    (column, row) = (Int(stroke[done].x), Int(stroke[done].y))
    for y in max(row - 1, 0)..min(row + 2, marks.size) {
      for x in max(column - 1, 0)..min(column + 2, width) {
        if marks[y][x] is :weak | :strong {
          marks[y][x] = :blank
          stroke.push(Pixel { x: u16(x), y: u16(y) })
        }
      }
    }

    done += 1
  }
}

fn length(stroke: [Pixel]) -> Int {
  require not stroke.is_empty()

  var (left, right, top, bottom) = (stroke[0].x, stroke[0].x, stroke[0].y, stroke[0].y)
  for pixel in stroke {
    (left, right) = (min(left, pixel.x), max(right, pixel.x))
    (top, bottom) = (min(top, pixel.y), max(bottom, pixel.y))
  }

  Int(max(right - left, bottom - top)) + 1
}
