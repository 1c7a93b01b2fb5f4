// Chooses which marks to draw. Marks that touch, even at a corner, are one stroke, and a stroke is
// kept if it has a strong mark and is long enough.
import ./marks { Mark }
import ./picture { Side }
import ./stroke_rules {
  is_grid, is_in_kept_stroke, is_joined, is_marked, is_stroke, mark_at, spans, touches,
}

// A stroke's length is the larger of the numbers of columns and rows that it spans.
pub type Length = Side

pub data Pixel { x: u16, y: u16 }

// Turns the marks of each stroke that's kept to `kept`. Of the others, some are rubbed out and the
// rest stay weak.
pub fn keep(edit marks: [List<Mark>], width: Side, shortest: Length) {
  proved require is_grid(marks, width), every pixel: Pixel { mark_at(marks, pixel) is not :kept }
  claim marks.size == (old marks).size and is_grid(marks, width)
  claim every pixel: Pixel {
    (mark_at(marks, pixel) is :kept) == is_in_kept_stroke(old marks, pixel, shortest)
  }

  spec found = marks
  var stroke = List<Pixel>()
  for y in 0..marks.size {
    // Strokes are settled whole.
    invariant is_partly_settled(found, marks, shortest)

    // Each one that has a strong mark above this row has been.
    invariant every pixel: Pixel { pixel.y >= y or mark_at(marks, pixel) is not :strong }

    for x in 0..width {
      invariant every pixel: Pixel {
        pixel.y > y or (pixel.y == y and pixel.x >= x) or mark_at(marks, pixel) is not :strong
      }

      if marks[y][x] is not :strong { continue }
      spec before = marks
      lift(edit marks, width, Pixel { x: u16(x), y: u16(y) }, edit stroke)
      if length(stroke) >= shortest { put_back(edit marks, width, stroke) }

      proof settles_one_more(found, before, marks, stroke, shortest)
    }
  }

  proof settles_all(found, marks, shortest)
}

// Rubs out the stroke that has this pixel, and lists it. A stroke can wind over the whole picture,
// so this doesn't recurse: the end of the list is the pixels whose neighbors haven't been seen.
fn lift(edit marks: [List<Mark>], width: Side, start: Pixel, edit stroke: List<Pixel>) {
  proved require is_grid(marks, width), is_marked(marks, start)
  claim marks.size == (old marks).size and is_grid(marks, width)
  claim stroke.has(start) and is_stroke(old marks, stroke)
  claim is_changed(old marks, marks, stroke, :blank)

  spec found = marks
  stroke.clear()
  stroke.push(start)
  marks[start.y][start.x] = :blank
  var done = 0
  while done < stroke.size {
    invariant is_lifting(found, marks, stroke, done)

    spec center = stroke[done]
    (column, row) = (Int(stroke[done].x), Int(stroke[done].y))
    for y in max(row - 1, 0)..min(row + 2, marks.size) {
      for x in max(column - 1, 0)..min(column + 2, width) {
        invariant is_lifting(found, marks, stroke, done)
        invariant every near: Pixel {
          not (touches(center, near)
            and (near.y < y or (near.y == y and near.x < x))
            and is_marked(marks, near))
        }

        if marks[y][x] is :weak | :strong {
          marks[y][x] = :blank
          stroke.push(Pixel { x: u16(x), y: u16(y) })
        }
      }
    }

    done += 1
  }
}

fn put_back(edit marks: [List<Mark>], width: Side, stroke: [Pixel]) {
  proved require is_grid(marks, width),
    every pixel in stroke { pixel.x < width and pixel.y < marks.size }
  claim marks.size == (old marks).size and is_grid(marks, width)
  claim is_changed(old marks, marks, stroke, :kept)

  for pixel in stroke { marks[pixel.y][pixel.x] = :kept }
}

fn length(stroke: [Pixel]) -> Int {
  require not stroke.is_empty()
  claim spans(stroke, result) and not spans(stroke, result + 1)

  var (left, right, top, bottom) = (stroke[0].x, stroke[0].x, stroke[0].y, stroke[0].y)
  for done, pixel in stroke {
    invariant every seen in stroke[..done] { left <= seen.x <= right and top <= seen.y <= bottom }
    invariant (any end in stroke { end.x == left }) and (any end in stroke { end.x == right })
    invariant (any end in stroke { end.y == top }) and (any end in stroke { end.y == bottom })

    (left, right) = (min(left, pixel.x), max(right, pixel.x))
    (top, bottom) = (min(top, pixel.y), max(bottom, pixel.y))
  }

  Int(max(right - left, bottom - top)) + 1
}

// These pixels now have this mark, and the rest are as they were.
spec fn is_changed(before: [List<Mark>], after: [List<Mark>], pixels: [Pixel], to: Mark) -> Bool {
  every pixel: Pixel {
    mark_at(after, pixel) == if pixels.has(pixel) { to } else { mark_at(before, pixel) }
  }
}

// Part of a stroke has been rubbed out, and the first `done` of its pixels touch no mark that's
// left.
spec fn is_lifting(found: [List<Mark>], marks: [List<Mark>], stroke: [Pixel], done: Int) -> Bool {
  is_changed(found, marks, stroke, :blank)
    and is_joined(stroke)
    and (every pixel in stroke { is_marked(found, pixel) })
    and every at, pixel in stroke {
      every near: Pixel {
        not (at < done and touches(pixel, near) and is_marked(marks, near))
      }
    }
}

// Some whole strokes have been rightly kept or rubbed out, and the rest are as they were found.
spec fn is_partly_settled(found: [List<Mark>], marks: [List<Mark>], shortest: Int) -> Bool {
  every pixel: Pixel {
    if is_marked(found, pixel) and not is_marked(marks, pixel) {
      (mark_at(marks, pixel) is :kept) == is_in_kept_stroke(found, pixel, shortest)
        and every near: Pixel { not (touches(pixel, near) and is_marked(marks, near)) }
    } else {
      mark_at(marks, pixel) == mark_at(found, pixel) and mark_at(marks, pixel) is not :kept
    }
  }
}

proof fn settles_one_more(
  found: [List<Mark>],
  before: [List<Mark>],
  after: [List<Mark>],
  stroke: [Pixel],
  shortest: Int,
) {
  require is_partly_settled(found, before, shortest), is_stroke(before, stroke)
  require any pixel in stroke { mark_at(before, pixel) is :strong }
  require is_changed(before, after, stroke, if spans(stroke, shortest) { :kept } else { :blank })
  claim is_partly_settled(found, after, shortest)

  // No settled stroke touches it, so it was a whole stroke from the start.
  prove is_stroke(found, stroke)
  prove every pixel in stroke {
    is_in_kept_stroke(found, pixel, shortest) == spans(stroke, shortest)
  } by {
    stroke_rules.a_stroke_is_kept_whole(found, stroke, pixel, shortest)
  }
}

// Once no strong mark is left, no stroke that's left is worth keeping.
proof fn settles_all(found: [List<Mark>], marks: [List<Mark>], shortest: Int) {
  require is_partly_settled(found, marks, shortest)
  require every pixel: Pixel { mark_at(marks, pixel) is not :strong }
  claim every pixel: Pixel {
    (mark_at(marks, pixel) is :kept) == is_in_kept_stroke(found, pixel, shortest)
  }

  prove every stroke: List<Pixel> {
    if is_stroke(found, stroke) {
      every at in 0..stroke.size { is_marked(marks, stroke[at]) == is_marked(marks, stroke[0]) }
    }
  }
}
