// What a stroke is and which are kept, as README.md has it. This is for proofs, and isn't built.
import ./marks { Mark }
import ./strokes { Pixel }

pub spec fn mark_at(marks: [List<Mark>], pixel: Pixel) -> Mark {
  if pixel.y < marks.size and pixel.x < marks[pixel.y].size {
    marks[pixel.y][pixel.x]
  } else {
    :blank
  }
}

pub spec fn is_marked(marks: [List<Mark>], pixel: Pixel) -> Bool {
  mark_at(marks, pixel) is :weak | :strong
}

pub spec fn touches(a: Pixel, b: Pixel) -> Bool {
  -1 <= Int(a.x) - b.x <= 1 and -1 <= Int(a.y) - b.y <= 1
}

// Each pixel but the first touches an earlier one.
pub spec fn is_joined(pixels: [Pixel]) -> Bool {
  every later in 1..pixels.size {
    any earlier in 0..later { touches(pixels[earlier], pixels[later]) }
  }
}

// Whether these pixels are a whole stroke: they're marked and joined, and touch no other mark.
pub spec fn is_stroke(marks: [List<Mark>], pixels: [Pixel]) -> Bool {
  is_joined(pixels) and every pixel in pixels {
    is_marked(marks, pixel) and every near: Pixel {
      if touches(pixel, near) and is_marked(marks, near) { pixels.has(near) }
    }
  }
}

// Whether the pixels span at least this many columns, or this many rows.
pub spec fn spans(pixels: [Pixel], length: Int) -> Bool {
  any a in pixels {
    any b in pixels { Int(b.x) - a.x + 1 >= length or Int(b.y) - a.y + 1 >= length }
  }
}

pub spec fn is_worth_keeping(marks: [List<Mark>], stroke: [Pixel], shortest: Int) -> Bool {
  (any pixel in stroke { mark_at(marks, pixel) is :strong }) and spans(stroke, shortest)
}

pub spec fn is_in_kept_stroke(marks: [List<Mark>], pixel: Pixel, shortest: Int) -> Bool {
  opaque
  any stroke: List<Pixel> {
    stroke.has(pixel) and is_stroke(marks, stroke) and is_worth_keeping(marks, stroke, shortest)
  }
}

// However a stroke is listed, all its pixels are kept or none is.
pub proof fn a_stroke_is_kept_whole(
  marks: [List<Mark>],
  stroke: [Pixel],
  pixel: Pixel,
  shortest: Int,
) {
  require is_stroke(marks, stroke), stroke.has(pixel)
  claim is_in_kept_stroke(marks, pixel, shortest) == is_worth_keeping(marks, stroke, shortest)

  prove every other: List<Pixel> {
    if other.has(pixel) and is_stroke(marks, other) and is_worth_keeping(marks, other, shortest) {
      is_worth_keeping(marks, stroke, shortest)
    }
  } by {
    prove every i in 0..other.size { stroke.has(other[i]) == stroke.has(other[0]) } by {
      all_or_none(marks, stroke, other, i)
    }
  }
}

// Of two strokes, one has all of the other's pixels or none of them.
proof fn all_or_none(marks: [List<Mark>], stroke: [Pixel], other: [Pixel], at: Int) {
  require is_stroke(marks, stroke), is_stroke(marks, other), 0 <= at < other.size
  claim stroke.has(other[at]) == stroke.has(other[0])
  decreases at

  prove every earlier in 0..at { stroke.has(other[earlier]) == stroke.has(other[0]) } by {
    all_or_none(marks, stroke, other, earlier)
  }
}

pub spec fn is_grid(marks: [List<Mark>], width: Int) -> Bool {
  1 <= marks.size <= 65_535 and every row in marks { row.size == width }
}
