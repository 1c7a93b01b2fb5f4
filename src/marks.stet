// Finds the pixels of a picture that lie on an edge. The step between two neighbors is their
// largest difference in red, green or blue. Where the steps along a row or a column come to a peak,
// the darker of that step's two pixels is marked.
import cpu/simd512
import ./mark_rules { Image }
import ./picture { Picture }
import ./tones

// How large a step has to be to make a strong mark. Half as much makes a weak one.
pub type Edge = Int where 1 <= it <= 255

// A mark only becomes `kept` later, once its whole stroke has been seen.
pub type Mark = blank | weak | strong | kept

// A row's marks depend on this many rows above it, and as many below.
pub const reach = 2

pub simd fn mark_row(picture: Picture, y: Int, edge: Edge) -> List<Mark> {
  require 0 <= y < picture.height
  claim result.size == picture.width
  claim every x, mark in result { mark == image_of(picture).mark(x, y, edge) }

  simd512.enable()
  width = picture.width
  (above, row, below) = (nearest_row(picture, y - 1), picture.row(y), nearest_row(picture, y + 1))
  far_up = steps(nearest_row(picture, y - 2), above)
  (up, down) = (steps(above, row), steps(row, below))
  far_down = steps(below, nearest_row(picture, y + 2))
  (upper, lower) = (tones.brightnesses_of(above), tones.brightnesses_of(below))

  // These two go on beyond the border. No step there is a peak, so the brightnesses there don't
  // matter.
  across = concat([[0, 0], steps(row[..3 * width - 3], row[3..]), [0, 0]])
  brightnesses = concat([[0], tones.brightnesses_of(row), [0]])

  spec image = image_of(picture)
  prove every x in 0..width { far_up[x] == image.step(x, y - 2, 0, 1) }
  prove every x in 0..width { up[x] == image.step(x, y - 1, 0, 1) }
  prove every x in 0..width { down[x] == image.step(x, y, 0, 1) }
  prove every x in 0..width { far_down[x] == image.step(x, y + 1, 0, 1) }
  prove every x in 0..width + 3 { across[x] == image.step(x - 2, y, 1, 0) }
  prove every x in 0..width { brightnesses[x + 1] == image.brightness(x, y) }
  prove every x in 0..width { y == 0 or upper[x] == image.brightness(x, y - 1) }
  prove every x in 0..width {
    y == picture.height - 1 or lower[x] == image.brightness(x, y + 1)
  }

  List.filled_by(width, x => {
    in_row = marking_step(
      [across[x], across[x + 1], across[x + 2], across[x + 3]],
      [brightnesses[x], brightnesses[x + 1], brightnesses[x + 2]],
    )
    in_column = marking_step(
      [far_up[x], up[x], down[x], far_down[x]],
      [upper[x], brightnesses[x + 1], lower[x]],
    )
    mark_for(max(in_row, in_column), u8(edge))
  })
}

// A row at the border stands for those beyond it, which makes the steps there 0.
fn nearest_row(picture: Picture, y: Int) -> [u8] { picture.row(y.clamp(0, picture.height - 1)) }

// The step from each of some pixels to its counterpart among others.
simd fn steps(from: [u8], to: [u8]) -> List<u8> {
  require from.size == to.size

  simd512.enable()
  gaps = List.filled_by(from.size, i => max(from[i], to[i]) - min(from[i], to[i]))
  List.filled_by(gaps.size / 3, x => max(max(gaps[3 * x], gaps[3 * x + 1]), gaps[3 * x + 2]))
}

// Takes the two steps before a pixel and the two after it, and its brightness between its
// neighbors'. Returns the peak that falls on it, or else 0.
inline fn marking_step(around: [u8; 4], brightnesses: [u8; 3]) -> u8 {
  [far_before, before, after, far_after] = around
  is_from_before = (before > far_before) & (before >= after) & (brightnesses[1] < brightnesses[0])
  is_from_after = (after > before) & (after >= far_after) & (brightnesses[1] <= brightnesses[2])
  if is_from_before { before } else if is_from_after { after } else { 0 }
}

inline fn mark_for(step: u8, edge: u8) -> Mark {
  if step >= edge { :strong } else if step >= edge - edge / 2 { :weak } else { :blank }
}

pub spec fn image_of(picture: Picture) -> Image {
  Image { width: picture.width, height: picture.height, samples: picture.samples }
}
