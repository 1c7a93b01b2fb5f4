// A grid of 8-bit color pixels.

// A lattice point's whole position has to fit in one 64-bit key. JPEG has the same limit.
pub const max_side = 65_535

pub type Side = Int where 1 <= it <= max_side

// Red, green and blue.
pub type Color = [u8; 3]

// The samples are each pixel's red, green and blue, row by row from the top left.
pub data Picture { width: Side, height: Side, samples: List<u8> }
  where samples.size == 3 * width * height

pub fn Picture.row(self, y: Int) -> [u8] {
  require 0 <= y < @height

  @samples.chunk(y, 3 * @width)
}

pub inline fn color_at(samples: [u8], pixel: Int) -> Color {
  require 0 <= pixel, 3 * pixel + 3 <= samples.size

  [samples[3 * pixel], samples[3 * pixel + 1], samples[3 * pixel + 2]]
}
