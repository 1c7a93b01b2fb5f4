// Widens the range of a dark or hazy photo.
must not panic

import ./grid { batch }
import ./tile { Tile }

// The low point becomes black, and the high point white.
pub data Stretch { low: u8, high: u8 } where low < high

pub fn Stretch.apply(self, edit band: [Tile]) {
  for edit tile in band { @apply_to_tile(edit tile) }
}

simd fn Stretch.apply_to_tile(self, edit tile: Tile) {
  gain = @gain()
  for edit colors in tile.batches {
    for c in 0..3 {
      for i in 0..batch { colors[c][i] = @stretched(colors[c][i], gain) }
    }
  }
}

// Vectors can't divide, so a sample is multiplied by 255 / (high - low) in fixed point. With this
// many bits, and the gain rounded up, that always rounds as the exact fraction does.
const gain_bits = 17

fn Stretch.gain(self) -> u32 { u32((255 << gain_bits).ceil_div(@high - @low)) }

inline fn Stretch.stretched(self, sample: u8, gain: u32) -> u8 {
  require gain == @gain()

  above_low = u32(min(max(sample, @low), @high) - @low)
  u8((above_low * gain + (1 << (gain_bits - 1))) >> gain_bits)
}
