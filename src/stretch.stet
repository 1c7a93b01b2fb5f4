// Widens the range of a dark or hazy photo.
import ./grid { Colors, batch }
import ./picture { Side }
import ./stretch_rules { all_stretched, stretched }
import ./tile { Tile, is_band }

// Between points that are any closer, there may be nothing but grain.
pub const min_contrast = 24

// The low point becomes black, and the high point white.
pub data Stretch { low: u8, high: u8 } where low + min_contrast <= high

// No stretch turns the faintest grain into noise.
pub proof fn samples_one_apart_stay_close(stretch: Stretch, sample: u8) {
  claim stretched(sample + 1, stretch.low, stretch.high)
    <= stretched(sample, stretch.low, stretch.high) + 11
}

pub fn Stretch.apply(self, edit band: [Tile]) {
  claim never panics

  // Whatever rows the band had, it now has those rows stretched.
  claim every samples: List<u8>, width: Side, y: Int {
    if is_band(old band, samples, width, y) {
      is_band(band, all_stretched(samples, @low, @high), width, y)
    }
  }

  for n in 0..band.size {
    invariant band[n..] == (old band)[n..]
    invariant every done in 0..n { @turns_tile((old band)[done], band[done]) }

    @apply_to_tile(edit band[n])
  }
}

simd fn Stretch.apply_to_tile(self, edit tile: Tile) {
  claim never panics
  claim @turns_tile(old tile, tile)

  gain = @gain()
  for edit colors in tile.batches { colors = @apply_to_batch(colors, gain) }
}

inline fn Stretch.apply_to_batch(self, colors: Colors, gain: u32) -> Colors {
  require gain == @gain()
  claim @turns_batch(colors, result)

  var widened = colors
  for c in 0..3 {
    for i in 0..batch { widened[c][i] = @apply_to_sample(colors[c][i], gain) }
  }

  widened
}

spec fn Stretch.turns_tile(self, before: Tile, after: Tile) -> Bool {
  (after.x, after.y, after.width, after.height) == (before.x, before.y, before.width, before.height)
    and after.batches.size == before.batches.size
    and every n, colors in after.batches { @turns_batch(before.batches[n], colors) }
}

spec fn Stretch.turns_batch(self, before: Colors, after: Colors) -> Bool {
  every c in 0..3 {
    every i in 0..batch { after[c][i] == stretched(before[c][i], @low, @high) }
  }
}

// Vectors can't divide, so a sample is multiplied by 255 / (high - low) in fixed point. With this
// many bits, and the gain rounded up, that always rounds as the exact fraction does.
const gain_bits = 17

fn Stretch.gain(self) -> u32 { u32((255 << gain_bits).ceil_div(@high - @low)) }

inline fn Stretch.apply_to_sample(self, sample: u8, gain: u32) -> u8 {
  require gain == @gain()
  claim result == stretched(sample, @low, @high)

  above_low = u32(min(max(sample, @low), @high) - @low)
  proof gain_rounds_exactly(above_low, @high - @low, gain)
  u8((above_low * gain + (1 << (gain_bits - 1))) / (1 << gain_bits))
}

proof fn gain_rounds_exactly(part: Int, range: Int, gain: Int) {
  require 0 <= part <= range, 1 <= range <= 255, gain == (255 << gain_bits).ceil_div(range)
  claim (part * gain + (1 << (gain_bits - 1))) / (1 << gain_bits) == stretched(part, 0, range) by {
    cases range
  }
}
