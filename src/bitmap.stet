// Packs black-and-white pictures, such as a tone layer or the lines.
must not panic

import masks
import cpu/simd512
import ./bitmap_rules { bitmap_size, has_bit }

// A bit for each pixel, laid out as in a PBM: each row starts a new byte, from its highest bit.
pub type Bitmap = List<u8>

// One end of a range of a byte's values.
pub type Bound = Int where 0 <= it <= 256

pub fn row_bytes(width: Size) -> Size { width.ceil_div(8) }

// Packs one row, which is black where its values aren't 0.
pub inline fn pack_nonzero(values: [u8]) -> Bitmap {
  claim result.size == bitmap_size(values.size, 1)
  claim every x in 0..values.size { has_bit(result[x / 8], x % 8) == (values[x] > 0) }

  pack_between(values, 1, 256)
}

// Packs one row, which is black where its values are from `low` up to `high`.
pub simd fn pack_between(values: [u8], low: Bound, high: Bound) -> Bitmap {
  claim result.size == bitmap_size(values.size, 1)
  claim every x in 0..values.size { has_bit(result[x / 8], x % 8) == (low <= values[x] < high) }

  simd512.enable()
  var packed = List.filled(row_bytes(values.size), u8(0))
  if low >= high { return packed }

  (lowest, highest) = (u8(low), u8(high - 1))
  for block in 0..values.size / 64 {
    invariant every x in 0..64 * block {
      has_bit(packed[x / 8], x % 8) == (low <= values[x] < high)
    }

    // A byte's first pixel is its highest bit.
    some_values = values.chunk(block, 64)
    var turned = [u8(0); 64]
    for i in 0..64 { turned[i] = some_values[i ^ 7] }
    packed.store_le64(
      8 * block,
      masks.bitmask_x64(i => (lowest <= turned[i]) & (turned[i] <= highest)),
    )
  }

  for at in values.size / 64 * 8..packed.size { packed[at] = pack_eight(values, 8 * at, low, high) }

  packed
}

inline fn pack_eight(values: [u8], start: Size, low: Bound, high: Bound) -> u8 {
  claim every k in 0..8 {
    has_bit(result, k) == (start + k < values.size and low <= values[start + k] < high)
  }

  var bits: u8 = 0
  for k in 0..8 {
    bits |= if start + k < values.size and low <= values[start + k] < high { 0x80 >> k } else { 0 }
  }

  bits
}
