// How a PBM's pixels are laid out, for claims. None of this is built, and it shares nothing with
// the code.

pub spec fn bitmap_size(width: Int, height: Int) -> Int { (width + 7) / 8 * height }

pub spec fn has_bit(byte: u8, k: Int) -> Bool { 0 <= k < 8 and (byte >> (7 - k)) & 1 == 1 }

pub spec fn has_pixel(bitmap: [u8], width: Int, x: Int, y: Int) -> Bool {
  bitmap.get(y * ((width + 7) / 8) + x / 8) is some(byte) and has_bit(byte, x % 8)
}
