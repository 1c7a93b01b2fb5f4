// Divides a picture into tone layers by brightness.
must not panic

import ./picture { Color, Picture, Side, color_at }

pub const max_count = 8

pub type Count = Int where 2 <= it <= max_count

// A bit for each pixel, laid out as in a PBM: each row starts a new byte, from its highest bit.
pub type Layer = List<u8>

// Returns the layers, darkest first.
pub fn layers(picture: Picture, count: Count) -> List<Layer> {
  claim result.size == count
  claim every layer in result { layer.size == row_bytes(picture.width) * picture.height }

  // Each pixel is in its own tone's layer, and in no other.
  claim every tone in 0..count {
    every y in 0..picture.height {
      every x in 0..picture.width {
        has_pixel(result[tone], picture.width, x, y)
          == (tone == tone_of(color_at(picture.samples, y * picture.width + x), count))
      }
    }
  }

  tones = classify(picture.samples, count)
  List.filled_by(count, tone => layer_of(tones, picture.width, picture.height, u8(tone)))
}

// Brightness by Rec. 601, from 0 to 255.
inline fn brightness(color: Color) -> u32 {
  // A gray's brightness is its own level.
  claim if color[0] == color[1] == color[2] { result == color[0] }

  (299 * u32(color[0]) + 587 * u32(color[1]) + 114 * u32(color[2]) + 500) / 1000
}

// The tones divide the 256 levels of brightness evenly.
inline fn tone_of(color: Color, count: Count) -> u8 {
  claim result < count
  claim 256 * result <= brightness(color) * count < 256 * (result + 1)

  u8(brightness(color) * u32(count) / 256)
}

pub proof fn lighter_is_never_in_a_darker_layer(a: Color, b: Color, count: Count) {
  require a[0] <= b[0], a[1] <= b[1], a[2] <= b[2]
  claim tone_of(a, count) <= tone_of(b, count)
}

// Returns each pixel's tone.
simd fn classify(samples: [u8], count: Count) -> List<u8> {
  claim result.size == samples.size / 3
  claim every pixel in 0..result.size { result[pixel] == tone_of(color_at(samples, pixel), count) }

  List.filled_by(samples.size / 3, pixel => tone_of(color_at(samples, pixel), count))
}

fn layer_of(tones: [u8], width: Side, height: Side, tone: u8) -> Layer {
  require tones.size == width * height
  claim result.size == row_bytes(width) * height
  claim every y in 0..height {
    every x in 0..width {
      has_pixel(result, width, x, y) == (tones[y * width + x] == tone)
    }
  }

  var layer = List<u8>()
  for y in 0..height { layer.append(layer_row(tones.chunk(y, width), tone)) }

  layer
}

fn layer_row(tones: [u8], tone: u8) -> List<u8> {
  claim result.size == row_bytes(tones.size)
  claim every x in 0..tones.size { has_bit(result[x / 8], x % 8) == (tones[x] == tone) }

  List.filled_by(row_bytes(tones.size), at => pack_eight(tones, 8 * at, tone))
}

inline fn pack_eight(tones: [u8], start: Size, tone: u8) -> u8 {
  claim every k in 0..8 {
    has_bit(result, k) == (start + k < tones.size and tones[start + k] == tone)
  }

  var bits: u8 = 0
  for k in 0..8 {
    bits |= if start + k < tones.size and tones[start + k] == tone { 0x80 >> k } else { 0 }
  }

  bits
}

fn row_bytes(width: Size) -> Size { width.ceil_div(8) }

spec fn has_bit(byte: u8, k: Int) -> Bool { 0 <= k < 8 and (byte >> (7 - k)) & 1 == 1 }

spec fn has_pixel(layer: [u8], width: Int, x: Int, y: Int) -> Bool {
  layer.get(y * ((width + 7) / 8) + x / 8) is some(byte) and has_bit(byte, x % 8)
}
