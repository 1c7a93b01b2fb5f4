// Divides a picture into tone layers by brightness.
must not panic

import ./picture { Color, Picture, Side, color_at }

pub const max_count = 8

pub type Count = Int where 2 <= it <= max_count

// A bit for each pixel, laid out as in a PBM: each row starts a new byte, from its highest bit.
pub type Layer = List<u8>

// The tone for each level of brightness.
pub type Scale { count: Count, tones: List<u8> } where tones.size == 256
  claim every tone in @tones { tone < @count }

  // A brighter level never has a darker tone.
  claim every light in 0..256 {
    every dark in 0..light { @tones[dark] <= @tones[light] }
  }

pub fn Scale.fit(picture: Picture, count: Count) -> Scale {
  claim result.count == count

  cuts = choose_cuts(histogram(brightness_levels(picture.samples)), count)
  Scale { count, tones: List.filled_by(256, level => u8(cuts.count(cut => cut <= level))) }
}

// Returns the layers, darkest first.
pub fn Scale.layers(self, picture: Picture) -> List<Layer> {
  claim result.size == @count
  claim every layer in result { layer.size == row_bytes(picture.width) * picture.height }

  // Each pixel is in the layer for its brightness, and in no other.
  claim every tone in 0..@count {
    every y in 0..picture.height {
      every x in 0..picture.width {
        has_pixel(result[tone], picture.width, x, y)
          == (tone == @tones[brightness(color_at(picture.samples, y * picture.width + x))])
      }
    }
  }

  tones = brightness_levels(picture.samples).map(level => @tones[level])
  List.filled_by(@count, tone => layer_of(tones, picture.width, picture.height, u8(tone)))
}

// Brightness by Rec. 601.
inline fn brightness(color: Color) -> u8 {
  // A gray's brightness is its own level.
  claim if color[0] == color[1] == color[2] { result == color[0] }

  u8((299 * u32(color[0]) + 587 * u32(color[1]) + 114 * u32(color[2]) + 500) / 1000)
}

pub proof fn more_light_is_never_darker(a: Color, b: Color) {
  require a[0] <= b[0], a[1] <= b[1], a[2] <= b[2]
  claim brightness(a) <= brightness(b)
}

simd fn brightness_levels(samples: [u8]) -> List<u8> {
  claim result.size == samples.size / 3
  claim every pixel in 0..result.size { result[pixel] == brightness(color_at(samples, pixel)) }

  List.filled_by(samples.size / 3, pixel => brightness(color_at(samples, pixel)))
}

fn histogram(levels: [u8]) -> [Size; 256] {
  var counts = [Size(0); 256]
  for level in levels { counts[level] += 1 }

  counts
}

// Returns the brightness at which each tone after the first begins. A flat wall that lay right on a
// cut would break into blotches. So each cut starts from an even division, and moves by up to a
// quarter of a tone to where there are fewest pixels.
fn choose_cuts(pixels_at: [Size; 256], count: Count) -> List<Int> {
  claim result.size == count - 1

  leeway = 64 / count
  List.filled_by(count - 1, i => {
    even = 256 * (i + 1) / count
    var best = even
    for distance in 1..=leeway {
      for cut in [even - distance, even + distance] {
        if crowding(pixels_at, cut) < crowding(pixels_at, best) { best = cut }
      }
    }

    best
  })
}

// How many pixels are within two levels of a cut.
fn crowding(pixels_at: [Size; 256], cut: Int) -> Int {
  require 2 <= cut <= 254

  pixels_at[cut - 2] + pixels_at[cut - 1] + pixels_at[cut] + pixels_at[cut + 1]
}

fn layer_of(tones: [u8], width: Side, height: Side, tone: u8) -> Layer {
  require tones.size == width * height
  claim result.size == row_bytes(width) * height
  claim every y in 0..height {
    every x in 0..width {
      has_pixel(result, width, x, y) == (tones[y * width + x] == tone)
    }
  }

  var layer = List<u8>()
  for y in 0..height { layer.append(layer_row(tones.chunk(y, width), tone)) }

  layer
}

fn layer_row(tones: [u8], tone: u8) -> List<u8> {
  claim result.size == row_bytes(tones.size)
  claim every x in 0..tones.size { has_bit(result[x / 8], x % 8) == (tones[x] == tone) }

  List.filled_by(row_bytes(tones.size), at => pack_eight(tones, 8 * at, tone))
}

inline fn pack_eight(tones: [u8], start: Size, tone: u8) -> u8 {
  claim every k in 0..8 {
    has_bit(result, k) == (start + k < tones.size and tones[start + k] == tone)
  }

  var bits: u8 = 0
  for k in 0..8 {
    bits |= if start + k < tones.size and tones[start + k] == tone { 0x80 >> k } else { 0 }
  }

  bits
}

fn row_bytes(width: Size) -> Size { width.ceil_div(8) }

spec fn has_bit(byte: u8, k: Int) -> Bool { 0 <= k < 8 and (byte >> (7 - k)) & 1 == 1 }

spec fn has_pixel(layer: [u8], width: Int, x: Int, y: Int) -> Bool {
  layer.get(y * ((width + 7) / 8) + x / 8) is some(byte) and has_bit(byte, x % 8)
}
