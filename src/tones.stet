// Divides a picture into tone layers by brightness.
must not panic

import cpu/simd512
import ./bitmap { Bitmap, Bound }
import ./bitmap_rules { bitmap_size, has_pixel }
import ./histogram { Histogram }
import ./picture { Color, Side, color_at }

pub const max_count = 8

pub type Count = Int where 2 <= it <= max_count

// The tone for each brightness.
pub type Scale { pub readonly count: Count, pub readonly tones: List<u8> } where tones.size == 256
  claim every tone in @tones { tone < @count }

  // A brighter pixel never has a darker tone.
  claim every light in 0..256 {
    every dark in 0..light { @tones[dark] <= @tones[light] }
  }

  // Each tone begins within a quarter of a tone of where an even division would have it.
  claim every brightness in 0..256 {
    every tone in 1..@count {
      (if brightness < 256 * tone / @count - 64 / @count { @tones[brightness] < tone })
        and (if brightness >= 256 * tone / @count + 64 / @count { @tones[brightness] >= tone })
    }
  }

// `pixels_at` says how many pixels have each brightness.
pub fn Scale.fit(pixels_at: Histogram, count: Count) -> Scale {
  claim result.count == count

  cuts = choose_cuts(pixels_at, count)
  prove every brightness in 0..256 {
    every tone in 1..count {
      (cuts.count(cut => cut <= brightness) >= tone) == (cuts[tone - 1] <= brightness)
    }
  } by {
    count_in_sorted(cuts, brightness, tone)
  }

  Scale {
    count,
    tones: List.filled_by(256, brightness => u8(cuts.count(cut => cut <= brightness))),
  }
}

// One tone's layer, for some whole rows that have the given brightnesses.
pub fn Scale.layer(self, brightnesses: [u8], width: Side, tone: u8) -> Bitmap {
  claim result.size == bitmap_size(width, brightnesses.size / width)

  // Each pixel is in the layer for its brightness, and in no other.
  claim every y in 0..brightnesses.size / width {
    every x in 0..width {
      has_pixel(result, width, x, y) == (tone == @tones[brightnesses[y * width + x]])
    }
  }

  (low, high) = (@first_brightness(tone), @first_brightness(Int(tone) + 1))
  var layer = List<u8>()
  for y in 0..brightnesses.size / width {
    invariant layer.size == bitmap_size(width, y)
    invariant every above in 0..y {
      every x in 0..width {
        has_pixel(layer, width, x, above) == (low <= brightnesses[above * width + x] < high)
      }
    }

    layer.append(bitmap.pack_between(brightnesses.chunk(y, width), low, high))
  }

  layer
}

// The lowest brightness that has this tone or a lighter one.
fn Scale.first_brightness(self, tone: Int) -> Bound {
  claim every brightness in 0..256 { (brightness < result) == (@tones[brightness] < tone) }

  @tones.find_where(found => found >= tone) else 256
}

// Brightness by Rec. 601.
inline fn brightness_of(color: Color) -> u8 {
  // A gray's brightness is its own value.
  claim if color[0] == color[1] == color[2] { result == color[0] }

  u8((299 * u32(color[0]) + 587 * u32(color[1]) + 114 * u32(color[2]) + 500) / 1000)
}

pub proof fn more_light_is_never_darker(a: Color, b: Color) {
  require a[0] <= b[0], a[1] <= b[1], a[2] <= b[2]
  claim brightness_of(a) <= brightness_of(b)
}

pub simd fn brightnesses_of(samples: [u8]) -> List<u8> {
  claim result.size == samples.size / 3
  claim every pixel in 0..result.size { result[pixel] == rec_601(samples, pixel) }

  simd512.enable()
  List.filled_by(samples.size / 3, pixel => brightness_of(color_at(samples, pixel)))
}

// Returns the brightness at which each tone after the first begins. A flat wall that lay right on a
// cut would break into blotches. So each cut starts from an even division, and moves by up to a
// quarter of a tone to where there are fewest pixels.
fn choose_cuts(pixels_at: Histogram, count: Count) -> List<Int> {
  claim result.size == count - 1
  claim every i, cut in result { (cut - 256 * (i + 1) / count).abs() <= 64 / count }
  claim every later in 0..result.size {
    every earlier in 0..later { result[earlier] <= result[later] }
  }

  leeway = 64 / count
  List.filled_by(count - 1, i => {
    even = 256 * (i + 1) / count
    var best = even
    for distance in 1..=leeway {
      for cut in [even - distance, even + distance] {
        if crowding(pixels_at, cut) < crowding(pixels_at, best) { best = cut }
      }
    }

    best
  })
}

proof fn count_in_sorted(cuts: [Int], brightness: Int, tone: Int) {
  require 1 <= tone <= cuts.size
  require every later in 0..cuts.size {
    every earlier in 0..later { cuts[earlier] <= cuts[later] }
  }

  claim (cuts.count(cut => cut <= brightness) >= tone) == (cuts[tone - 1] <= brightness)
}

// How many pixels are within 2 of a cut, in brightness.
fn crowding(pixels_at: Histogram, cut: Int) -> Int {
  require 2 <= cut <= 254

  pixels_at[cut - 2] + pixels_at[cut - 1] + pixels_at[cut] + pixels_at[cut + 1]
}

// A pixel's brightness, to the nearest whole number.
pub spec fn rec_601(samples: [u8], pixel: Int) -> Int {
  red = samples.get(3 * pixel) else 0
  green = samples.get(3 * pixel + 1) else 0
  blue = samples.get(3 * pixel + 2) else 0
  (299 * Int(red) + 587 * Int(green) + 114 * Int(blue) + 500) / 1000
}
