// The preview, which shows the lines in black over the tones in gray.
import io
import ./bitmap { row_bytes }
import ./bitmap_rules { has_bit, has_pixel }
import ./mark_rules { Image }
import ./netpbm
import ./picture { Side }
import ./shades { Shades }
import ./tones { Count, Scale, rec_601 }
import ./transcript { Finished }

// Even the darkest tone is light enough for the lines to show on it.
const darkest_gray = 64

pub fn write(folder: io.Folder, name: Str, shades: Shades, scale: Scale, ink: [u8]) -> Finished {
  require shades.rows == shades.height, ink.size == row_bytes(shades.width) * shades.height
  claim if succeeds {
    result.name == name and is_preview(result.bytes, shades.image(), scale, ink)
  }

  var (file, preview) = transcript.create(folder, name)
  preview.add(file, netpbm.pgm_header(shades.width, shades.height))
  grays = scale.tones.map(tone => gray(tone, scale.count))
  var top = 0
  spec header = pgm_start(shades.width, shades.height)
  spec var written: [u8] = []
  for done, brightnesses in shades.bands {
    invariant preview.bytes == header + written

    // What's written so far is the preview of the bands so far.
    invariant is_shaded(
      written,
      shades.bands[..done].flat_map(band => band),
      grays,
      ink,
      shades.width,
      0,
      top,
    )

    pixels = shade(brightnesses, grays, ink, shades.width, top)
    preview.add(file, pixels)
    spec written = written + pixels
    top += brightnesses.size / shades.width
  }

  proof bands_make_preview(
    written,
    shades.bands.flat_map(band => band),
    grays,
    ink,
    shades.image(),
    scale,
  )
  preview.finish(file)
}

fn gray(tone: u8, count: Count) -> u8 {
  u8(darkest_gray + (255 - darkest_gray) * Int(tone) / (count - 1))
}

// The preview of some whole rows, from row `top` on. `grays` goes by the brightness.
fn shade(brightnesses: [u8], grays: [u8], ink: [u8], width: Side, top: Int) -> List<u8> {
  require grays.size == 256, brightnesses.size % width == 0, top >= 0
  claim is_shaded(result, brightnesses, grays, ink, width, top, brightnesses.size / width)

  var pixels = List<u8>()
  for y in 0..brightnesses.size / width {
    invariant is_shaded(pixels, brightnesses[..y * width], grays, ink, width, top, y)

    pixels.append(
      shade_row(brightnesses.chunk(y, width), grays, ink.chunk(top + y, row_bytes(width)))
    )
  }

  pixels
}

fn shade_row(brightnesses: [u8], grays: [u8], ink: [u8]) -> List<u8> {
  require grays.size == 256, ink.size == row_bytes(brightnesses.size)
  claim result.size == brightnesses.size
  claim every x, pixel in result {
    pixel == if has_bit(ink[x / 8], x % 8) { 0 } else { grays[brightnesses[x]] }
  }

  List.filled_by(brightnesses.size, x => if ink[x / 8] & (0x80 >> (x % 8)) == 0 {
    grays[brightnesses[x]]
  } else {
    0
  })
}

// Whether this is a whole PGM file of the picture's size, that's black where there's ink and
// elsewhere has the gray of the pixel's tone.
pub spec fn is_preview(file: [u8], image: Image, scale: Scale, ink: [u8]) -> Bool {
  opaque
  header = pgm_start(image.width, image.height)
  file.size == header.size + image.height * image.width
    and file[..header.size] == header
    and every y in 0..image.height {
      every x in 0..image.width {
        tone = Int(scale.tones[image.brightness(x, y)])
        file[header.size + y * image.width + x]
          == if has_pixel(ink, image.width, x, y) { 0 } else { 64 + 191 * tone / (scale.count - 1) }
      }
    }
}

spec fn pgm_start(width: Int, height: Int) -> [u8] { "P5\n{width} {height}\n255\n".bytes }

spec fn is_shaded(
  pixels: [u8],
  brightnesses: [u8],
  grays: [u8],
  ink: [u8],
  width: Side,
  top: Int,
  rows: Int,
) -> Bool {
  rows >= 0
    and grays.size == 256
    and brightnesses.size == rows * width
    and pixels.size == rows * width
    and every y in 0..rows {
      every x in 0..width {
        pixels[y * width + x]
          == if has_pixel(ink, width, x, top + y) { 0 } else { grays[brightnesses[y * width + x]] }
      }
    }
}

proof fn bands_make_preview(
  pixels: [u8],
  brightnesses: [u8],
  grays: [u8],
  ink: [u8],
  image: Image,
  scale: Scale,
) {
  require 1 <= image.width <= 65_535
  require is_shaded(pixels, brightnesses, grays, ink, image.width, 0, image.height)
  require every pixel, brightness in brightnesses { brightness == rec_601(image.samples, pixel) }
  require every brightness in 0..256 {
    grays[brightness] == 64 + 191 * Int(scale.tones[brightness]) / (scale.count - 1)
  }

  claim is_preview(pgm_start(image.width, image.height) + pixels, image, scale, ink)
}
