// The preview, which shows the lines in black over the tones in gray.
import io
import ./netpbm
import ./picture { Side }
import ./shades { Shades }
import ./tones { Count, Scale }
import ./transcript { Finished }

// Even the darkest tone is light enough for the lines to show on it.
const darkest_gray = 64

pub fn write(folder: io.Folder, name: Str, shades: Shades, scale: Scale, ink: [u8]) -> Finished {
  var (file, preview) = transcript.create(folder, name)
  preview.add(file, netpbm.pgm_header(shades.width, shades.height))
  grays = scale.tones.map(tone => gray(tone, scale.count))
  var top = 0
  for levels in shades.bands {
    preview.add(file, shade(levels, grays, ink, shades.width, top))
    top += levels.size / shades.width
  }

  preview.finish(file)
}

fn gray(tone: u8, count: Count) -> u8 {
  u8(darkest_gray + (255 - darkest_gray) * Int(tone) / (count - 1))
}

// The preview of some whole rows, from row `top` on. `grays` goes by the level of brightness.
fn shade(levels: [u8], grays: [u8], ink: [u8], width: Side, top: Int) -> List<u8> {
  var pixels = List<u8>()
  for y in 0..levels.size / width {
    pixels.append(shade_row(levels.chunk(y, width), grays, ink.chunk(top + y, width.ceil_div(8))))
  }

  pixels
}

fn shade_row(levels: [u8], grays: [u8], ink: [u8]) -> List<u8> {
  require grays.size == 256, ink.size == levels.size.ceil_div(8)

  List.filled_by(levels.size, x => if ink[x / 8] & (0x80 >> (x % 8)) == 0 {
    grays[levels[x]]
  } else {
    0
  })
}
