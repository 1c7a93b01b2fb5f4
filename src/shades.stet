// Writes the smoothed picture, and then its layers. Those can't be made until the whole picture has
// been seen, so this keeps the brightness of each band that has been written.
import io
import ./bitmap_rules { bitmap_size, has_pixel }
import ./histogram { Histogram, count_bytes }
import ./mark_rules { Image }
import ./marks { image_of }
import ./netpbm
import ./picture { Picture, Side }
import ./tones { Count, Scale, rec_601 }
import ./transcript { Finished, Transcript }

// `samples` is the picture so far, and `pixels_at` counts its pixels by brightness.
pub unique type Shades {
  pub readonly width: Side,
  pub readonly height: Side,
  pub readonly flat: Transcript,
  pub readonly samples: ProofOnly<List<u8>> = proof_only([]),
  pub readonly bands: List<List<u8>> = [],
  pub readonly rows: Size = 0,
  pixels_at: Histogram = [0; 256],
}
  // What's kept is the brightness of what's in the file.
  claim @flat.bytes == ppm_start(@width, @height) + @samples
  claim are_brightnesses(@bands.flat_map(band => band), @samples)
  claim @samples.size == 3 * (@rows * @width)
  claim every band in @bands { band.size % @width == 0 }

pub fn Shades.create(folder: io.Folder, name: Str, width: Side, height: Side) -> (io.File, Shades) {
  claim if succeeds {
    (file, shades) = result
    shades.flat.path == file.name
      and shades.flat.name == name
      and shades.width == width
      and shades.height == height
      and shades.samples.is_empty()
  }

  var (file, flat) = transcript.create(folder, name)
  flat.add(file, netpbm.ppm_header(width, height))
  (file, Shades { width, height, flat })
}

// Writes some whole rows to the file.
pub fn Shades.add(edit self, file: io.File, samples: [u8]) {
  require samples.size % (3 * @width) == 0
  proved require file.name == @flat.path
  claim @flat.path == old @flat.path and @flat.name == old @flat.name
  claim @width == old @width and @height == old @height
  claim if succeeds { @samples == old @samples + samples }

  @flat.add(file, samples)
  brightnesses = tones.brightnesses_of(samples)
  for brightness, count in count_bytes(brightnesses) { @pixels_at[brightness] += count }

  proof brightnesses_join(@bands.flat_map(band => band), @samples, brightnesses, samples)
  @rows += samples.size / (3 * @width)
  @bands.push(brightnesses)
  @samples = proof_only(@samples + samples)
}

// Reads back the rows from `top` up to `end`.
pub fn Shades.read_rows(self, file: io.File, top: Int, end: Int) -> Picture {
  require 0 <= top < end <= @rows
  proved require file.name == @flat.path
  claim never uses files except [files.read]
  claim if succeeds { result.width == @width and result.height == end - top }
  claim if succeeds and @reads_back() { @image().has_band(image_of(result), top) }

  start = netpbm.ppm_header(@width, @height).size + 3 * @width * top
  samples = @flat.read(file, start, 3 * @width * (end - top))
  Picture { width: @width, height: end - top, samples }
}

pub spec fn Shades.image(self) -> Image {
  Image { width: @width, height: @rows, samples: @samples }
}

// Whether all that has been read from the file is what was written to it.
pub spec fn Shades.reads_back(self) -> Bool { io.holds(@flat.path, @flat.bytes) }

pub fn Shades.scale(self, count: Count) -> Scale {
  claim result.count == count

  Scale.fit(@pixels_at, count)
}

pub fn Shades.write_layer(self, folder: io.Folder, name: Str, scale: Scale, tone: u8) -> Finished {
  require @rows == @height
  claim if succeeds {
    result.name == name and is_mask(result.bytes, @flat.bytes, @width, @height, scale, tone)
  }

  var (file, mask) = transcript.create(folder, name)
  mask.add(file, netpbm.pbm_header(@width, @height))
  spec header = pbm_start(@width, @height)
  spec var bits: [u8] = []
  spec var rows = 0
  for done, brightnesses in @bands {
    invariant mask.path == file.name and mask.name == name and mask.bytes == header + bits

    // The bits so far are the layer of the bands so far.
    invariant is_layer(bits, @bands[..done].flat_map(band => band), @width, rows, scale, tone)

    layer = scale.layer(brightnesses, @width, tone)
    mask.add(file, layer)
    proof layers_join(
      bits,
      @bands[..done].flat_map(band => band),
      rows,
      layer,
      brightnesses,
      brightnesses.size / @width,
      @width,
      scale,
      tone,
    )
    spec bits = bits + layer
    spec rows += brightnesses.size / @width
  }

  proof layer_makes_mask(
    bits,
    @bands.flat_map(band => band),
    @samples,
    @width,
    @height,
    scale,
    tone,
  )
  mask.finish(file)
}

pub fn Shades.finish(take self, file: io.File) -> Finished {
  proved require file.name == @flat.path
  claim if succeeds {
    result.name == old @flat.name and result.bytes == old @flat.bytes
  }

  Shades { flat, .. } = take self
  flat.finish(file)
}

// Whether `flat` is a whole PPM file, and `mask` a whole PBM file of the same size that's black at
// just those pixels whose brightness has this tone.
pub spec fn is_mask(
  mask: [u8],
  flat: [u8],
  width: Side,
  height: Side,
  scale: Scale,
  tone: Int,
) -> Bool {
  opaque
  (ppm, pbm) = (ppm_start(width, height), pbm_start(width, height))
  flat.size == ppm.size + 3 * (height * width)
    and mask.size == pbm.size + bitmap_size(width, height)
    and flat[..ppm.size] == ppm
    and mask[..pbm.size] == pbm
    and every y in 0..height {
      every x in 0..width {
        has_pixel(mask[pbm.size..], width, x, y)
          == (tone == scale.tones[rec_601(flat[ppm.size..], y * width + x)])
      }
    }
}

pub spec fn ppm_start(width: Side, height: Side) -> [u8] { "P6\n{width} {height}\n255\n".bytes }

pub spec fn pbm_start(width: Side, height: Side) -> [u8] { "P4\n{width} {height}\n".bytes }

spec fn are_brightnesses(brightnesses: [u8], samples: [u8]) -> Bool {
  samples.size == 3 * brightnesses.size
    and every pixel in 0..brightnesses.size { brightnesses[pixel] == rec_601(samples, pixel) }
}

spec fn is_layer(
  bits: [u8],
  brightnesses: [u8],
  width: Side,
  rows: Int,
  scale: Scale,
  tone: Int,
) -> Bool {
  rows >= 0
    and brightnesses.size == rows * width
    and bits.size == bitmap_size(width, rows)
    and every y in 0..rows {
      every x in 0..width {
        has_pixel(bits, width, x, y) == (tone == scale.tones[brightnesses[y * width + x]])
      }
    }
}

proof fn brightnesses_join(
  brightnesses: [u8],
  samples: [u8],
  more_brightnesses: [u8],
  more_samples: [u8],
) {
  require are_brightnesses(brightnesses, samples), are_brightnesses(more_brightnesses, more_samples)
  claim are_brightnesses(brightnesses + more_brightnesses, samples + more_samples)
}

proof fn layers_join(
  bits: [u8],
  brightnesses: [u8],
  rows: Int,
  more_bits: [u8],
  more_brightnesses: [u8],
  more_rows: Int,
  width: Side,
  scale: Scale,
  tone: Int,
) {
  require is_layer(bits, brightnesses, width, rows, scale, tone)
  require is_layer(more_bits, more_brightnesses, width, more_rows, scale, tone)
  claim is_layer(
    bits + more_bits,
    brightnesses + more_brightnesses,
    width,
    rows + more_rows,
    scale,
    tone,
  )

  prove every y in rows..rows + more_rows {
    every x in 0..width {
      has_pixel(bits + more_bits, width, x, y) == has_pixel(more_bits, width, x, y - rows)
        and (brightnesses + more_brightnesses)[y * width + x]
          == more_brightnesses[(y - rows) * width + x]
    }
  }
}

proof fn layer_makes_mask(
  bits: [u8],
  brightnesses: [u8],
  samples: [u8],
  width: Side,
  height: Side,
  scale: Scale,
  tone: Int,
) {
  require is_layer(bits, brightnesses, width, height, scale, tone),
    are_brightnesses(brightnesses, samples)
  claim is_mask(
    pbm_start(width, height) + bits,
    ppm_start(width, height) + samples,
    width,
    height,
    scale,
    tone,
  )
}
