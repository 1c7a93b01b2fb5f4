// Which pixels are marked, as README.md has it. This is for proofs, and isn't built.
import ./marks { Mark }
import ./tones { rec_601 }

// A picture, as proofs see it.
pub spec data Image { width: Int, height: Int, samples: [u8] }

pub spec fn Image.has(self, x: Int, y: Int) -> Bool { 0 <= x < @width and 0 <= y < @height }

pub spec fn Image.sample(self, x: Int, y: Int, channel: Int) -> Int {
  Int(@samples.get(3 * (y * @width + x) + channel) else 0)
}

pub spec fn Image.brightness(self, x: Int, y: Int) -> Int { rec_601(@samples, y * @width + x) }

// The step from a pixel to the next one, which is `right` and `down` from it.
pub spec fn Image.step(self, x: Int, y: Int, right: Int, down: Int) -> Int {
  if not (@has(x, y) and @has(x + right, y + down)) { return 0 }
  red = (@sample(x, y, 0) - @sample(x + right, y + down, 0)).abs()
  green = (@sample(x, y, 1) - @sample(x + right, y + down, 1)).abs()
  blue = (@sample(x, y, 2) - @sample(x + right, y + down, 2)).abs()
  max(max(red, green), blue)
}

// That step's size if it's greater than the one before and no less than the one after, or else 0.
pub spec fn Image.peak(self, x: Int, y: Int, right: Int, down: Int) -> Int {
  size = @step(x, y, right, down)
  (before, after) =
    (@step(x - right, y - down, right, down), @step(x + right, y + down, right, down))
  if size > before and size >= after { size } else { 0 }
}

// Whether that step's mark would go on its first pixel.
pub spec fn Image.marks_first(self, x: Int, y: Int, right: Int, down: Int) -> Bool {
  @brightness(x, y) <= @brightness(x + right, y + down)
}

// The largest peak along one axis whose mark would go on this pixel.
pub spec fn Image.peak_on(self, x: Int, y: Int, right: Int, down: Int) -> Int {
  (last_x, last_y) = (x - right, y - down)
  max(
    if @marks_first(x, y, right, down) { @peak(x, y, right, down) } else { 0 },
    if @marks_first(last_x, last_y, right, down) { 0 } else { @peak(last_x, last_y, right, down) },
  )
}

pub spec fn Image.mark(self, x: Int, y: Int, edge: Int) -> Mark {
  size = max(@peak_on(x, y, 1, 0), @peak_on(x, y, 0, 1))
  if size >= edge { :strong } else if 2 * size >= edge { :weak } else { :blank }
}

// Whether these are the marks of the whole picture.
pub spec fn Image.has_marks(self, rows: [List<Mark>], edge: Int) -> Bool {
  rows.size == @height and every y in 0..@height { @has_row(rows[y], y, edge) }
}

pub spec fn Image.has_row(self, row: [Mark], y: Int, edge: Int) -> Bool {
  row.size == @width and every x, mark in row { mark == @mark(x, y, edge) }
}

// Whether the band is some whole rows of the picture, from row `top` on.
pub spec fn Image.has_band(self, band: Image, top: Int) -> Bool {
  band.width == @width
    and @width >= 1
    and 0 <= top <= top + band.height <= @height
    and @samples.size == 3 * (@height * @width)
    and band.samples == @samples[3 * (top * @width)..3 * ((top + band.height) * @width)]
}

// A band gives a row the marks that the whole picture does, if it has two rows on each side of it,
// or as many as there are.
pub proof fn band_is_enough(whole: Image, band: Image, top: Int, x: Int, y: Int, edge: Int) {
  require whole.has_band(band, top), band.has(x, y)
  require y >= 2 or top == 0, y + 2 < band.height or top + band.height == whole.height
  claim band.mark(x, y, edge) == whole.mark(x, top + y, edge)

  for_band(whole, band, top, x, y)
  for_band(whole, band, top, x - 2, y)
  for_band(whole, band, top, x - 1, y)
  for_band(whole, band, top, x + 1, y)
  for_band(whole, band, top, x + 2, y)
  for_band(whole, band, top, x, y - 2)
  for_band(whole, band, top, x, y - 1)
  for_band(whole, band, top, x, y + 1)
  for_band(whole, band, top, x, y + 2)
}

proof fn for_band(whole: Image, band: Image, top: Int, x: Int, y: Int) {
  require whole.has_band(band, top)
  claim if band.has(x, y) {
    band.sample(x, y, 0) == whole.sample(x, top + y, 0)
      and band.sample(x, y, 1) == whole.sample(x, top + y, 1)
      and band.sample(x, y, 2) == whole.sample(x, top + y, 2)
      and band.brightness(x, y) == whole.brightness(x, top + y)
  }
}

pub spec fn Image.is_solid(self) -> Bool {
  every y in 0..@height {
    every x in 0..@width {
      every channel in 0..3 { @sample(x, y, channel) == @sample(0, 0, channel) }
    }
  }
}

pub proof fn a_solid_color_has_no_marks(image: Image, x: Int, y: Int, edge: Int) {
  require image.is_solid(), edge >= 1
  claim image.mark(x, y, edge) == :blank
}
