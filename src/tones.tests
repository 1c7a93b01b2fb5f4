import ./drawings { SmallSide, draw, with_grain }
import ./picture { Picture }

fn layers(picture: Picture, count: Count) -> List<Bitmap> {
  brightnesses = brightnesses_of(picture.samples)
  scale = Scale.fit(histogram.count_bytes(brightnesses), count)
  List.filled_by(count, tone => scale.layer(brightnesses, picture.width, u8(tone)))
}

fn gray(value: Int) -> Color { [u8(value); 3] }

test "a smooth ramp is divided evenly, so four tones part at 64, 128 and 192" {
  found = layers(draw(256, 1, (x, _) => gray(x)), 4)
  for tone in 0..4 {
    expect found[tone] == List.filled_by(32, at => if at / 8 == tone { u8(0xff) } else { 0 })
  }
}

test "a wall that lies on an even cut stays in one layer" {
  wall = draw(8, 1, (x, _) => gray(189 + x))
  expect layers(wall, 4) == [[0], [0], [0], [0xff]]
}

test "a cut moves by at most a quarter of a tone" {
  var rising = [Size(0); 256]
  for brightness in 0..256 { rising[brightness] = brightness }
  expect choose_cuts(rising, 4) == [48, 112, 176]
  rising.reverse()
  expect choose_cuts(rising, 8) == [40, 72, 104, 136, 168, 200, 232]
}

test "green is brighter than red, and red than blue" {
  expect brightness_of([0, 255, 0]) == 150
  expect brightness_of([255, 0, 0]) == 76
  expect brightness_of([0, 0, 255]) == 29
}

test "each row starts a new byte, and its spare bits are clear" {
  picture = draw(10, 2, (x, y) => gray(if x == 9 * y { 0 } else { 255 }))
  expect layers(picture, 3) == [[0x80, 0, 0, 0x40], [0, 0, 0, 0], [0x7f, 0xc0, 0xff, 0x80]]
}

test "the layers have as many bits between them as there are pixels" (
  width: SmallSide,
  height: SmallSide,
  count: Count,
) {
  picture = with_grain(draw(width, height, (_, _) => gray(128)), 255)
  expect layers(picture, count).flatten().sum(byte => byte.count_ones()) == width * height
}

test "wide rows are counted and divided as they would be a pixel at a time" (
  extra: u8,
  brightness: u8,
  grain: SmallSide,
  count: Count,
) {
  picture = with_grain(draw(260 + Int(extra), 1, (_, _) => gray(brightness)), u8(grain))
  brightnesses = brightnesses_of(picture.samples)
  var expected = [Size(0); 256]
  for found in brightnesses { expected[found] += 1 }

  expect histogram.count_bytes(brightnesses) == expected

  scale = Scale.fit(expected, count)
  for tone, layer in layers(picture, count) {
    for x, found in brightnesses {
      expect (layer[x / 8] & (0x80 >> (x % 8)) != 0) == (scale.tones[found] == tone)
    }
  }
}
