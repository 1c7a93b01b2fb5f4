import ./drawings { SmallSide, draw, with_grain }

fn gray(level: Int) -> Color { [u8(level); 3] }

test "four tones part at 64, 128 and 192" {
  expect [0, 63, 64, 127, 128, 191, 192, 255].map(level => tone_of(gray(level), 4))
    == [0, 0, 1, 1, 2, 2, 3, 3]
}

test "green is brighter than red, and red than blue" {
  expect brightness([0, 255, 0]) == 150
  expect brightness([255, 0, 0]) == 76
  expect brightness([0, 0, 255]) == 29
}

test "each row starts a new byte, and its spare bits are clear" {
  picture = draw(10, 2, (x, y) => gray(if x == 9 * y { 0 } else { 255 }))
  expect layers(picture, 3) == [[0x80, 0, 0, 0x40], [0, 0, 0, 0], [0x7f, 0xc0, 0xff, 0x80]]
}

test "the layers have as many bits between them as there are pixels" (
  width: SmallSide,
  height: SmallSide,
  count: Count,
) {
  picture = with_grain(draw(width, height, (_, _) => gray(128)), 255)
  expect layers(picture, count).flatten().sum(byte => byte.count_ones()) == width * height
}
