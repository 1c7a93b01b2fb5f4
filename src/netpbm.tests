fn decoded(file: [u8]) -> Picture { decode(copy file) }

fn two_pixels() -> Picture {
  Picture { width: 2, height: 1, samples: [10, 32, 35, 0, 128, 255] }
}

test "it reads color, as text or raw" {
  expect decoded("P3\n2 1\n255\n10 32 35\n0 128 255\n") == two_pixels()

  // The first three samples are a newline, a space and a #.
  expect decoded(concat(["P6\n2 1\n255\n", two_pixels().samples])) == two_pixels()
}

test "it reads gray as color" {
  expected = Picture { width: 1, height: 2, samples: [65, 65, 65, 66, 66, 66] }
  expect decoded(each("P2 1 2 255 65 66", "P5 1 2 255 AB", "P5 1 2 255\nAB\n")) == expected
}

test "comments and any whitespace may part the words" {
  expect decoded("P3#a\r\n2\t# b 7\r1 255 10 32 35 # c\n\n0 128 255#d") == two_pixels()
  expect decoded("P5 1 1 255#a\nA").samples == [65, 65, 65]
}

test "a bad header is refused" {
  expect decoded(each("", "P", "P1 1 1 0", "P61 1 255 abc", "GIF89a")) fails :unknown_format
  expect decoded(each("P6", "P6 1 1", "P6 -1 1 255 ", "P6 1 1 255abc")) fails :bad_header
  expect decoded(each("P6 0 1 255 ", "P6 1 0 255 ", "P6 65536 1 255 ")) fails :bad_size
  expect decoded(each("P2 1 1 15 0", "P2 1 1 65535 0")) fails :not_8_bit
}

test "the pixels have to match the header" {
  expect decoded(each("P6 1 1 255", "P6 1 1 255 ab", "P3 1 1 255 1 2")) fails :too_few_pixels
  expect decoded(each("P6 65535 65535 255 a", "P3 65535 65535 255 1")) fails :too_few_pixels
  expect decoded(each("P6 1 1 255 abcd", "P2 1 1 255 1 2")) fails :too_many_pixels
  expect decoded("P2 1 1 255 {each("256", "-1", "1x", "9".repeat(30))}") fails :bad_sample
}

test "what's written reads back the same, unless it's cut short" (
  first: picture.Color,
  others: List<picture.Color>,
  is_tall: Bool,
  cut: u16,
) {
  samples = copy first[..] + others.flat_map(color => copy color[..])
  (width, height) = if is_tall { (1, others.size + 1) } else { (others.size + 1, 1) }
  original = Picture { width, height, samples }
  file = concat([ppm_header(width, height), samples])
  expect decoded(file) == original
  expect decoded(file[..Int(cut) % file.size]) fails _
}

test "whatever its line ends and pixels, a raw picture never reads back as another" (
  first: u8,
  last: u8,
) {
  (magic, width, repeats) = each(("P6", 1, 1), ("P5", 3, 3))
  (end, comment) = (each("\n", "\r", "\r\n"), each("", "#a"))
  samples: List<u8> = [each(first, '\n', '\r'), '\n', each(last, ' ')]
  spare = each("", end)
  file = concat(["{magic}{end}{width} 1{end}255{comment}{end}", samples, spare])
  if end == "\r\n" or (end == "\r" and samples[0] == '\n') {
    expect decoded(file) fails :cr_lf_header
  } else if samples[0] is 9..=13 | 32 and not spare.is_empty() {
    expect decoded(file) fails :second_blank
  } else {
    expect decoded(file).samples == samples.flat_map(sample => List.filled(repeats, sample))
  }
}

test "just the six blanks count as a second one, and then any spare byte does" {
  for first in 0..256 {
    file = concat(["P5 2 1 255\n", [u8(first)], "z"])
    expect decoded(file).samples == concat([[u8(first); 3], "zzz"])
    expect decoded(file[..file.size - 1]) fails :too_few_pixels
    if first is 9..=13 | 32 {
      for spare in ["\n", "x", "#", "  x"] {
        expect decoded(concat([file, spare])) fails :second_blank
      }
    } else {
      expect decoded(concat([file, "\n"])) == decoded(file)
      expect decoded(concat([file, "x"])) fails :too_many_pixels
    }
  }
}

// However much of the file is seen, a layout that's given is the one that decoding would find.
test "only a sound raw PPM is read in place" {
  file = each(
    "P6 2 1 255 abcdef",
    "P6#a\n2 1\n255#b\n abc\n#",
    "P6 1 1 2550 ab",
    "P6 1 1 255#abc",
    "P5 3 1 255 abc",
    "P6 1 1 255 ab",
    "P6 1 1 255\rabc",
    "P6 1 1 255\r\nab",
    "P6 1 1 255#a\r\nab",
  )
  for seen in 0..=file.size {
    if raw_layout(file.bytes[..seen], file.size) is some(layout) {
      samples = copy file.bytes[layout.start..]
      expect decoded(file) == Picture { width: layout.width, height: layout.height, samples }
    }
  }

  expect raw_layout("P6 2 1 255 a", 17)?.start == 11
  expect raw_layout("P6 2 1 255 a", each(16, 18)) is none
}

test "a wrong word in the header is damage, even if the header never ends" {
  start = each("x", "P", "P6 0", "P6 70000", "P6 1 0", "P6 1 1 25")
  expect is_damaged_start(start + each("#x#x#x", "    "))
}

test "a word that may go on isn't damage yet" {
  expect not is_damaged_start(each("", "P", "P6 0", "P6 1 1 25", "P6 1 1 255#x", "P2 2 1 255 2"))
}
