import random
import system { FakeDisk }

with Fs, Disk, FileInfo, FileControl = FakeDisk.new()

// The widths lie on both sides of a batch and of a tile.
test "any rows that are read from a raw file are the file's" {
  (width, height) = (each(1, 15, 16, 17, 512, 513), 5)
  var rng = random.new(width)
  samples = rng.bytes(3 * width * height)
  comment = "x".repeat(each(0, usual_header_size))
  io.save("photo.ppm", concat(["P6 #{comment}\n{width} {height} 255\n", samples]))
  photo = from_file(io.open("photo.ppm"))
  expect (photo.pixels is :stored(_, _)) == comment.is_empty()

  for top in 0..height {
    for end in top + 1..=height {
      expect tile.join_band(photo.band(top, end - top), width)
        == samples[3 * width * top..3 * width * end]
    }
  }
}

test "a raw file with the longest usual header is read in place, even if that ends in a CR" {
  io.save("photo.ppm", "P6 1 1 255#".pad_end(usual_header_size - 1) + each("\nabc", "\rabc"))
  photo = from_file(io.open("photo.ppm"))
  expect photo.pixels is :stored(_, _)
  expect tile.join_band(photo.band(0, 1), 1) == "abc".bytes
}

test "a photo that changes while it's being read is refused" {
  io.save("photo.ppm", "P6 1 2 255 abcdef")
  photo = from_file(io.open("photo.ppm"))
  expect tile.join_band(photo.band(1, 1), 1) == "def".bytes

  io.open_to_write("photo.ppm").resize(each(12, 16, 18))
  expect photo.band(0, 1) fails Unreadable { error: io.Error { reason: :changed, .. } }
}
