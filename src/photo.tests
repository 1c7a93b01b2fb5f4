import system { FakeDisk }

with Fs, Disk, FileInfo, FileControl = FakeDisk.new()

test "a photo that changes while it's being read is refused" {
  io.save("photo.ppm", "P6 1 2 255 abcdef")
  photo = from_file(io.open("photo.ppm"))
  expect tile.join_band(photo.band(1, 1), 1) == "def".bytes

  io.open_to_write("photo.ppm").resize(each(12, 16, 18))
  expect photo.band(0, 1) fails Unreadable { error: io.Error { reason: :changed, .. } }
}
