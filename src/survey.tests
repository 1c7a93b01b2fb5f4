import io
import system { FakeDisk }
import ./drawings { SmallSide, draw, with_grain }
import ./picture { Color, Picture }
import ./plain_stretch { plain_points }

with Fs, Disk, FileInfo, FileControl = FakeDisk.new()

// A file with a short header is read in place, and one with a long comment there is loaded.
fn found_points(picture: Picture) -> (u8, u8)? {
  header = "P6 {picture.width} {picture.height} 255#".pad_end(each(0, 4096))
  io.save("photo", concat([header, "\n", picture.samples]))
  find_stretch(Photo.open("photo")).map(found => (found.low, found.high))
}

test "the points are those of the sorted samples" (
  width: SmallSide,
  height: SmallSide,
  color: Color,
  grain: u8,
) {
  picture = with_grain(draw(width, height, (_, _) => color), grain)
  expect found_points(picture) == plain_points(picture.samples)
}

// The samples at each end are all different, so one too many or too few would show.
test "1/200 of the samples are set aside at each end, rounded down" {
  (width, set_aside) = each((2, 0), (66, 0), (67, 1), (133, 1), (134, 2), (199, 2), (200, 3))
  var picture = draw(width, 1, (_, _) => [3, 100, 252])
  picture.samples[..6].copy_from([255, 0, 254, 1, 253, 2])
  expect found_points(picture) == (u8(set_aside), u8(255 - set_aside))
}

test "a photo is stretched just if its points are at least 24 apart" {
  (low, distance) = (each(0, 100, 230), each(0..26))
  picture = draw(2, 1, (x, _) => [u8(low + x * distance); 3])
  expect found_points(picture) == if distance < 24 { none } else { (u8(low), u8(low + distance)) }
}

test "a solid color isn't stretched" (color: Color, width: SmallSide) {
  expect found_points(draw(width, 2, (_, _) => color)) is none
}

// A piece is 256 of these rows.
test "one odd sample in any piece makes a photo not solid" {
  var picture = draw(256, 257, (_, _) => [100, 150, 200])
  expect found_points(picture) is none

  picture.samples[each(0, piece_size - 1, piece_size, 3 * 256 * 257 - 1)] += 1
  expect found_points(picture) == (100, 200)
}

test "pieces that are each of one color don't make a photo solid" {
  expect found_points(draw(256, 512, (_, y) => [u8(if y < 256 { 30 } else { 60 }); 3])) == (30, 60)
}

// Just one more sample is dark than is set aside, and as many are light as are set aside.
test "the samples at the ends of each piece are counted once" {
  var picture = draw(256, 513, (_, _) => [90, 90, 90])
  size = picture.samples.size
  (odd, other) = each((10, 250), (250, 10))
  for at in 0..size / 200 { picture.samples[piece_size - 100 + at] = u8(other) }
  for at in 0..size / 200 - 199 { picture.samples[at] = u8(odd) }
  for at in 0..100 {
    picture.samples[2 * piece_size - 50 + at] = u8(odd)
    picture.samples[size - 1 - at] = u8(odd)
  }

  expect found_points(picture) == (u8(min(odd, 90)), u8(max(odd, 90)))
}
