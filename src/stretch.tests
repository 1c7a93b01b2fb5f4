import random
import ./plain_stretch { plain_sample }

fn applied(stretch: Stretch, samples: [u8], width: Int) -> List<u8> {
  var band = tile.cut_band(samples, width, 0)
  stretch.apply(edit band)
  tile.join_band(band, width)
}

test "a half goes up, and what's beyond the points is cut off" {
  expect applied(Stretch { low: 10, high: 34 }, [0, 9, 10, 22, 34, 255], 2)
    == [0, 0, 0, 128, 255, 255]
}

test "every sample is rounded as the exact fraction is, for points at any distance" {
  samples = List.filled_by(3 * 256, i => u8(i / 3))
  for distance in 24..256 {
    for low in [0, (255 - distance) / 2, 255 - distance] {
      stretch = Stretch { low: u8(low), high: u8(low + distance) }
      expect applied(stretch, samples, 256)
        == samples.map(sample => plain_sample(sample, stretch.low, stretch.high))
    }
  }
}

// The widths lie on both sides of a batch and of a tile.
test "each sample of a band is stretched in its place" {
  width = each(1, 15, 17, 512, 513)
  var rng = random.new(width)
  samples = rng.bytes(3 * width * 3)
  expect applied(Stretch { low: 40, high: 200 }, samples, width)
    == samples.map(sample => plain_sample(sample, 40, 200))
}
