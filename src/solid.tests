// The width takes two tiles, and ends in a batch that has spare lanes.
const width = 515

fn band_of(samples: [u8]) -> List<Tile> { tile.cut_band(samples, width, 0) }

test "one wrong sample is noticed, until the photo itself has had a second color" {
  solid = "abc".repeat(2 * width).into_bytes()
  var spotted = copy solid
  spotted[each(0, 1, 2, 3 * width - 1, 6 * width - 2)] += 1

  var seen = Seen.nothing
  expect not seen.allows(solid)
  for _ in 0..2 {
    seen.add(band_of(solid))
    expect seen.allows(solid) and not seen.allows(spotted)
  }

  seen.add(band_of(spotted))
  seen.add(band_of(solid))
  expect seen.allows(spotted)
}
