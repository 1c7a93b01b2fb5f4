import ./tags { Tagger }

// Slices a pixel whose corners all have the given sums.
fn sliced(sums: Sums) -> List<u8> {
  grid = Grid.new(5, 20)
  var tile = Tile.cut([10, 20, 30], 1, 0, 0), palette = Palette.new()
  [only] = patch.splat(tile, Tagger.new(grid, 1)) else panic("a pixel takes one patch")
  palette.prepare(only)
  palette.load(only.spots, only.spots.map(_ => u32(0)), [sums])
  palette.slice(edit tile, grid, only)
  tile.batches[0].map(lanes => lanes[0])
}

test "an average that's too near a half for F32 is still rounded the right way" {
  level = each(0, 1, 100, 253, 254)
  (half, weight) = (F64(level) + 0.5, each(1.0, 3.0, 1e15))
  sums = [(half - 1e-9) * weight, (half + 1e-9) * weight, (half - 0.0003) * weight, weight]
  expect sliced(sums) == [u8(level), u8(level + 1), u8(level)]
}
