// Averages a pixel that's shared evenly among six corners, which all have the given sums.
fn averaged(sums: Sums) -> List<u8> {
  var palette = Palette.new(1), totals = [[F32(0); batch]; 4], colors = [[u8(0); batch]; 3]
  palette.load([0], [0], [sums])
  for c in 0..4 { totals[c].fill(6.0 * F32(sums[c])) }

  palette.round(totals, edit colors, (_, _) => (0, 1.0))
  colors.map(lanes => lanes[batch - 1])
}

test "an average that's too near a half for F32 is still rounded the right way" {
  level = each(0, 1, 100, 253, 254)
  (half, weight) = (F64(level) + 0.5, each(1.0, 3.0, 1e15))
  sums = [(half - 1e-9) * weight, (half + 1e-9) * weight, (half - 0.0003) * weight, weight]
  expect averaged(sums) == [u8(level), u8(level + 1), u8(level)]
}
