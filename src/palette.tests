// Averages a pixel that's shared evenly among six corners, which all have the given sums.
fn averaged(sums: Sums) -> List<u8> {
  var palette = Palette.new(1), totals = [[F32(0); batch]; 4], colors = [[u8(0); batch]; 3]
  palette.load([0], [0], [sums])
  for c in 0..4 { totals[c].fill(6.0 * F32(sums[c])) }

  palette.round(totals, edit colors, (_, _) => (0, 1.0))
  colors.map(lanes => lanes[batch - 1])
}

test "an average that's too near a half for F32 is still rounded the right way" {
  value = each(0, 1, 100, 253, 254)
  (half, weight) = (F64(value) + 0.5, each(1.0, 3.0, 1e15))
  sums = [(half - 1e-9) * weight, (half + 1e-9) * weight, (half - 0.0003) * weight, weight]
  expect averaged(sums) == [u8(value), u8(value + 1), u8(value)]
}

// A blurred corner has at least twice its pixel's share, and at most 4^6 times the whole weight of
// 2^32 pixels. Slicing multiplies that by a share again. The totals here are as far off as F32's
// roundings could take them.
test "a solid color is rounded to itself, however small or large its sums are" {
  weight = F64(each(1.0, 1.1, 1.5, 1.999_999)) * F64(2.0).powi(each(0, 24, 53, 84))
  error = F32(each(-8, 0, 8)) / 16_777_216.0
  for value in 0..256 {
    var palette = Palette.new(1), totals = [[F32(weight); batch]; 4], colors = [[u8(7); batch]; 3]
    sum = F64(value) * weight
    palette.load([0], [0], [[sum, sum, sum, weight]])
    for c in 0..3 { totals[c].fill(F32(sum) * (1.0 + error)) }

    totals[3].fill(F32(weight) * (1.0 - error))
    palette.round(totals, edit colors, (_, _) => (0, 1.0))
    expect colors == [[u8(value); batch]; 3]
  }
}

// This is what `doubt` is for. With less of it, some of these would be rounded the wrong way.
test "an average near a half is rounded the right way, however far off F32's totals are" {
  (side, weight) = (each(-1, 1), F64(each(1.0, 3.0, 1e15)))
  error = F32(-side * 6) / 16_777_216.0
  for value in 0..255 {
    var palette = Palette.new(1), totals = [[F32(weight); batch]; 4], colors = [[u8(7); batch]; 3]
    sums = [0.0, 0.0, (F64(value) + 0.5 + F64(side) * 1e-9) * weight, weight]
    palette.load([0], [0], [sums])
    for c in 0..3 { totals[c].fill(F32(sums[c]) * (1.0 + error)) }

    totals[3].fill(F32(weight) * (1.0 - error))
    palette.round(totals, edit colors, (_, _) => (0, 1.0))
    expect colors[2] == [u8(value + Int(side > 0)); batch]
  }
}
