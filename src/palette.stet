// The blurred sums of a patch's points. A pixel's new color is the weighted average of its
// corners'.
//
// The average is taken in F32, which is much quicker. Where that's too near the middle of two
// whole numbers to say which way it rounds, it's taken again in F64. So the result is always F64's.
import masks
import ./grid { Colors, batch, corner_count }
import ./patch { Sums, no_sums }
import ./tag_table { Spot }

// Nothing that's added is negative, so each rounding is off by at most one part in 2^24 of the
// whole sum. There are at most seven in each sum and two in the division, and 16 * 255 / 2^24 is
// under 0.000244.
const doubt: F32 = 0.00025

// An F32 this large has no fraction, so adding it to a small one leaves a whole number in its
// lowest bits.
const rounder: F32 = 8_388_608.0

// The sums go by each point's number in the patch.
pub type Palette { pub readonly sums: List<Sums> }

pub fn Palette.new(point_count: Size) -> Palette {
  Palette { sums: List.filled(point_count, no_sums) }
}

// Gives each spot the sums of the point whose entry is beside it.
pub simd fn Palette.load(edit self, spots: [Spot], entries: [u32], sums: [Sums]) {
  require spots.size == entries.size

  for n, spot in spots { @sums[Int(spot / 4)] = sums[Int(entries[n])] }
}

// A row for each of the four weighted sums of a batch.
pub type Totals = [[F32; batch]; 4]

// Sets the colors to the totals' averages. `corner` gives the spot and the weight of the kth corner
// of a pixel. An average of samples is in their range, so nothing is clamped.
pub inline fn Palette.round(
  self,
  totals: Totals,
  edit colors: Colors,
  corner: fn(Int, Int) -> (Spot, F32),
) {
  var unsure = round_roughly(totals, edit colors)
  while unsure != 0 {
    pixel = masks.first_set_bit(unsure)
    unsure = masks.clear_first_set_bit(unsure)
    var total = no_sums
    for k in 0..corner_count {
      (spot, weight) = corner(k, pixel)
      sums = @sums[Int(spot / 4)]
      for c in 0..4 { total[c] = sums[c].mul_add(F64(weight), total[c]) }
    }

    for c in 0..3 {
      colors[c][pixel] = u8((total[c] / total[3] + 0.5).to_int_clamped(0, 255))
    }
  }
}

// Returns a bit for each pixel that may have been rounded the wrong way.
inline fn round_roughly(totals: Totals, edit colors: Colors) -> u64 {
  var shares = [F32(0); batch], worst = [F32(0); batch]
  for i in 0..batch { shares[i] = 1.0 / totals[3][i] }
  for c in 0..3 {
    for i in 0..batch {
      rounded = totals[c][i].mul_add(shares[i], rounder)
      moved = totals[c][i].mul_add(shares[i], rounder - rounded).abs()
      worst[i] = if c == 0 or moved > worst[i] { moved } else { worst[i] }
      colors[c][i] = u8(rounded.bits() & 255)
    }
  }

  u64(masks.bitmask_x16(i => worst[i] > 0.5 - doubt))
}
