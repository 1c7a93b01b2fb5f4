// Reads a patch's pixels back from the blurred lattice, each as the weighted average of its
// corners.
//
// The average is taken in F32, which is much quicker. Where that's too near the middle of two
// levels to say which way it rounds, it's taken again in F64. So the result is always F64's.
import masks
import cpu/simd512
import ./grid { Colors, Grid, batch, corner_count, find_weights }
import ./patch { Patch, Sums, no_sums }
import ./tag_table { Spot, Spots, capacity }
import ./tile { Tile }

// Nothing that's added is negative, so each rounding is off by at most one part in 2^24 of the
// whole sum. There are seven in each sum and two in the division, and 16 * 255 / 2^24 is under
// 0.000244.
const doubt: F32 = 0.00025

// An F32 this large has no fraction, so adding it to a small one leaves a whole number in its
// lowest bits.
const rounder: F32 = 8_388_608.0

type Weights = [[F32; batch]; corner_count]

// The blurred sums of a patch's points. `rough` goes by their spots, and `exact` by their numbers.
pub type Palette { rough: [F32; 4 * capacity] = [0.0; 4 * capacity], exact: List<Sums> = [] }

pub fn Palette.new() -> Palette { Palette {} }

// Makes room for a patch's points.
pub fn Palette.prepare(edit self, patch: Patch) { @exact.grow_to(patch.spots.size, no_sums) }

// Gives each spot the sums of the point whose entry is beside it.
pub simd fn Palette.load(edit self, spots: [Spot], entries: [u32], sums: [Sums]) {
  require spots.size == entries.size

  for n, spot in spots {
    total = sums[Int(entries[n])]
    @exact[Int(spot / 4)] = total
    for c in 0..4 { @rough[Int(spot) + c] = F32(total[c]) }
  }
}

pub simd fn Palette.slice(self, edit tile: Tile, grid: Grid, patch: Patch) {
  simd512.enable()
  height = tile.height
  end = patch.first + patch.corners.size
  for number in patch.first / height..end.ceil_div(height) {
    column = tile.column(grid, number)
    top = number * height
    edit batches = tile.batches.chunk(number, height)
    for row in max(patch.first - top, 0)..min(end - top, height) {
      patch.corners.prefetch(top + row - patch.first + 8)
      batches.prefetch(row + 16)
      spots = patch.corners[top + row - patch.first]
      weights = find_weights(grid.locate(column, row, batches[row]))
      var unsure = round_averages(@rough_totals(spots, weights), edit batches[row])
      while unsure != 0 {
        @settle(spots, weights, masks.first_set_bit(unsure), edit batches[row])
        unsure = masks.clear_first_set_bit(unsure)
      }
    }
  }
}

// Returns a row for each of the four sums.
inline fn Palette.rough_totals(self, spots: Spots, weights: Weights) -> [[F32; batch]; 4] {
  // While they're added up, row q has all four sums of pixels q, q + 4, q + 8 and q + 12.
  var quads = [[F32(0); batch]; 4]
  for k in 0..corner_count {
    for q in 0..4 {
      var sums = [F32(0); batch]
      for p in 0..4 {
        spot = Int(spots[batch * k + 4 * p + q])
        for c in 0..4 { sums[4 * p + c] = @rough[spot + c] }
      }

      for i in 0..batch {
        quads[q][i] = sums[i].mul_add(weights[k][i / 4 * 4 + q], quads[q][i])
      }
    }
  }

  var totals = quads
  for c in 0..4 {
    for i in 0..batch { totals[c][i] = quads[i % 4][i / 4 * 4 + c] }
  }

  totals
}

// Returns a bit for each pixel that may have been rounded the wrong way.
inline fn round_averages(totals: [[F32; batch]; 4], edit colors: Colors) -> u64 {
  var shares = [F32(0); batch], worst = [F32(0); batch]
  for i in 0..batch { shares[i] = 1.0 / totals[3][i] }
  for c in 0..3 {
    for i in 0..batch {
      average = totals[c][i] * shares[i]
      rounded = average + rounder
      moved = (average - (rounded - rounder)).abs()
      worst[i] = if moved > worst[i] { moved } else { worst[i] }
      colors[c][i] = u8(rounded.bits() & 255)
    }
  }

  u64(masks.bitmask_x16(i => worst[i] > 0.5 - doubt))
}

// Takes one pixel's average in F64. An average of samples is in their range, so nothing is clamped.
inline fn Palette.settle(self, spots: Spots, weights: Weights, pixel: Int, edit colors: Colors) {
  var total = no_sums
  for k in 0..corner_count {
    sums = @exact[Int(spots[batch * k + pixel] / 4)]
    for c in 0..4 { total[c] = sums[c].mul_add(F64(weights[k][pixel]), total[c]) }
  }

  for c in 0..3 {
    colors[c][pixel] = u8((total[c] / total[3] + 0.5).to_int_clamped(0, 255))
  }
}
