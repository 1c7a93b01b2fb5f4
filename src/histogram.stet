// Counts bytes by their values. The tones count a smoothed picture's brightnesses this way, and the
// survey a photo's samples.
must not panic

import masks
import cpu/simd512

// How many bytes have each value.
pub type Histogram = [Size; 256]

// It takes the bytes in blocks of 256. In a flat area, a block has only a few values. There it's
// quicker to count each value with vectors than to add to the same few counts a byte at a time.
pub simd fn count_bytes(bytes: [u8]) -> Histogram {
  claim are_counts(result, bytes)

  simd512.enable()
  var counts = [Size(0); 256]
  for number in 0..bytes.size / 256 {
    invariant every value in 0..256 { counts[value] <= 256 * number }
    invariant are_counts(counts, bytes[..256 * number])

    block = bytes.chunk(number, 256)
    prove bytes[..256 * (number + 1)] == bytes[..256 * number] + block
    spec before = counts
    var lowest: u8 = 255, highest: u8 = 0
    for i in 0..256 {
      invariant every earlier in 0..i { lowest <= block[earlier] <= highest }

      (lowest, highest) = (min(lowest, block[i]), max(highest, block[i]))
    }

    if Int(highest) - lowest < 32 {
      for value in Int(lowest)..=highest {
        invariant every other in 0..256 { counts[other] <= 256 * (number + Int(other < value)) }
        invariant every other in 0..256 {
          counts[other] == before[other] + if other < value { count_in(block, other) } else { 0 }
        }

        counts[value] += count_equal(block, u8(value))
      }
    } else {
      for i, value in block {
        invariant every other in 0..256 { counts[other] <= 256 * number + i }
        invariant every other in 0..256 {
          counts[other] == before[other] + count_in(block[..i], other)
        }

        counts[value] += 1
      }
    }

    prove every value in 0..256 { counts[value] == before[value] + count_in(block, value) }
  }

  for at in bytes.size / 256 * 256..bytes.size {
    invariant every value in 0..256 { counts[value] <= at }
    invariant are_counts(counts, bytes[..at])

    counts[bytes[at]] += 1
  }

  counts
}

inline fn count_equal(block: [u8], value: u8) -> Size {
  require block.size == 256
  claim result <= 256
  claim result == count_in(block, value)

  var count = 0
  for part in 0..4 {
    invariant count == count_in(block[..64 * part], value)

    mask = masks.bitmask_x64(i => block[64 * part + i] == value)
    proof ones_are_matches(mask, block[64 * part..64 * (part + 1)], value)
    count += mask.count_ones()
  }

  count
}

pub spec fn are_counts(counts: Histogram, bytes: [u8]) -> Bool {
  every value in 0..256 { counts[value] == count_in(bytes, value) }
}

spec fn count_in(bytes: [u8], value: Int) -> Int { bytes.count(found => found == value) }

proof fn ones_are_matches(mask: u64, bytes: [u8], value: u8) {
  require bytes.size <= 64
  require every k in 0..64 {
    ((mask >> k) & 1 == 1) == (k < bytes.size and bytes[k] == value)
  }

  decreases bytes.size
  claim mask.count_ones() == count_in(bytes, value)

  shift_drops_one_bit(mask)
  if bytes.size > 0 { ones_are_matches(mask >> 1, bytes[1..], value) }
}

proof fn shift_drops_one_bit(mask: u64) {
  claim mask.count_ones() == (mask >> 1).count_ones() + Int(mask & 1) by bits
  claim every k in 0..63 { ((mask >> 1) >> k) & 1 == (mask >> (k + 1)) & 1 } by bits
  claim if (every k in 0..64 { (mask >> k) & 1 != 1 }) { mask.count_ones() == 0 } by bits
}
