// What stretching means, for claims. None of this is built, and it shares nothing with the code.

pub spec fn is_one_color(samples: [u8]) -> Bool {
  every i, sample in samples { sample == samples[i % 3] }
}

// Whether these are the smallest and the largest sample left, once 1/200 are set aside at each end.
pub spec fn are_points(low: Int, high: Int, samples: [u8]) -> Bool {
  set_aside = samples.size / 200
  is_at(low, set_aside, samples) and is_at(high, samples.size - 1 - set_aside, samples)
}

// Whether the low point and the high one are less than 24 apart.
pub spec fn has_close_points(samples: [u8]) -> Bool {
  any low in 0..256 {
    any high in 0..256 { are_points(low, high, samples) and high - low < 24 }
  }
}

// Whether this sample would be at that place, if they were all put in order.
pub spec fn is_at(sample: Int, place: Int, samples: [u8]) -> Bool {
  count_below(samples, sample) <= place < count_below(samples, sample + 1)
}

pub spec fn count_below(samples: [u8], limit: Int) -> Int { samples.count(other => other < limit) }

pub proof fn is_at_goes_by_sorting(sample: u8, place: Int, samples: [u8], in_order: [u8]) {
  require is_permutation(in_order, samples), 0 <= place < in_order.size, is_in_order(in_order)
  claim is_at(sample, place, samples) == (in_order[place] == sample)

  below_is_a_prefix(sample, place, samples, in_order)
  below_is_a_prefix(sample + 1, place, samples, in_order)
}

proof fn below_is_a_prefix(limit: Int, place: Int, samples: [u8], in_order: [u8]) {
  require is_permutation(in_order, samples), 0 <= place < in_order.size, is_in_order(in_order)
  claim (place < count_below(samples, limit)) == (in_order[place] < limit)

  count_in_order(limit, place, in_order)
}

proof fn count_in_order(limit: Int, place: Int, in_order: [u8]) {
  require 0 <= place < in_order.size, is_in_order(in_order)
  claim (place < count_below(in_order, limit)) == (in_order[place] < limit)
}

spec fn is_in_order(samples: [u8]) -> Bool {
  every later in 0..samples.size {
    every earlier in 0..later { samples[earlier] <= samples[later] }
  }
}

// 255(sample - low) / (high - low), to the nearest with halves going up, and kept within 0 to 255.
pub spec fn stretched(sample: Int, low: Int, high: Int) -> Int {
  claim 0 <= result <= 255

  if sample <= low { return 0 }
  if sample >= high { return 255 }
  (2 * 255 * (sample - low) + (high - low)) / (2 * (high - low))
}

pub spec fn all_stretched(samples: [u8], low: Int, high: Int) -> [u8] {
  samples.map(sample => u8(stretched(sample, low, high)))
}

pub proof fn the_darker_never_becomes_the_lighter(darker: u8, lighter: u8, low: u8, high: u8) {
  require darker <= lighter
  claim stretched(darker, low, high) <= stretched(lighter, low, high)
}

// Only the detail beyond the points is lost.
pub proof fn samples_between_the_points_stay_apart(darker: u8, lighter: u8, low: u8, high: u8) {
  require low <= darker < lighter <= high
  claim stretched(darker, low, high) < stretched(lighter, low, high)
}
