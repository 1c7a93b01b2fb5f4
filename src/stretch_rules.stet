// What stretching means, for claims. None of this is built, and it shares nothing with the code.

// 255(sample - low) / (high - low), to the nearest with halves going up, and kept within 0 to 255.
pub spec fn stretched(sample: Int, low: Int, high: Int) -> Int {
  claim 0 <= result <= 255

  if sample <= low { return 0 }
  if sample >= high { return 255 }
  (2 * 255 * (sample - low) + (high - low)) / (2 * (high - low))
}

pub spec fn all_stretched(samples: [u8], low: Int, high: Int) -> [u8] {
  samples.map(sample => u8(stretched(sample, low, high)))
}

pub proof fn the_darker_never_becomes_the_lighter(darker: u8, lighter: u8, low: u8, high: u8) {
  require darker <= lighter
  claim stretched(darker, low, high) <= stretched(lighter, low, high)
}

// Only the detail beyond the points is lost.
pub proof fn samples_between_the_points_stay_apart(darker: u8, lighter: u8, low: u8, high: u8) {
  require low <= darker < lighter <= high
  claim stretched(darker, low, high) < stretched(lighter, low, high)
}
