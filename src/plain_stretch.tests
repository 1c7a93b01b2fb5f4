// Stretching as README.md words it. It shares no code with the real one.
import ./picture { Picture }

// A half is exact in floating point, and `round` takes it up.
pub fn plain_sample(sample: u8, low: u8, high: u8) -> u8 {
  exact = 255.0 * (F64(sample) - F64(low)) / (F64(high) - F64(low))
  u8(exact.round().to_int_clamped(0, 255))
}

// The low point and the high one, or none if the photo isn't stretched.
pub fn plain_points(samples: [u8]) -> (u8, u8)? {
  if samples.chunks(3).all(pixel => pixel == samples[..3]) { return none }
  set_aside = samples.size / 200
  left = samples.sorted()[set_aside..samples.size - set_aside]
  (low, high) = (try left.min(), try left.max())
  if high - low < 24 { none } else { (low, high) }
}

pub fn plain_stretched(photo: Picture) -> Picture {
  (low, high) = plain_points(photo.samples) else return photo
  Picture { ..photo, samples: photo.samples.map(sample => plain_sample(sample, low, high)) }
}
