// Stretching as README.md words it. It shares no code with the real one.

// A half is exact in floating point, and `round` takes it up.
pub fn plain_sample(sample: u8, low: u8, high: u8) -> u8 {
  exact = 255.0 * (F64(sample) - F64(low)) / (F64(high) - F64(low))
  u8(exact.round().to_int_clamped(0, 255))
}
