// Pictures for tests.
import random
import ./picture { Color, Picture }

pub type SmallSide = Int where 1 <= it <= 20

pub fn draw(width: Int, height: Int, color: fn(Int, Int) -> Color) -> Picture {
  var samples = List<u8>()
  for y in 0..height {
    for x in 0..width { samples.extend(color(x, y)) }
  }

  Picture { width, height, samples }
}

pub fn color_by(sample: fn(Int) -> u8) -> Color { [sample(0), sample(1), sample(2)] }

// A dark roof against a light sky, with a slanted edge between them.
pub fn roof(width: Int, height: Int) -> Picture {
  draw(width, height, (x, y) => if 2 * y > x + 5 { [90, 50, 40] } else { [170, 200, 230] })
}

// Moves each sample up or down by at most `amount`, as film grain does.
pub fn with_grain(take picture: Picture, amount: u8, seed: Int = 0) -> Picture {
  var rng = random.new(seed)
  for edit sample in picture.samples {
    sample = u8((Int(sample) + rng.below(2 * Int(amount) + 1) - amount).clamp(0, 255))
  }

  picture
}

// How far each sample of one picture is from that of another.
pub fn differences(a: Picture, b: Picture) -> List<Int> {
  List.filled_by(a.samples.size, i => (Int(a.samples[i]) - b.samples[i]).abs())
}
