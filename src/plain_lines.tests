// The drawing as the ticket words it, a pixel at a time. It shares no code with the real one.
import ./picture { Picture }

// A column and a row.
pub type Place = (Int, Int)

fn sample(picture: Picture, place: Place, channel: Int) -> Int {
  picture.samples[3 * (place.1 * picture.width + place.0) + channel]
}

fn brightness(picture: Picture, place: Place) -> Int {
  [red, green, blue] = [0, 1, 2].map(channel => sample(picture, place, channel)) else panic("three")
  (299 * red + 587 * green + 114 * blue + 500) / 1000
}

fn step(picture: Picture, a: Place, b: Place) -> Int {
  var largest = 0
  for channel in 0..3 {
    largest = max(largest, (sample(picture, a, channel) - sample(picture, b, channel)).abs())
  }

  largest
}

// Each marked pixel, and whether it's strong.
pub fn plain_marks(picture: Picture, edge: Int) -> Map<Place, Bool> {
  rows = List.filled_by(picture.height, y => List.filled_by(picture.width, x => (x, y)))
  columns = List.filled_by(picture.width, x => List.filled_by(picture.height, y => (x, y)))
  var marks = Map<Place, Bool>()
  for line in rows + columns {
    steps = List.filled_by(line.size - 1, i => step(picture, line[i], line[i + 1]))
    for i, size in steps {
      if size > (steps.get(i - 1) else 0) and size >= (steps.get(i + 1) else 0) {
        if 2 * size < edge { continue }
        (first, second) = (line[i], line[i + 1])
        is_second_darker = brightness(picture, second) < brightness(picture, first)
        darker = if is_second_darker { second } else { first }
        marks[darker] = size >= edge or marks.get(darker) == true
      }
    }
  }

  marks
}
