// The drawing as README.md words it, a pixel at a time. It shares no code with the real one.
import ./picture { Picture }

// A column and a row.
pub type Place = (Int, Int)

fn sample(picture: Picture, place: Place, channel: Int) -> Int {
  picture.samples[3 * (place.1 * picture.width + place.0) + channel]
}

fn brightness(picture: Picture, place: Place) -> Int {
  [red, green, blue] = [0, 1, 2].map(channel => sample(picture, place, channel)) else panic("three")
  (299 * red + 587 * green + 114 * blue + 500) / 1000
}

fn step(picture: Picture, a: Place, b: Place) -> Int {
  var largest = 0
  for channel in 0..3 {
    largest = max(largest, (sample(picture, a, channel) - sample(picture, b, channel)).abs())
  }

  largest
}

// Each marked pixel, and whether it's strong.
pub fn plain_marks(picture: Picture, edge: Int) -> Map<Place, Bool> {
  rows = List.filled_by(picture.height, y => List.filled_by(picture.width, x => (x, y)))
  columns = List.filled_by(picture.width, x => List.filled_by(picture.height, y => (x, y)))
  var marks = Map<Place, Bool>()
  for line in rows + columns {
    steps = List.filled_by(line.size - 1, i => step(picture, line[i], line[i + 1]))
    for i, size in steps {
      if size > (steps.get(i - 1) else 0) and size >= (steps.get(i + 1) else 0) {
        if 2 * size < edge { continue }
        (first, second) = (line[i], line[i + 1])
        is_second_darker = brightness(picture, second) < brightness(picture, first)
        darker = if is_second_darker { second } else { first }
        marks[darker] = size >= edge or marks.get(darker) == true
      }
    }
  }

  marks
}

// The pixels of the strokes that are kept. Each mark starts as a stroke of its own, and two that
// touch take the lower of their numbers, until none changes.
pub fn plain_kept(marks: Map<Place, Bool>, shortest: Int) -> Set<Place> {
  places = marks.keys()
  var numbers = Map.of_pairs(List.filled_by(places.size, i => (places[i], i))), has_changed = true
  while has_changed {
    has_changed = false
    for (x, y) in places {
      for near in 0..9 {
        other = numbers.get((x + near % 3 - 1, y + near / 3 - 1)) else continue
        edit own = numbers.get((x, y)) else panic("each mark has a number")
        if other < own { (own, has_changed) = (other, true) }
      }
    }
  }

  var kept = Set<Place>()
  for _, stroke in places.group_by(place => numbers.get(place) else panic("it has one")) {
    columns = Set.of(stroke.map(place => place.0))
    rows = Set.of(stroke.map(place => place.1))
    is_strong = stroke.any(place => marks.get(place) == true)
    if is_strong and max(columns.size, rows.size) >= shortest { kept.extend(stroke) }
  }

  kept
}

// The bits of a raw PBM in which each of these pixels has blackened its square.
pub fn plain_ink(kept: Set<Place>, width: Int, height: Int, pen: Int) -> List<u8> {
  row_size = (width + 7) / 8
  var bits = List.filled(row_size * height, u8(0))
  for (column, row) in kept {
    (left, top) = (column - (pen - 1) / 2, row - (pen - 1) / 2)
    for y in max(top, 0)..min(top + pen, height) {
      for x in max(left, 0)..min(left + pen, width) {
        bits[y * row_size + x / 8] |= 0x80 >> (x % 8)
      }
    }
  }

  bits
}

// The whole of lines.pbm.
pub fn plain_lines(flat: Picture, edge: Int, shortest: Int, pen: Int) -> List<u8> {
  kept = plain_kept(plain_marks(flat, edge), shortest)
  concat(["P4\n{flat.width} {flat.height}\n", plain_ink(kept, flat.width, flat.height, pen)])
}
