import ./drawings { SmallSide, draw, with_grain }
import ./mark_letters { spell }
import ./picture { Color }
import ./plain_lines { Place, plain_marks }

// The marks for a line of pixels, which have to be the same whether it's a row or a column.
fn marks_along(colors: [Color], edge: Edge) -> Text {
  (row, column) =
    (draw(colors.size, 1, (x, _) => colors[x]), draw(1, colors.size, (_, y) => colors[y]))
  found = mark_row(row, 0, edge)
  expect List.filled_by(colors.size, y => mark_row(column, y, edge)[0]) == found
  spell(found)
}

fn marks_of_grays(grays: [u8], edge: Edge) -> Text {
  marks_along(grays.map(gray => [gray; 3]), edge)
}

test "a soft edge gets one mark, at the first of its largest steps" {
  expect marks_of_grays([10, 10, 40, 100, 160, 190], 60) == "..S..."
  expect marks_of_grays([190, 160, 100, 40, 10, 10], 60) == "..S..."
}

test "a step at the border can be a peak" {
  expect marks_of_grays([0, 90, 90, 0], 20) == "S..S"
  expect marks_of_grays([90, 0], 20) == ".S"
  expect marks_of_grays([90], 1) == "."
}

test "a weak mark needs half of the edge, unrounded, and a strong one all of it" {
  for (step, marks) in [(10, ".."), (11, "w."), (20, "w."), (21, "S.")] {
    expect marks_of_grays([0, u8(step)], 21) == marks
  }

  for (step, marks) in [(127, ".."), (128, "w."), (254, "w."), (255, "S.")] {
    expect marks_of_grays([0, u8(step)], 255) == marks
  }
}

test "between two colors of one whole-number brightness, the first is marked" {
  (brick, road) = ([u8(160), 75, 70], [u8(100), 100, 100])
  expect marks_along([brick, road], 60) == "S."
  expect marks_along([road, brick], 60) == "S."
  expect marks_along([road, brick], 61) == "w."
}

// With little grain, many steps and brightnesses tie. The wider pictures fill whole vectors.
test "the marks are those of the plain version" (
  width: SmallSide,
  height: SmallSide,
  edge: Edge,
  seed: u16,
) {
  (grain, extra_width) = each((1, 0), (3, 130), (20, 0), (255, 60))
  picture = with_grain(draw(width + extra_width, height, (_, _) => [128; 3]), u8(grain), seed)
  scaled_edge = (edge - 1) % (2 * grain + 1) + 1
  var found = Map<Place, Bool>()
  for y in 0..height {
    for x, mark in mark_row(picture, y, scaled_edge) {
      if mark is not :blank { found[(x, y)] = mark is :strong }
    }
  }

  expect found == plain_marks(picture, scaled_edge)
}
