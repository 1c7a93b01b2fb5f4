import random
import ./drawings { SmallSide }
import ./mark_letters { marks_of, spell }
import ./plain_lines { Place, plain_kept }

// Shows just what's kept.
fn kept(rows: [Str], shortest: Length) -> List<Text> {
  var found = marks_of(rows)
  keep(edit found, rows[0].size, shortest)
  found.map(row => spell(row).replace("w", "."))
}

test "an outline carries on where it fades, but one that's all weak goes" {
  expect kept(["wwwSww", "......", "wwwwww"], 4) == ["######", "......", "......"]
}

test "marks that touch at a corner are one stroke, and those a pixel apart are two" {
  expect kept(["w...w.w", ".w.w..w", "..S...w"], 3) == ["#...#..", ".#.#...", "..#...."]
}

test "a stroke's length is its longer span, and not its number of pixels" {
  block = ["SSS", "SSS"]
  expect kept(block, 3) == ["###", "###"]
  expect kept(block, 4) == ["...", "..."]
  expect kept(["S.", "w.", ".w"], 3) == ["#.", "#.", ".#"]
  expect kept(["S.", "w.", ".w"], 4) == ["..", "..", ".."]
}

test "the end of a row doesn't touch the start of the next" {
  expect kept(["..SS", "w..."], 1) == ["..##", "...."]
}

test "a stroke is kept whole, however far it winds from its one strong mark" {
  var rows = List.filled_by(199, y => match y % 4 {
    1 => "w".pad_start(200, '.')
    3 => "w".pad_end(200, '.')
    else => "w".repeat(200)
  })

  rows[198] = "S".pad_end(200, 'w')
  expect kept(rows.map(row => row[..]), 200)
    == rows.map(row => row.replace("w", "#").replace("S", "#"))
}

test "the strokes that are kept are those of the plain version" (
  width: SmallSide,
  height: SmallSide,
  shortest: SmallSide,
  seed: u16,
) {
  (percent, one_strong_in) = (each(15, 40, 70), each(2, 20))
  var rng = random.new(seed), marked = Map<Place, Bool>()
  var rows = List.filled(height, List.filled(width, Mark.blank))
  for y in 0..height {
    for x in 0..width {
      if rng.below(100) >= percent { continue }
      is_strong = rng.below(one_strong_in) == 0
      marked[(x, y)] = is_strong
      rows[y][x] = if is_strong { :strong } else { :weak }
    }
  }

  keep(edit rows, width, shortest)
  expected = plain_kept(marked, shortest)
  for y, row in rows {
    for x, mark in row { expect (mark is :kept) == expected.has((x, y)) }
  }
}
