import ./drawings { SmallSide }
import ./mark_letters { marks_of }
import ./plain_lines { Place, plain_ink }

test "a square is centered, and an even one has its extra column on the right and its row below" {
  dot = marks_of(["........", "........", "...#....", "........", "........"])
  expect ink(dot, 8, 1) == [0, 0, 0x10, 0, 0]
  expect ink(dot, 8, 2) == [0, 0, 0x18, 0x18, 0]
  expect ink(dot, 8, 3) == [0, 0x38, 0x38, 0x38, 0]
  expect ink(dot, 8, 4) == [0, 0x3c, 0x3c, 0x3c, 0x3c]
}

test "a square is cut off at the border, and a row's spare bits stay clear" {
  corners = marks_of(["#....", ".....", ".....", "....#"])
  expect ink(corners, 5, 3) == [0xc0, 0xc0, 0x18, 0x18]
  expect ink(corners, 5, 64) == [0xf8, 0xf8, 0xf8, 0xf8]
}

test "a mark that isn't kept leaves no ink" { expect ink(marks_of(["wS"]), 2, 3) == [0] }

test "the ink is that of the plain version" (dots: List<(u8, u8)>, extra: SmallSide, pen: Pen) {
  (width, height) = each((extra, 60 + extra), (120 + extra, extra))
  var rows = List.filled(height, List.filled(width, Mark.blank)), kept = Set<Place>()
  for (column, row) in dots.first_items(6) {
    (x, y) = (Int(column) % width, Int(row) % height)
    rows[y][x] = :kept
    kept.add((x, y))
  }

  expect ink(rows, width, pen) == plain_ink(kept, width, height, pen)
}
