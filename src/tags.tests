import ./grid { Radius, Tolerance, corner_count }
import ./picture { Color, max_side }
import ./plain_grid { PlainGrid, plain_key }

// Takes the batch at the given place in a window, with all its pixels of one color. If their tags
// lead back to their keys, then no two points of the window can have the same tag.
fn check_keys(
  tagger: Tagger,
  plain: PlainGrid,
  left: ColumnOrRow,
  top: ColumnOrRow,
  column: Int,
  row: Int,
  color: Color,
) {
  x = left + batch * column
  if x + batch > max_side or top + row >= max_side { return }

  grid = tagger.grid
  place = grid.column(x, top, batch)
  colors = [[color[0]; batch], [color[1]; batch], [color[2]; batch]]
  coordinates = grid.locate(place, row, colors)
  cells = tagger.cells(place, row, colors)
  for k in 0..corner_count {
    expected = List.filled_by(batch, i => plain_key(plain.cell(x + i, top + row, color).corners[k]))
    expect tagger.keys(left, top, cells.corners[k]) == expected
  }

  if tagger.can_name_cells {
    walks = tagger.walks(left, top, tagger.cell_tags(coordinates, tagger.origin(place)))
    expect walks[0].corners == cells.corners
    expect keys_of(walks[0].cube)[..] == tagger.keys(left, top, cells.corners[0])
  }
}

test "a corner's tag leads back to its key, and a cell's to its corners" (
  radius: Radius,
  tolerance: Tolerance,
  corner: (ColumnOrRow, ColumnOrRow),
  place: (u8, u8),
  color: Color,
) {
  tagger = Tagger.new(Grid.new(radius, tolerance), max_rows)
  (column, row) = (Int(place.0) % tagger.columns, Int(place.1) % tagger.rows)
  check_keys(tagger, PlainGrid.new(radius, tolerance), corner.0, corner.1, column, row, color)
}

test "so it does at the edges of the finest grids' windows" {
  (radius, tolerance) = (each(1, 2, 40), each(1, 2, 5, 20))
  tagger = Tagger.new(Grid.new(radius, tolerance), max_rows)
  for at in [0, 7, 1234, 60_001] {
    for bits in 0..32 {
      color = [u8(255 * (bits & 1)), u8(255 * ((bits >> 1) & 1)), u8(255 * ((bits >> 2) & 1))]
      (column, row) = (((bits >> 3) & 1) * (tagger.columns - 1), (bits >> 4) * (tagger.rows - 1))
      check_keys(tagger, PlainGrid.new(radius, tolerance), at, at, column, row, color)
    }
  }
}

test "scrambling can be undone" { expect scramble *% unscramble == 1 }
