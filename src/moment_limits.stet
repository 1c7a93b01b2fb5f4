// Why a tile's moments can't overflow, even if all its pixels are white and in one cell.
part of cell_splat

// Whether no moment, and no sum of x, is above the limit.
pub spec fn CellSplat.is_under(self, limit: Int) -> Bool {
  (every moment in @moments { moment <= limit })
    and every place in @places { place % (1 << 32) <= limit }
}

// The most that a tile's batches before this one can add to a moment. Eight pixels of each add to
// it, and a color or a y is at most 255.
pub spec fn moment_limit(tile: Tile, number: Int) -> Int {
  opaque
  (column, row) = (number / tile.height, number % tile.height)
  8 * 255 * (max_rows * features_before(column) + row * largest_feature(batch * column))
}

// The sum of the largest features of the columns before this one.
spec fn features_before(column: Int) -> Int {
  255 * column + if column > 16 { 8 * (column - 16) * (column - 15) } else { 0 }
}

// The largest feature in a batch that begins at x.
spec fn largest_feature(x: Int) -> Int { max(255, x + batch - 1) }

// So the two sets of moments can be added together too.
pub proof fn moments_fit_in_31_bits(tile: Tile, number: Int) {
  require 0 <= number <= tile.batches.size
  claim 0 <= moment_limit(tile, number) < 1 << 31
}

proof fn limit_after(tile: Tile, first: Int, count: Int) {
  require first >= 0, 0 <= count <= tile.height - first % tile.height
  claim moment_limit(tile, first) + count * (8 * 255 * largest_feature(first / tile.height * batch))
    <= moment_limit(tile, first + count)

  // The batches may finish a column, which then counts among those before.
  column = first / tile.height
  prove features_before(column + 1) == features_before(column) + largest_feature(batch * column)
}

spec fn are_small(features: [u16; 8 * batch], x: Int) -> Bool {
  every at, feature in features {
    feature <= if at % 8 == 4 { x + batch - 1 } else { 255 }
  }
}
