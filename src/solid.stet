// Checks on every run that a picture of one color comes back unchanged. The lattice keeps that rule
// by itself, but only through rounding that the prover can't follow. This costs next to nothing,
// as it stops looking once it has seen a second color.
import ./grid { batch }
import ./picture { Color }
import ./tile { Tile }

// The colors in the rows that have been read.
pub type Seen = nothing | only(Color) | several

pub fn Seen.add(edit self, band: [Tile]) {
  // It goes on checking if and only if it has seen no other color.
  claim self is not :nothing
  claim every color: Color {
    (self == :only(color))
      == ((old self is :nothing or old self == :only(color)) and is_band_of(band, color))
  }

  if self is :nothing {
    first = band[0].batches[0]
    self = :only([first[0][0], first[1][0], first[2][0]])
  }

  if self is :only(color) and not is_band_of(band, color) { self = :several }
}

// Smoothed rows only depend on rows that have been read, so they can have no other color.
pub fn Seen.allows(self, samples: [u8]) -> Bool {
  match self {
    :nothing => false
    :only(color) => samples.chunks(3).all(pixel => pixel == color[..])
    :several => true
  }
}

fn is_band_of(band: [Tile], color: Color) -> Bool {
  solid = [[color[0]; batch], [color[1]; batch], [color[2]; batch]]
  band.all(tile => tile.batches.all(colors => colors == solid))
}
