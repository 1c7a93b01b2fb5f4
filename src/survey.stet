// Looks over a whole photo before it's smoothed, to find how to stretch it. The photo is read a
// piece at a time, so a raw file is still never held whole.
import cores
import ./photo { Photo }
import ./stretch { Stretch }
import ./tones { Histogram }

// A piece is some whole pixels, which fit in a core's cache.
const piece_size = 3 << 16

// One sample in this many is set aside at each end, so that a street lamp doesn't decide the range.
const samples_per_outlier = 200

// Returns none if the photo is to stay as it is.
pub fn find_stretch(photo: Photo) -> Stretch? {
  // A solid color has to come back unchanged, though its red, green and blue may differ.
  if is_solid(photo) { return none }

  (low, high) = points(count_samples(photo))
  if low == high { none } else { Stretch { low, high } }
}

fn piece_count(photo: Photo) -> Size { (3 * photo.width * photo.height).ceil_div(piece_size) }

fn read_piece(photo: Photo, number: Size) -> List<u8> {
  start = number * piece_size
  photo.samples(start, min(start + piece_size, 3 * photo.width * photo.height))
}

fn is_solid(photo: Photo) -> Bool {
  color = photo.samples(0, 3)
  for number in 0..piece_count(photo) {
    // Each pixel after the first is compared with the one before it.
    piece = read_piece(photo, number)
    if piece[..3] != color or piece[3..] != piece[..piece.size - 3] { return false }
  }

  true
}

fn count_samples(photo: Photo) -> Histogram {
  cores.fold(
    List.filled_by(piece_count(photo), number => number),
    :in_order,
    [Size(0); 256],
    number => tones.histogram(read_piece(photo, number)),
    (edit total, take counts) => {
      for level, count in counts { total[level] += count }
    },
  )
}

// The low point and the high one.
fn points(counts: Histogram) -> (u8, u8) {
  total = counts.sum()
  set_aside = total / samples_per_outlier
  (sample_at(counts, set_aside), sample_at(counts, total - 1 - set_aside))
}

// The sample that would be at this place, if they were all put in order.
fn sample_at(counts: Histogram, place: Int) -> u8 {
  var so_far = 0
  for level in 0..255 {
    so_far += counts[level]
    if place < so_far { return u8(level) }
  }

  255
}
