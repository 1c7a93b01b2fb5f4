// Looks over a whole photo before it's smoothed, to find how to stretch it. The photo is read a
// piece at a time, so a raw file is still never held whole.
import cores
import ./histogram { Histogram, are_counts, count_bytes }
import ./photo { Photo }
import ./stretch { Stretch, min_contrast }
import ./stretch_rules { are_points, count_below, has_close_points, is_at, is_one_color }

// A piece is some whole pixels, which fit in a core's cache.
const piece_size = 3 << 16

// One sample in this many is set aside at each end, so that a street lamp doesn't decide the range.
const samples_per_outlier = 200

// Returns none if the photo is to stay as it is.
pub fn find_stretch(photo: Photo) -> Stretch? {
  claim never uses files except [files.read]
  claim every samples: List<u8> {
    if succeeds and photo.has_samples(samples) {
      match result {
        some(found) => not is_one_color(samples)
          and are_points(found.low, found.high, samples)
          and found.high - found.low >= 24
        none => is_one_color(samples) or has_close_points(samples)
      }
    }
  }

  // A solid color has to come back unchanged, though its red, green and blue may differ.
  if is_solid(photo) { return none }

  (low, high) = points(count_samples(photo))
  if Int(high) - low < min_contrast { none } else { Stretch { low, high } }
}

fn piece_count(photo: Photo) -> Size { (3 * photo.width * photo.height).ceil_div(piece_size) }

fn read_piece(photo: Photo, number: Size) -> List<u8> {
  require number < piece_count(photo)
  claim if succeeds { result.size >= 3 }
  claim every samples: List<u8> {
    if succeeds and photo.has_samples(samples) { result == piece_of(samples, number) }
  }

  start = number * piece_size
  photo.samples(start, min(start + piece_size, 3 * photo.width * photo.height))
}

spec fn first_pieces(samples: [u8], count: Int) -> [u8] {
  samples[..min(max(count, 0) * piece_size, samples.size)]
}

spec fn piece_of(samples: [u8], number: Int) -> [u8] {
  samples[first_pieces(samples, number).size..first_pieces(samples, number + 1).size]
}

fn is_solid(photo: Photo) -> Bool {
  claim every samples: List<u8> {
    if succeeds and photo.has_samples(samples) { result == is_one_color(samples) }
  }

  color = photo.samples(0, 3)
  for number in 0..piece_count(photo) {
    invariant every samples: List<u8> {
      if photo.has_samples(samples) {
        color == samples[..3] and is_one_color(first_pieces(samples, number))
      }
    }

    // Each pixel after the first is compared with the one before it.
    piece = read_piece(photo, number)
    proof pixels_repeat(piece)
    if piece[..3] != color or piece[3..] != piece[..piece.size - 3] { return false }
  }

  true
}

proof fn pixels_repeat(samples: [u8]) {
  require samples.size >= 3
  claim is_one_color(samples) == (samples[3..] == samples[..samples.size - 3])

  if samples[3..] == samples[..samples.size - 3] {
    prove every i in 0..samples.size { samples[i] == samples[i % 3] } by {
      repeats_up_to(samples, i)
    }
  }
}

proof fn repeats_up_to(samples: [u8], i: Int) {
  require 0 <= i < samples.size, samples.size >= 3, samples[3..] == samples[..samples.size - 3]
  decreases i
  claim samples[i] == samples[i % 3]

  if i >= 3 { repeats_up_to(samples, i - 3) }
}

fn count_samples(photo: Photo) -> Histogram {
  claim every samples: List<u8> {
    if succeeds and photo.has_samples(samples) { are_counts(result, samples) }
  }

  numbers = List.filled_by(piece_count(photo), number => number)
  pieces = cores.map(numbers, number => count_piece(photo, number))
  prove every samples: List<u8> {
    if photo.has_samples(samples) {
      every number, counts in pieces { are_counts(counts, piece_of(samples, number)) }
    }
  }

  var total = [Size(0); 256]
  for number, counts in pieces {
    invariant every samples: List<u8> {
      if photo.has_samples(samples) { are_counts(total, first_pieces(samples, number)) }
    }

    prove every samples: List<u8> {
      if photo.has_samples(samples) { are_counts(counts, piece_of(samples, number)) }
    }

    spec before = total
    for value in 0..256 { total[value] += counts[value] }
    prove every samples: List<u8> {
      if photo.has_samples(samples) { are_counts(total, first_pieces(samples, number + 1)) }
    } by {
      prove first_pieces(samples, number + 1)
        == first_pieces(samples, number) + piece_of(samples, number)
      counts_join(before, first_pieces(samples, number), counts, piece_of(samples, number), total)
    }
  }

  total
}

fn count_piece(photo: Photo, number: Size) -> Histogram {
  require number < piece_count(photo)
  claim every samples: List<u8> {
    if succeeds and photo.has_samples(samples) { are_counts(result, piece_of(samples, number)) }
  }

  count_bytes(read_piece(photo, number))
}

proof fn counts_join(a: Histogram, of_a: [u8], b: Histogram, of_b: [u8], total: Histogram) {
  require are_counts(a, of_a), are_counts(b, of_b)
  require every value in 0..256 { total[value] == a[value] + b[value] }
  claim are_counts(total, of_a + of_b)
}

// The low point and the high one.
fn points(counts: Histogram) -> (u8, u8) {
  claim every samples: List<u8> {
    if samples.size > 0 and are_counts(counts, samples) { are_points(result.0, result.1, samples) }
  }

  total = counts.sum()
  prove every samples: List<u8> {
    if are_counts(counts, samples) { total == samples.size }
  } by {
    counts_add_up(counts, samples, 256)
  }

  set_aside = total / samples_per_outlier
  (sample_at(counts, set_aside), sample_at(counts, total - 1 - set_aside))
}

// The sample that would be at this place, if they were all put in order.
fn sample_at(counts: Histogram, place: Int) -> u8 {
  claim every samples: List<u8> {
    if are_counts(counts, samples) and 0 <= place < samples.size { is_at(result, place, samples) }
  } by {
    counts_add_up(counts, samples, result)
  }

  var so_far = 0
  for value in 0..255 {
    invariant so_far == counts[..value].sum() and (place < 0 or so_far <= place)

    so_far += counts[value]
    if place < so_far { return u8(value) }
  }

  255
}

proof fn counts_add_up(counts: Histogram, samples: [u8], limit: Int) {
  require are_counts(counts, samples), 0 <= limit <= 256
  decreases limit
  claim counts[..limit].sum() == count_below(samples, limit)
  claim if limit == 256 { count_below(samples, limit) == samples.size }

  if limit > 0 { counts_add_up(counts, samples, limit - 1) }
}
