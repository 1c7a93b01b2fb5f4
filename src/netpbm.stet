// Reads and writes Netpbm pictures. Such a file has a header of text, and then the bare pixels.
must not panic

import ./netpbm_format {
  after_comment, after_header, after_word, after_words, are_raw_samples, are_text_samples,
  from_word, has_cr_lf_header, has_same_header, has_second_blank, has_sound_header,
  header_is_in_prefix, height_of, is_gray, is_sound, is_text, could_be_text_samples,
  start_could_be_sound, whole_words_stay, number, sample_of, width_of, word,
}
import ./picture { Picture, Side }

pub table Problem | message: LogLine {
  unknown_format  | "it isn't a PPM or PGM picture"
  bad_header      | "its header needs a width, a height and a maximum value"
  bad_size        | "its width and height have to be from 1 to 65535"
  not_8_bit       | "its maximum value has to be 255, which is 8 bits for each sample"
  cr_lf_header    | "its header ends in CR LF, so it's unclear where its pixels begin"
  second_blank    | "it has a second blank after its header and bytes to spare, so it's unclear where its pixels begin"
  bad_sample      | "a sample isn't a number from 0 to 255"
  too_few_pixels  | "it has fewer pixels than its header says"
  too_many_pixels | "there's more after its last pixel"
}

table Format | magic: Str | is_gray: Bool | is_text: Bool {
  text_gray  | "P2"       | true          | true
  text_color | "P3"       | false         | true
  raw_gray   | "P5"       | true          | false
  raw_color  | "P6"       | false         | false
}

// `end` is where the header's last word ends in the file.
type Header { format: Format, width: Side, height: Side, end: Size }

// How many samples the file has to have.
fn Header.sample_count(self) -> Size {
  @width * @height * (if @format.is_gray { 1 } else { 3 })
}

const whitespace = ascii_set_where(c => c is ' ' | 9..=13)
const line_ends = ascii_set("\r\n")

// Reads a PPM or a PGM. A raw PPM's pixels stay in the memory that the file was read into.
pub fn decode(take file: List<u8>) -> Picture {
  // A file is refused if and only if it's damaged, and otherwise every sample is the file's.
  claim succeeds == is_sound(old file)
  claim (fails Problem.cr_lf_header) == has_cr_lf_header(old file)
  claim (fails Problem.second_blank) == has_second_blank(old file)
  claim if succeeds {
    result.width == width_of(old file)
      and result.height == height_of(old file)
      and every i, sample in result.samples { sample == sample_of(old file, i) }
  }

  var words = Words { rest: file }
  header = words.header()
  samples = if header.format.is_text {
    words.text_samples(header.sample_count())
  } else {
    start = header.raw_start(file, file.size)
    raw_samples(file, start, header.sample_count())
  }

  Picture {
    width: header.width,
    height: header.height,
    samples: if header.format.is_gray { gray_to_color(samples) } else { samples },
  }
}

// Finds where a raw picture's samples start, and fails if that's unclear. `seen` is the file, or as
// much of it as has been read, and the file has at least `file_size` bytes.
//
// Just one blank ends the header, after any comment, since a sample may look like a blank too. So
// the answer may be wrong unless the byte at that start has been seen.
fn Header.raw_start(self, seen: [u8], file_size: Int) -> Size {
  require @end <= seen.size

  var words = Words { rest: seen[@end..] }
  words.skip_comment()
  if words.rest.starts_with("\r\n") { fail Problem.cr_lf_header }

  // With a byte to spare, a blank after the header's last could be more header, or the first
  // sample.
  start = seen.size - words.rest.size + 1
  has_spare_bytes = file_size > start + @sample_count()
  if has_spare_bytes and seen.get(start) is some(first) and whitespace.has(first) {
    fail Problem.second_blank
  }

  start
}

// Where a raw PPM's samples are in its file.
pub data RawLayout { width: Side, height: Side, start: Size }

pub spec fn RawLayout.describes(self, file: [u8]) -> Bool {
  is_sound(file)
    and @width == width_of(file)
    and @height == height_of(file)
    and file.size == @start + 3 * @width * @height
    and every i in 0..3 * @width * @height { file[@start + i] == sample_of(file, i) }
}

// Given the start of a file, returns none unless it's a sound raw PPM that ends at its last pixel.
pub fn raw_layout(prefix: [u8], file_size: Int) -> RawLayout? {
  claim if result is some(layout) { layout.start < prefix.size }
  claim every file: List<u8> {
    if result is some(layout) and prefix.is_prefix_of(file) and file.size == file_size {
      layout.describes(file)
    }
  }

  var words = Words { rest: prefix }
  header = words.header() catch _ { return none }
  if header.format is not :raw_color { return none }
  start = header.raw_start(prefix, file_size) catch _ { return none }

  // How the header ends isn't known until its last blank and the next byte are both in the prefix.
  if start >= prefix.size or file_size != start + header.sample_count() { return none }
  prove every file: List<u8> {
    if prefix.is_prefix_of(file) { has_same_header(prefix, file) }
  } by {
    header_is_in_prefix(prefix, file)
  }

  RawLayout { width: header.width, height: header.height, start }
}

// Whether a file that begins like this is damaged, whatever comes next.
pub fn is_damaged_start(start: [u8]) -> Bool {
  claim every file: List<u8> {
    if result and start.is_prefix_of(file) { not is_sound(file) }
  } by {
    if is_sound(file) { start_could_be_sound(start, file) }
  }

  var words = Words { rest: start }
  header = words.header() catch _ {
    return not words.rest.is_empty() or has_hopeless_header_word(start)
  }

  // If nothing's left, the header may go on.
  if words.rest.is_empty() { return false }

  if header.format.is_text { return words.has_bad_text_samples(header.sample_count()) }
  first_sample = header.raw_start(start, start.size) catch _ { return true }
  has_more_after(start, first_sample + header.sample_count())
}

// The last word may go on, but more of it can't mend one that's too long or isn't a number.
fn has_hopeless_header_word(start: [u8]) -> Bool {
  claim every file: List<u8> {
    if result and start.is_prefix_of(file) { not is_sound(file) }
  } by {
    if is_sound(file) { start_could_be_sound(start, file) }
  }

  var words = Words { rest: start }
  if words.next().size > 2 { return true }
  for _ in 0..3 {
    digits = words.next()
    if not digits.is_empty() and digits.parse_digits(10) is none { return true }
  }

  false
}

// A raw PPM is this header, followed by the picture's samples.
pub fn ppm_header(width: Side, height: Side) -> Text { "P6\n{width} {height}\n255\n" }

// A raw PGM is this header, followed by each pixel's gray.
pub fn pgm_header(width: Side, height: Side) -> Text { "P5\n{width} {height}\n255\n" }

// A raw PBM is this header, followed by a bit for each pixel, which is 1 for black.
pub fn pbm_header(width: Side, height: Side) -> Text { "P4\n{width} {height}\n" }

// The words of a file's text, which are separated by whitespace and comments.
type Words { rest: [u8] }

// Returns an empty word at the end of the file.
fn Words.next(edit self) -> [u8] {
  claim result == word(old @rest) and @rest == after_word(old @rest)

  loop {
    invariant from_word(@rest) == from_word(old @rest)

    blanks = @rest.skip(0, whitespace)
    prove every at in 0..blanks + 1 { from_word(@rest[at..]) == from_word(@rest) }

    @rest = @rest[blanks..]
    if not @rest.starts_with("#") { break }
    @skip_comment()
  }

  size = @rest.find_where(byte => byte == '#' or whitespace.has(byte)) else @rest.size
  found = @rest[..size]
  @rest = @rest[size..]
  found
}

fn Words.skip_comment(edit self) {
  claim @rest == after_comment(old @rest)

  if @rest.starts_with("#") { @rest = @rest[@rest.find_in_or_end(line_ends)..] }
}

fn Words.header(edit self) -> Header {
  spec file = old @rest
  claim succeeds == has_sound_header(file)
  claim if succeeds {
    result.format.is_gray == is_gray(file)
      and result.format.is_text == is_text(file)
      and result.width == width_of(file)
      and result.height == height_of(file)
      and @rest == after_header(file)
      and result.end == file.size - @rest.size
  }

  // If the word that it fails on isn't the last, nothing that's added can mend it.
  claim every longer: List<u8> {
    if fails and @rest.size > 0 and file.is_prefix_of(longer) { not has_sound_header(longer) }
  } by {
    prove longer == file + longer[file.size..]
    whole_words_stay(file, longer[file.size..])
  }

  size = @rest.size
  magic = @next()
  format = Format.all.first_where(f => f.magic.bytes == magic) else fail Problem.unknown_format
  width = Side.of(@header_number()) else fail Problem.bad_size
  height = Side.of(@header_number()) else fail Problem.bad_size
  if @header_number() != 255 { fail Problem.not_8_bit }

  Header { format, width, height, end: size - @rest.size }
}

fn Words.header_number(edit self) -> Int {
  claim succeeds == (number(old @rest) >= 0)
  claim if succeeds {
    result == number(old @rest) and @rest == after_word(old @rest)
  }

  @next().parse_digits(10) else fail Problem.bad_header
}

// The list grows as samples are found, so a header can't make it larger than the file.
fn Words.text_samples(edit self, count: Size) -> List<u8> {
  claim succeeds == are_text_samples(old @rest, count)
  claim if succeeds {
    result.size == count and every i in 0..count { result[i] == number(after_words(old @rest, i)) }
  }

  var samples = List<u8>()
  for done in 0..count {
    invariant @rest == after_words(old @rest, done) and samples.size == done
    invariant every i in 0..done { samples[i] == number(after_words(old @rest, i)) }

    digits = @next()
    if digits.is_empty() { fail Problem.too_few_pixels }
    sample = digits.parse_digits(10) else fail Problem.bad_sample
    samples.push(u8.of(sample) else fail Problem.bad_sample)
  }

  if not @next().is_empty() { fail Problem.too_many_pixels }
  samples
}

// Whether a word isn't a sample, or there are too many. Too few don't count.
fn Words.has_bad_text_samples(edit self, count: Size) -> Bool {
  claim if result { not could_be_text_samples(old @rest, count) }

  for done in 0..count {
    invariant @rest == after_words(old @rest, done)

    digits = @next()
    if digits.is_empty() { return false }
    if not (digits.parse_digits(10) is some(sample) and sample <= 255) { return true }
  }

  not @next().is_empty()
}

fn raw_samples(take file: List<u8>, start: Size, count: Size) -> List<u8> {
  require 1 <= start <= file.size + 1
  spec rest = (old file)[start - 1..]
  claim succeeds == are_raw_samples(rest, count)
  claim if succeeds { result == rest[1..1 + count] }

  if file.size < start + count { fail Problem.too_few_pixels }
  if has_more_after(file, start + count) { fail Problem.too_many_pixels }
  file.truncate(start + count)
  file.remove_range(0, start)
  file
}

// Whether anything but blanks follows raw samples that end there.
fn has_more_after(bytes: [u8], end: Size) -> Bool {
  end < bytes.size and bytes.skip(end, whitespace) < bytes.size
}

fn gray_to_color(grays: [u8]) -> List<u8> {
  claim result.size == 3 * grays.size
  claim every i, sample in result { sample == grays[i / 3] }

  List.filled_by(3 * grays.size, i => grays[i / 3])
}
