// What a Netpbm file means, for claims. None of this is built, and it shares nothing with the
// reader.

// Whether the file is one whole 8-bit PPM or PGM, with nothing after it but blanks.
pub spec fn is_sound(file: [u8]) -> Bool {
  count = sample_count(file)
  has_sound_header(file)
    and if is_text(file) {
      are_text_samples(after_header(file), count)
    } else {
      not has_cr_lf_header(file)
        and not has_second_blank(file)
        and are_raw_samples(after_comment(after_header(file)), count)
    }
}

// Whether a raw picture's header is otherwise sound, but the blank that ends it is a CR, and an LF
// comes next. Nothing can tell whether that LF is a sample.
pub spec fn has_cr_lf_header(file: [u8]) -> Bool {
  rest = after_comment(after_header(file))
  has_sound_header(file) and not is_text(file) and rest.get(0) == '\r' and rest.get(1) == '\n'
}

// Whether a raw picture's header is otherwise sound, but the byte that would be its first sample is
// a blank, and any byte follows what would be its last pixel.
pub spec fn has_second_blank(file: [u8]) -> Bool {
  rest = after_comment(after_header(file))
  has_sound_header(file)
    and not is_text(file)
    and not has_cr_lf_header(file)
    and rest.size > 1 + sample_count(file)
    and rest.get(1) is some(first)
    and is_blank(first)
}

// However many blanks a raw picture was written with between its header and its pixels, it's only
// sound if they're read from where they were put.
pub proof fn blanks_never_shift_the_pixels(file: [u8], blanks: Int) {
  spec rest = after_comment(after_header(file))

  require is_sound(file), not is_text(file), 1 <= blanks <= rest.size - sample_count(file)
  require every byte in rest[..blanks] { is_blank(byte) }

  claim every i in 0..3 * width_of(file) * height_of(file) {
    sample_of(file, i) == rest[blanks + if is_gray(file) { i / 3 } else { i }]
  }
}

spec fn sample_count(file: [u8]) -> Int {
  width_of(file) * height_of(file) * (if is_gray(file) { 1 } else { 3 })
}

// The picture's samples go red, green, blue, row by row. This is number i.
pub spec fn sample_of(file: [u8], i: Int) -> Int {
  stored = if is_gray(file) { i / 3 } else { i }
  if is_text(file) {
    number(after_words(after_header(file), stored))
  } else {
    after_comment(after_header(file)).get(1 + stored) else 0
  }
}

pub spec fn has_sound_header(file: [u8]) -> Bool {
  (word(file) == "P2" or word(file) == "P3" or word(file) == "P5" or word(file) == "P6")
    and 1 <= width_of(file) <= 65_535
    and 1 <= height_of(file) <= 65_535
    and number(after_word(after_word(after_word(file)))) == 255
}

pub spec fn is_gray(file: [u8]) -> Bool { word(file) == "P2" or word(file) == "P5" }
pub spec fn is_text(file: [u8]) -> Bool { word(file) == "P2" or word(file) == "P3" }
pub spec fn width_of(file: [u8]) -> Int { number(after_word(file)) }
pub spec fn height_of(file: [u8]) -> Int { number(after_word(after_word(file))) }

pub spec fn after_header(file: [u8]) -> [u8] {
  after_word(after_word(after_word(after_word(file))))
}

pub spec fn are_text_samples(text: [u8], count: Int) -> Bool {
  (every i in 0..count { 0 <= number(after_words(text, i)) <= 255 })
    and word(after_words(text, count)).is_empty()
}

// The first byte is the blank that ends the header.
pub spec fn are_raw_samples(bytes: [u8], count: Int) -> Bool {
  0 <= count < bytes.size and every at in 1 + count..bytes.size { is_blank(bytes[at]) }
}

// The first word as a decimal number, or -1 if it isn't one.
pub spec fn number(text: [u8]) -> Int { word(text).parse_digits(10) else -1 }

// The first word, which is empty if there's none.
pub spec fn word(text: [u8]) -> [u8] { from_word(text)[..word_size(from_word(text))] }

pub spec fn after_word(text: [u8]) -> [u8] { from_word(text)[word_size(from_word(text))..] }

pub spec fn after_words(text: [u8], count: Int) -> [u8] {
  if count <= 0 { text } else { after_word(after_words(text, count - 1)) }
}

// Leaves out the blanks and comments that the text begins with.
pub spec fn from_word(text: [u8]) -> [u8] {
  decreases text.size
  claim result.size <= text.size and result == text[text.size - result.size..]

  first = text.first() else return text
  if is_blank(first) { return from_word(text[1..]) }
  if first == '#' { from_word(after_comment(text)) } else { text }
}

pub spec fn word_size(text: [u8]) -> Int {
  text.find_where(byte => byte == '#' or is_blank(byte)) else text.size
}

// A comment goes from a # to the end of its line.
pub spec fn after_comment(text: [u8]) -> [u8] {
  if text.size == 0 or text[0] != '#' { return text }
  text[text.find_where(byte => byte == '\n' or byte == '\r') else text.size..]
}

pub spec fn is_blank(byte: u8) -> Bool { byte == ' ' or 9 <= byte <= 13 }

pub spec fn has_same_header(prefix: [u8], file: [u8]) -> Bool {
  word(file) == word(prefix)
    and width_of(file) == width_of(prefix)
    and height_of(file) == height_of(prefix)
    and has_sound_header(file) == has_sound_header(prefix)
    and file.size >= prefix.size
    and after_comment(after_header(file))
      == after_comment(after_header(prefix)) + file[prefix.size..]
}

// If a file's start goes on beyond the header, the rest of the file can't change that header.
pub proof fn header_is_in_prefix(prefix: [u8], file: [u8]) {
  require prefix.is_prefix_of(file), after_comment(after_header(prefix)).size > 0
  claim has_same_header(prefix, file)

  more = file[prefix.size..]
  word_is_in_prefix(prefix, more)
  word_is_in_prefix(after_word(prefix), more)
  word_is_in_prefix(after_word(after_word(prefix)), more)
  word_is_in_prefix(after_word(after_word(after_word(prefix))), more)
}

// Whether each word of a text that may be cut anywhere is a sample, with none too many.
pub spec fn could_be_text_samples(text: [u8], count: Int) -> Bool {
  (every i in 0..count {
    word(after_words(text, i)).is_empty() or 0 <= number(after_words(text, i)) <= 255
  }) and word(after_words(text, count)).is_empty()
}

spec fn could_be_number(text: [u8]) -> Bool { word(text).is_empty() or number(text) >= 0 }

// What any start of a sound file is like, wherever it's cut.
pub proof fn start_could_be_sound(start: [u8], file: [u8]) {
  require start.is_prefix_of(file), is_sound(file)
  claim word(start).size <= 2
  claim could_be_number(after_word(start))
  claim could_be_number(after_word(after_word(start)))
  claim could_be_number(after_word(after_word(after_word(start))))
  claim if after_comment(after_header(start)).size > 0 { has_same_header(start, file) }
  claim if after_header(start).size > 0 {
    is_text(start) == is_text(file) and sample_count(start) == sample_count(file)
  }

  claim if after_header(start).size > 0 and is_text(file) {
    could_be_text_samples(after_header(start), sample_count(file))
  }

  more = file[start.size..]
  prove file == start + more
  word_may_go_on(start, more)
  word_may_go_on(after_word(start), more)
  word_may_go_on(after_word(after_word(start)), more)
  word_may_go_on(after_word(after_word(after_word(start))), more)
  whole_words_stay(start, more)
  if after_comment(after_header(start)).size > 0 { header_is_in_prefix(start, file) }
  if after_header(start).size > 0 and is_text(file) {
    samples_may_go_on(after_header(start), more, sample_count(file))
  }
}

// Adding to a text changes no word of its header that something already follows.
pub proof fn whole_words_stay(text: [u8], more: [u8]) {
  claim is_same_if_whole(text, text + more)
  claim is_same_if_whole(after_word(text), after_word(text + more))
  claim is_same_if_whole(after_word(after_word(text)), after_word(after_word(text + more)))
  claim is_same_if_whole(
    after_word(after_word(after_word(text))),
    after_word(after_word(after_word(text + more))),
  )

  // There's a step for each of the four words.
  (second, third) = (after_word(text), after_word(after_word(text)))
  if second.size > 0 { word_is_in_prefix(text, more) }
  if third.size > 0 { word_is_in_prefix(second, more) }
  if after_word(third).size > 0 { word_is_in_prefix(third, more) }
  if after_header(text).size > 0 { word_is_in_prefix(after_word(third), more) }
}

spec fn is_same_if_whole(cut: [u8], whole: [u8]) -> Bool {
  after_word(cut).is_empty() or word(cut) == word(whole)
}

proof fn samples_may_go_on(text: [u8], more: [u8], count: Int) {
  require count >= 0, are_text_samples(text + more, count)
  claim could_be_text_samples(text, count)

  prove every i in 0..count + 1 {
    word(after_words(text, i)).is_empty()
      or begins_word(after_words(text, i), after_words(text + more, i))
  } by {
    words_are_in_prefix(text, more, i)
    word_may_go_on(after_words(text, i), more)
  }
}

proof fn words_are_in_prefix(text: [u8], more: [u8], count: Int) {
  require count >= 0
  decreases count
  claim after_words(text, count).is_empty()
    or after_words(text + more, count) == after_words(text, count) + more

  if count > 0 {
    words_are_in_prefix(text, more, count - 1)
    word_may_go_on(after_words(text, count - 1), more)
  }
}

// Whether the first word of `cut` could be the start of that of `whole`.
spec fn begins_word(cut: [u8], whole: [u8]) -> Bool {
  word(cut).size <= word(whole).size and if number(whole) >= 0 { 0 <= number(cut) <= number(whole) }
}

proof fn word_may_go_on(text: [u8], more: [u8]) {
  claim word(text).is_empty() or begins_word(text, text + more)
  claim after_word(text).is_empty() or after_word(text + more) == after_word(text) + more

  if word(text).size > 0 {
    blanks_are_in_prefix(text, more)
    valued_on(word(text + more), 10, word(text).size)
  }
}

proof fn word_is_in_prefix(text: [u8], more: [u8]) {
  require after_word(text).size > 0
  claim word(text + more) == word(text) and after_word(text + more) == after_word(text) + more

  blanks_are_in_prefix(text, more)
}

proof fn blanks_are_in_prefix(text: [u8], more: [u8]) {
  require from_word(text).size > 0
  decreases text.size
  claim from_word(text + more) == from_word(text) + more

  if is_blank(text[0]) {
    blanks_are_in_prefix(text[1..], more)
  } else if text[0] == '#' {
    blanks_are_in_prefix(after_comment(text), more)
  }
}
