// What a caller gives the package: timed words, and the limits that their captions have to meet.

import unicode

// Durations stop growing at about 36,000 years. Keeping times far inside that makes sums exact.
pub const longest_time = 24h * 365_000

// Any text up to this many bytes can be read within `longest_time`, even at a character a second.
pub const longest_text = 30_000_000_000

// No caption holds more than this, whatever the limits. It bounds the search's work for each word.
pub const most_words = 200

// One word of a transcript, with its punctuation. Its width may be in any unit, such as columns or
// pixels, that the limits also use.
pub data Word { text: Text, start: Duration, end: Duration, width: Size, speaker: Text = "" }

// Makes a word whose width is the number of columns that it takes in a fixed-width font.
pub fn Word.new(text: Str, start: Duration, end: Duration, speaker: Str = "") -> Word {
  claim never panics

  Word { text, start, end, width: unicode.display_width(text), speaker }
}

pub type Positive = Size where it >= 1
pub type Interval = Duration where 0s <= it <= longest_time

pub data Limits {
  max_lines: Positive = 2,
  line_width: Positive = 42,
  // The width between two words. Use 0 for a language that's written without spaces.
  space_width: Size = 1,
  // The reading speed. The spaces between words count as characters, unless they have no width.
  characters_per_second: Positive = 17,
  // However few its words, a caption stays this long if there's room.
  min_duration: Interval = 800ms,
  // A caption stays this long after its last word if there's room.
  linger: Interval = 500ms,
  // A caption may come up this much before or after its first word, to change on a cut.
  snap: Interval = 250ms,
  // The words of one caption all start within this time of the first.
  max_span: Interval = 6s,
  // In a caption with several speakers, "- " goes before the first line and each change of speaker.
  has_dashes: Bool = false,
  // The width of that "- ", including its space. It counts toward `line_width`.
  dash_width: Size = 2,
}

// Why a transcript was refused. Each case holds the word's index.
pub type Problem =
  | ends_before_start(Size)
  | out_of_order(Size)
  | out_of_range(Size)
  | has_line_break(Size)
  | too_long(Size)
  | before_video(Size)
  | after_video(Size)

Problem is Shown {
  fn text(self) -> Text {
    match self {
      :ends_before_start(at) => "the word at index {at} ends before it starts"
      :out_of_order(at) => "the word at index {at} starts before the one ahead of it"
      :out_of_range(at) => "the word at index {at} is timed more than 1,000 years from zero"
      :has_line_break(at) => "the word at index {at} has a line break in it"
      :too_long(at) => "the word at index {at} takes the transcript past 30 GB of text"
      :before_video(at) => "the word at index {at} starts before the video does"
      :after_video(at) => "the word at index {at} can't come up before the video ends"
    }
  }
}

// Fails at the first word that can't be captioned. Words may overlap, or take no time.
// Only tests pass `most_bytes`, since they can't hold a transcript that's really too long.
pub fn check_words(words: [Word], most_bytes: Size = longest_text) fails Problem {
  claim succeeds == (are_good_words(words) and text_size(words) <= most_bytes)

  var bytes = 0
  for at, word in words {
    if word.end < word.start { fail :ends_before_start(at) }
    if word.start < -longest_time or word.end > longest_time { fail :out_of_range(at) }

    // One wrong timestamp would otherwise drag later captions away from their speech.
    if at > 0 and word.start < words[at - 1].start { fail :out_of_order(at) }

    // Such a word would be drawn as more lines than were counted.
    if word.text.chars.any(ends_line) { fail :has_line_break(at) }

    bytes += word.text.size + 1
    if bytes > most_bytes { fail :too_long(at) }
  }
}

// These are the characters that Unicode says always end a line.
pub fn ends_line(c: Char) -> Bool {
  c is '\n' | '\u{b}' | '\u{c}' | '\r' | '\u{85}' | '\u{2028}' | '\u{2029}'
}

pub spec fn is_transcript(words: [Word]) -> Bool {
  are_good_words(words) and text_size(words) <= longest_text
}

// The bytes in the words, with a space after each.
pub spec fn text_size(words: [Word]) -> Int { words.sum(word => word.text.size + 1) }

pub spec fn are_good_words(words: [Word]) -> Bool {
  (every word in words {
    -longest_time <= word.start <= word.end <= longest_time and not word.text.chars.any(ends_line)
  }) and every at in 1..words.size { words[at - 1].start <= words[at].start }
}
