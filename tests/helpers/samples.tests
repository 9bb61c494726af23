// Transcripts, limits and videos that the examples share.

import captions { Limits, Rate, Video, Word }

pub const pal = Video { rate: Rate { frames: 25 }, length: 60s }
pub const ntsc = Video { rate: Rate { frames: 30_000, seconds: 1_001 }, length: 60s }
pub const slides = Video { rate: Rate { frames: 1 }, length: 600s }

// With one line to a caption, two speakers can't share one.
pub const one_line = Limits { max_lines: 1 }

// Wrapping is left to the player, and the span is as good as unlimited.
pub const wide_lines = Limits { line_width: 1_000_000, max_span: 1h }

pub const storm = "When the storm reached the island, the lamp had been dark for a week."

// Times a text's words one after another, with no pauses.
pub fn say(
  text: Str,
  from: Duration = 0s,
  pace: Duration = 400ms,
  speaker: Str = "",
) -> List<Word> {
  var words = List<Word>()
  for spelling in text.words() {
    start = from + pace * words.size
    words.push(Word(spelling, start, start + pace, speaker))
  }

  words
}

pub fn storms(count: Size) -> List<Word> { say("{storm} ".repeat(count)) }

// Ann and Bo answer too quickly for a caption each.
pub fn quick_answers() -> List<Word> {
  [
    Word("Yes.", 0s, 400ms, "Ann"),
    Word("No.", 400ms, 800ms, "Bo"),
    Word("Welcome.", 5s, 5500ms, "Cy"),
  ]
}
