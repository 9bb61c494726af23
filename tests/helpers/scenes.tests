// Generated scenes. They're built from a few coarse choices, so that words tie, overlap and land on
// cuts far more often than random times would.

import captions { Limits, Rate, Video, Word }
import random
import unicode
import ./samples { say, storm }

pub table Spelling | text: Str {
  empty            | ""
  article          | "a"
  short            | "cat"
  accented         | "cafe\u{301}"
  clause           | "well,"
  sentence         | "Over."
  long             | "extraordinary"
}

// Marks that may be set apart as words of their own.
pub table Opening | text: Str {
  guillemet       | "«"
  quote           | "“"
  corner          | "「"
  round           | "("
  question        | "¿"
}

pub table Closing | text: Str {
  guillemet       | "»"
  quote           | "”"
  corner          | "」"
  round           | ")"
  period          | "."
  question        | "?"
  comma           | ","
  empty           | ""
  space           | " "
}

type Steps = Int where 0 <= it <= 12
type Few = Int where 1 <= it <= 3

pub data Said { spelling: Spelling, wait: Steps, length: Steps, width: Steps, is_guest: Bool }

pub data Settings {
  max_lines: Few,
  line_width: Steps,
  space_width: Few,
  speed: Steps,
  min_duration: Steps,
  linger: Steps,
  snap: Steps,
  max_span: Steps,
  has_dashes: Bool,
  dash_width: Steps,
}

pub fn words_of(script: [Said]) -> List<Word> {
  var words = List<Word>(), start = 0s
  for said in script {
    start += 100ms * said.wait
    words.push(Word {
      text: said.spelling.text,
      start,
      end: start + 100ms * said.length,
      width: said.width,
      speaker: if said.is_guest { "guest" } else { "host" },
    })
  }

  words
}

pub fn cuts_of(steps: [u8]) -> List<Duration> { steps.map(step => 50ms * Int(step)) }

pub fn limits_of(settings: Settings) -> Limits {
  Limits {
    max_lines: settings.max_lines,
    line_width: 1 + settings.line_width * 2,
    space_width: settings.space_width - 1,
    characters_per_second: 1 + settings.speed * 3,
    min_duration: 100ms * settings.min_duration,
    linger: 100ms * settings.linger,
    snap: 50ms * settings.snap,
    max_span: 500ms * settings.max_span,
    has_dashes: settings.has_dashes,
    dash_width: settings.dash_width,
  }
}

// At the slowest of these, most words have to wait for their turns.
pub table Speed | rate: Rate {
  slowest       | Rate { frames: 1 }
  slow          | Rate { frames: 22, seconds: 3 }
  even          | Rate { frames: 10 }
  pal           | Rate { frames: 25 }
  ntsc          | Rate { frames: 30_000, seconds: 1_001 }
  fastest       | Rate { frames: 240 }
}

pub data Footage { speed: Speed, gap: Steps, hold: Steps, tail: Steps }

// The video ends soon after the last word starts, but late enough for every word's turn.
pub fn video_of(footage: Footage, words: [Word]) -> Video {
  rate = footage.speed.rate
  frame = 1ms * (1_000 * rate.seconds).ceil_div(rate.frames)

  var last_turn = 0s
  for at, word in words {
    is_tied = at > 0 and word.start == words[at - 1].start
    last_turn = max(last_turn + frame, if is_tied { word.end } else { word.start })
  }

  length = last_turn + frame + 200ms * footage.tail
  Video { rate, length, gap: footage.gap, hold: 100ms * footage.hold }
}

pub data Scene { words: List<Word>, cuts: List<Duration>, limits: Limits }

// Generated lists are short and busy. This is 30 to 60 words at a natural pace, with limits near
// the usual ones, so that it takes several full captions.
pub fn long_scene(seed: u64) -> Scene {
  var rng = random.new(seed), words = List<Word>(), start = 0s, speaker = 0
  for _ in 0..30 + rng.below(31) {
    if rng.below(20) == 0 { speaker += 1 }
    if rng.below(12) == 0 { start += 10ms * rng.below(150) }

    // Half of the words are plain ones, since much punctuation would keep the captions short.
    spelling = if rng.below(2) == 0 {
      Spelling.short
    } else {
      Spelling.all[rng.below(Spelling.all.size)]
    }

    length = 50ms * rng.below(10)
    words.push(Word(spelling.text, start, start + length, "speaker {speaker % 2}"))
    start += length
  }

  cuts = List.filled_by(rng.below(5), _ => 50ms * rng.below(300))
  limits = if rng.below(2) == 0 {
    Limits {}
  } else {
    Limits {
      max_lines: 1 + rng.below(4),
      line_width: 12 + rng.below(30),
      max_span: 1s * (2 + rng.below(6)),
    }
  }

  Scene { words, cuts, limits: Limits { ..limits, has_dashes: rng.below(2) == 0 } }
}

const sentences: List<Text> = [
  "Me.",
  "Not yet.",
  "Who did it?",
  "The butler did.",
  "Are you sure about that?",
  "Nobody ever told me anything.",
  "We went upstairs, and there it was.",
  storm,
  "I climbed the tower with a can of oil in one hand and a box of wet matches in the other.",
]

// Two people say eight sentences, from brisk to slow, and most of them after a pause.
pub fn interview(seed: u64) -> List<Word> {
  var rng = random.new(seed), words = List<Word>(), start = 500ms
  for _ in 0..8 {
    if rng.below(4) > 0 { start += 10ms * rng.below(120) }

    pace = 200ms + 10ms * rng.below(25)
    words.append(say(sentences[rng.below(sentences.size)], start, pace, "speaker {rng.below(2)}"))
    start = words[words.size - 1].end
  }

  words
}

// Whether a speaker or a sentence begins at words[at], in these scenes.
pub fn begins_sentence(words: [Word], at: Size) -> Bool {
  if at == 0 or words[at].speaker != words[at - 1].speaker { return true }

  words[at - 1].text.chars.last() is some('.' | '?')
    and words[at].text.chars.first() is some('A'..='Z')
}

// Generated values lean toward the ends of their ranges, where a sum might overflow.
pub data Wild { text: Text, start: Duration, end: Duration, width: Size, is_guest: Bool }

pub fn wild_words(wild: [Wild]) -> List<Word> {
  thousand_years = 24h * 365_000
  words = wild.map(word => Word {
    text: without_line_breaks(word.text),
    start: min(word.start, word.end).clamp(-thousand_years, thousand_years),
    end: max(word.start, word.end).clamp(-thousand_years, thousand_years),
    width: word.width,
    speaker: if word.is_guest { "guest" } else { "" },
  })

  words.sorted_by(word => word.start)
}

fn without_line_breaks(text: Str) -> Text {
  breaks = "\n\u{b}\u{c}\r\u{85}\u{2028}\u{2029}".char_list()
  unicode.split_where(text, c => breaks.has(c)).join("")
}
