// Generated scenes. They're built from a few coarse choices, so that words tie, overlap and land on
// cuts far more often than random times would.

import captions { Limits, Word }

pub table Spelling | text: Str {
  empty            | ""
  article          | "a"
  short            | "cat"
  accented         | "cafe\u{301}"
  clause           | "well,"
  sentence         | "Over."
  long             | "extraordinary"
}

type Steps = Int where 0 <= it <= 12
type Few = Int where 1 <= it <= 3

pub data Said { spelling: Spelling, wait: Steps, length: Steps, width: Steps, is_guest: Bool }

pub data Settings {
  max_lines: Few,
  line_width: Steps,
  space_width: Few,
  speed: Steps,
  min_duration: Steps,
  linger: Steps,
  snap: Steps,
  max_span: Steps,
}

pub fn words_of(script: [Said]) -> List<Word> {
  var words = List<Word>(), start = 0s
  for said in script {
    start += 100ms * said.wait
    words.push(Word {
      text: said.spelling.text,
      start,
      end: start + 100ms * said.length,
      width: said.width,
      speaker: if said.is_guest { "guest" } else { "host" },
    })
  }

  words
}

pub fn cuts_of(steps: [u8]) -> List<Duration> { steps.map(step => 50ms * Int(step)) }

pub fn limits_of(settings: Settings) -> Limits {
  Limits {
    max_lines: settings.max_lines,
    line_width: 1 + settings.line_width * 2,
    space_width: settings.space_width - 1,
    characters_per_second: 1 + settings.speed * 3,
    min_duration: 100ms * settings.min_duration,
    linger: 100ms * settings.linger,
    snap: 50ms * settings.snap,
    max_span: 500ms * settings.max_span,
  }
}
