// Checks the rules in NOTES.md on generated transcripts, using only what a caller can see.

import captions { Caption, Limits, Line, Word, break_words }
import unicode
import ./scenes { Said, Settings, cuts_of, limits_of, long_scene, timed_by_sentence, words_of }

test "the rules hold in a crowded scene" (script: List<Said>, cuts: List<u8>, settings: Settings) {
  expect_rules(words_of(script), cuts_of(cuts), limits_of(settings))
}

test "the rules hold in a long scene" (seed: u64) {
  scene = long_scene(seed)
  expect_rules(scene.words, scene.cuts, scene.limits)
}

test "the rules hold in a long scene that's timed by the sentence" (seed: u64) {
  scene = long_scene(seed)
  expect_rules(timed_by_sentence(scene.words), scene.cuts, scene.limits)
}

// This doesn't depend on the model of shares below, or on where the breaks fall.
test "words that start together can all be read, if they last long enough" (
  script: List<Said>,
  settings: Settings,
) {
  said = words_of(script)
  end = 100ms * said.sum(word => unicode.grapheme_count(word.text) + 1)
  words = said.map(word => Word { ..word, start: 0s, end })
  for caption in break_words(words, [], Limits {
    ..limits_of(settings),
    characters_per_second: 10,
  }) {
    expect not caption.is_too_fast and caption.start < end
  }
}

// Generated values lean toward the ends of their ranges, where a sum might overflow.
pub data Wild { text: Text, start: Duration, end: Duration, width: Size, is_guest: Bool }

test "the rules hold for any widths, times and limits" (
  wild: List<Wild>,
  cuts: List<Duration>,
  limits: Limits,
) {
  expect_rules(wild_words(wild), cuts, limits)
}

pub fn wild_words(wild: [Wild]) -> List<Word> {
  thousand_years = 24h * 365_000
  words = wild.map(word => Word {
    text: without_line_breaks(word.text),
    start: min(word.start, word.end).clamp(-thousand_years, thousand_years),
    end: max(word.start, word.end).clamp(-thousand_years, thousand_years),
    width: word.width,
    speaker: if word.is_guest { "guest" } else { "" },
  })

  words.sorted_by(word => word.start)
}

fn without_line_breaks(text: Str) -> Text {
  breaks = "\n\u{b}\u{c}\r\u{85}\u{2028}\u{2029}".char_list()
  unicode.split_where(text, c => breaks.has(c)).join("")
}

test "the order of the cuts doesn't matter" (script: List<Said>, cuts: List<u8>) {
  words = words_of(script)
  expect break_words(words, cuts_of(cuts)) == break_words(words, cuts_of(cuts.reversed() + cuts))
}

fn expect_rules(words: [Word], cuts: [Duration], limits: Limits) {
  result = break_words(words, cuts, limits)
  expect result.flat_map(caption => words_in(caption)) == words

  starts = shared_starts(words)
  turns = turns_of(starts)
  var words_before = 0
  for at, caption in result {
    next_start = result.get(at + 1)?.start
    stop = words_before + words_in(caption).size
    expect_lines_fit(caption, limits)
    expect_in_sync(caption, starts[words_before..stop], turns[words_before..stop], cuts, limits)
    expect_best_end(caption, next_start, cuts, limits)
    expect not caption.is_too_close
    expect caption.is_too_fast == is_over_speed(caption, caption.end, limits)
    expect caption.is_too_brief == (caption.end - caption.start < limits.min_duration)
    if caption.is_too_fast or caption.is_too_brief { expect caption.end == next_start }

    // One that's short of time has lost none to a cut.
    if caption.is_too_fast or caption.end - caption.start < limits.min_duration {
      expect caption.start <= turns[words_before] and caption.end >= turns[stop]
    }

    words_before = stop
  }
}

pub fn words_in(caption: Caption) -> List<Word> { caption.lines.flat_map(line => line.words) }

pub fn expect_lines_fit(caption: Caption, limits: Limits) {
  expect 1 <= caption.lines.size <= limits.max_lines and words_in(caption).size <= 200
  is_shared = caption.lines.any(line => line.speaker != caption.lines[0].speaker)
  for at, line in caption.lines {
    expect line.words.size == 1 or (line.words.size > 1 and fits(line, limits))
    expect line.words.all(word => word.speaker == line.speaker)

    is_new_speaker = at == 0 or line.speaker != caption.lines[at - 1].speaker
    expect line.has_dash == (limits.has_dashes and is_shared and is_new_speaker)
    expect fits(line, limits) == fits(Line { ..line, has_dash: false }, limits)
  }

  // The text that's drawn has the lines and words that were counted.
  expect caption.text("|").split('\n').map(line => Text(line)) == caption.lines.map(line => {
    (if line.has_dash { "- " } else { "" }) + line.words.map(word => word.text).join("|")
  })

  expect caption.is_too_wide == words_in(caption).any(word => word.width > limits.line_width)
}

pub fn fits(line: Line, limits: Limits) -> Bool {
  width = line.words.sum(word => word.width) + (line.words.size - 1) * limits.space_width
  width + (if line.has_dash { limits.dash_width } else { 0 }) <= limits.line_width
}

// When each word counts as starting, once those with the same start have shared out their time.
pub fn shared_starts(words: [Word]) -> List<Duration> {
  List.filled_by(words.size, at => {
    start = words[at].start
    var until = words[at].end, all_parts = 0, parts_ahead = 0
    for n, other in words {
      if other.start > start { until = min(until, other.start) }
      if other.start != start { continue }

      until = min(until, other.end)
      parts = unicode.grapheme_count(other.text) + 1
      all_parts += parts
      if n < at { parts_ahead += parts }
    }

    start + 1ms * Int(i128((until - start).micros()) * parts_ahead / all_parts / 1_000)
  })
}

// When each word is due on screen: at its start, but a millisecond or more after the word before.
fn turns_of(starts: [Duration]) -> List<Duration> {
  List.filled_by(starts.size, at => {
    var turn = starts[at]
    for back in 1..=at { turn = max(turn, starts[at - back] + 1ms * back) }
    turn
  })
}

// `starts` and `turns` are those of the caption's words.
pub fn expect_in_sync(
  caption: Caption,
  starts: [Duration],
  turns: [Duration],
  cuts: [Duration],
  limits: Limits,
) {
  expect starts.all(start => start - starts[0] <= limits.max_span)

  is_on_near_cut = cuts.has(caption.start) and (caption.start - starts[0]).abs() <= limits.snap
  expect caption.start == turns[0] or is_on_near_cut
  expect caption.is_too_late == starts.any(start => caption.start > start + 1s)

  // No word is shown only before it's said, or only after.
  for at, word in words_in(caption) {
    expect caption.start < word.end or caption.start <= turns[at]
    expect word.start < caption.end or word.end <= caption.end
  }
}

fn expect_best_end(caption: Caption, next_start: Duration?, cuts: [Duration], limits: Limits) {
  expect caption.start < caption.end
  if next_start is some(next) { expect caption.end <= next }

  // It leaves only when it's done, unless the next caption needs the screen.
  has_lingered = words_in(caption).all(word => caption.end >= word.end + limits.linger)
  expect caption.end == next_start
    or (is_done(caption, caption.end, limits) and (has_lingered or cuts.has(caption.end)))

  // Once it's done, it stays neither past a cut nor longer than it may linger.
  expect cuts.all(cut => cut >= caption.end or not is_done(caption, cut, limits))
  expect not is_done(caption, caption.end - 1us, limits)
    or words_in(caption).any(word => caption.end <= word.end + limits.linger)
}

// Whether the caption has been said and read by `time`.
pub fn is_done(caption: Caption, time: Duration, limits: Limits) -> Bool {
  time - caption.start >= max(limits.min_duration, 1ms)
    and words_in(caption).all(word => word.end <= time)
    and not is_over_speed(caption, time, limits)
}

pub fn is_over_speed(caption: Caption, end: Duration, limits: Limits) -> Bool {
  said = words_in(caption)
  spaces = if limits.space_width == 0 { 0 } else { said.size - 1 }
  characters = said.sum(word => unicode.grapheme_count(word.text)) + spaces
  i128(characters) * 1_000_000 > i128((end - caption.start).micros()) * limits.characters_per_second
}
