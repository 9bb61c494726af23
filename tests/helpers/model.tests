// Slow, plain versions of the rules that several files check. They use only what a caller can see,
// and share no code with the package, so that one slip can't change both.

import captions { Caption, Limits, Line, Word }
import unicode

pub fn words_in(caption: Caption) -> List<Word> { caption.lines.flat_map(line => line.words) }

pub fn expect_lines_fit(caption: Caption, limits: Limits) {
  expect 1 <= caption.lines.size <= limits.max_lines and words_in(caption).size <= 200
  is_shared = caption.lines.any(line => line.speaker != caption.lines[0].speaker)
  for at, line in caption.lines {
    expect line.words.size == 1 or (line.words.size > 1 and fits(line, limits))
    expect line.words.all(word => word.speaker == line.speaker)

    is_new_speaker = at == 0 or line.speaker != caption.lines[at - 1].speaker
    expect line.has_dash == (limits.has_dashes and is_shared and is_new_speaker)
    expect fits(line, limits) == fits(Line { ..line, has_dash: false }, limits)
  }

  // The text that's drawn has the lines and words that were counted.
  expect caption.text("|").split('\n').map(line => Text(line)) == caption.lines.map(line => {
    (if line.has_dash { "- " } else { "" }) + line.words.map(word => word.text).join("|")
  })

  expect caption.is_too_wide == words_in(caption).any(word => word.width > limits.line_width)
}

pub fn fits(line: Line, limits: Limits) -> Bool {
  width = line.words.sum(word => word.width) + (line.words.size - 1) * limits.space_width
  width + (if line.has_dash { limits.dash_width } else { 0 }) <= limits.line_width
}

// When each word counts as starting, once those with the same start have shared out their time.
pub fn shared_starts(words: [Word]) -> List<Duration> {
  List.filled_by(words.size, at => {
    start = words[at].start
    var until = words[at].end, all_parts = 0, parts_ahead = 0
    for n, other in words {
      if other.start > start { until = min(until, other.start) }
      if other.start != start { continue }

      until = min(until, other.end)
      parts = unicode.grapheme_count(other.text) + 1
      all_parts += parts
      if n < at { parts_ahead += parts }
    }

    start + 1ms * Int(i128((until - start).micros()) * parts_ahead / all_parts / 1_000)
  })
}

// `starts` and `turns` are those of the caption's words.
pub fn expect_in_sync(
  caption: Caption,
  starts: [Duration],
  turns: [Duration],
  cuts: [Duration],
  limits: Limits,
) {
  expect starts.all(start => start - starts[0] <= limits.max_span)

  is_on_near_cut = cuts.has(caption.start) and (caption.start - starts[0]).abs() <= limits.snap
  expect caption.start == turns[0] or is_on_near_cut
  expect caption.is_too_late == starts.any(start => caption.start > start + 1s)

  // No word is shown only before it's said, or only after.
  for at, word in words_in(caption) {
    expect caption.start < word.end or caption.start <= turns[at]
    expect word.start < caption.end or word.end <= caption.end
  }
}

// Whether the caption has been said and read by `time`.
pub fn is_done(caption: Caption, time: Duration, limits: Limits) -> Bool {
  time - caption.start >= max(limits.min_duration, 1ms)
    and words_in(caption).all(word => word.end <= time)
    and not is_over_speed(caption, time, limits)
}

pub fn is_over_speed(caption: Caption, end: Duration, limits: Limits) -> Bool {
  said = words_in(caption)
  spaces = if limits.space_width == 0 { 0 } else { said.size - 1 }
  characters = said.sum(word => unicode.grapheme_count(word.text)) + spaces
  i128(characters) * 1_000_000 > i128((end - caption.start).micros()) * limits.characters_per_second
}
