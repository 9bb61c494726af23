// Checks the text of caption files.

import captions { Caption, Line, Word, break_words, to_srt, to_webvtt }
import ./helpers/samples { one_line, pal, quick_answers, slides, storms }
import ./helpers/showings { times_and_flags }

// A caption as a caller might build it. Each line is a list of its words.
fn caption(
  lines: [List<Text>],
  start: Duration = 0s,
  end: Duration = 1s,
  has_dashes: Bool = false,
) -> Caption {
  Caption {
    start,
    end,
    lines: lines.map(texts => Line {
      speaker: "Ann",
      words: texts.map(text => Word(text, start, end, "Ann")),
      has_dash: has_dashes,
    }),
    is_too_fast: true,
    is_too_brief: true,
    is_too_wide: true,
    is_too_close: true,
  }
}

test "an SRT file numbers its captions, and leaves out speakers and flags" {
  expect to_srt([caption([["Yes."], ["No."]], 0s, 1320ms), caption([["Welcome."]], 5s, 6s)])
    == "1\n00:00:00,000 --> 00:00:01,320\nYes.\nNo.\n\n2\n00:00:05,000 --> 00:00:06,000\nWelcome.\n\n"
  expect to_srt([]) == ""
}

test "a WebVTT file has a header, and no numbers" {
  expect to_webvtt([caption([["Yes."], ["No."]], 0s, 1320ms), caption([["Welcome."]], 5s, 6s)])
    == "WEBVTT\n\n00:00:00.000 --> 00:00:01.320\nYes.\nNo.\n\n00:00:05.000 --> 00:00:06.000\nWelcome.\n\n"
  expect to_webvtt([]) == "WEBVTT\n\n"
}

test "a late caption is written like any other" {
  late = break_words(storms(10), video: slides)
  var unflagged = copy late
  for edit caption in unflagged { caption.is_too_late = false }
  expect to_srt(late) == to_srt(unflagged) and to_webvtt(late) == to_webvtt(unflagged)
}

test "only WebVTT has escapes" {
  marked = [caption([["R&D", "-->", "<b>"]])]
  expect to_webvtt(marked).lines()[3] == "R&amp;D --&gt; &lt;b&gt;"
  expect to_webvtt(marked, space: "&").lines()[3] == "R&amp;D&amp;--&gt;&amp;&lt;b&gt;"
  expect to_srt(marked).lines()[2] == "R&D --> <b>"
}

test "a video's captions are written to files" {
  timed = break_words(quick_answers(), video: pal)
  expect to_srt(timed)
    == "1\n00:00:00,000 --> 00:00:01,320\nYes.\nNo.\n\n2\n00:00:05,000 --> 00:00:06,000\nWelcome.\n\n"
  expect to_webvtt(timed)
    == "WEBVTT\n\n00:00:00.000 --> 00:00:01.320\nYes.\nNo.\n\n00:00:05.000 --> 00:00:06.000\nWelcome.\n\n"
}

test "words that look like markup are captioned like any others" {
  words = [Word("R&D", 0s, 400ms), Word("-->", 400ms, 800ms), Word("<b>", 800ms, 1200ms)]
  timed = break_words(words, [], one_line, pal)
  expect times_and_flags(timed) == [(0s, 1720ms, [])]
  expect to_webvtt(timed) == "WEBVTT\n\n00:00:00.000 --> 00:00:01.720\nR&amp;D --&gt; &lt;b&gt;\n\n"
  expect to_srt(timed) == "1\n00:00:00,000 --> 00:00:01,720\nR&D --> <b>\n\n"
}

test "times are rounded down, and hours take the digits that they need" {
  expect to_srt([caption([["a"]], 1h - 1us, 9h + 8m + 7s + 6ms)])
    == "1\n00:59:59,999 --> 09:08:07,006\na\n\n"
  expect to_srt(break_words([Word("", 100h + 1500us, 100h + 400ms)]))
    == "1\n100:00:00,001 --> 100:00:00,900\n\u{a0}\n\n"
}

test "words are joined with what the caller chooses" {
  expect to_srt([caption([["字幕", "です"]])], space: "")
    == "1\n00:00:00,000 --> 00:00:01,000\n字幕です\n\n"
}

test "a blank line is written as one no-break space" {
  blank = each<List<Text>>([], [""], ["", ""], ["\t", "\u{3000}\u{a0}"])
  expect to_srt([caption([blank, ["", "a"]])]) == "1\n00:00:00,000 --> 00:00:01,000\n\u{a0}\n a\n\n"
}

test "a dash is written before its line, whatever the line says and whatever joins its words" {
  dashed = [caption([["-5", "now."], ["-", "a"]], has_dashes: true)]
  expect dashed[0].text() == "- -5 now.\n- - a"
  expect to_srt(dashed, space: "").lines()[2..4] == ["- -5now.", "- -a"]
  expect to_webvtt(dashed, space: "_").lines()[3..5] == ["- -5_now.", "- -_a"]
}

test "a blank line with a dash gets no no-break space" {
  dashed = [caption([[""], ["\t"]], has_dashes: true)]
  expect to_srt(dashed) == "1\n00:00:00,000 --> 00:00:01,000\n- \n- \t\n\n"
  expect to_webvtt(dashed) == "WEBVTT\n\n00:00:00.000 --> 00:00:01.000\n- \n- \t\n\n"
}

test "a caption with a negative time is refused" {
  early = break_words([Word("Hello.", -1s, -500ms)])
  expect early.map(each => (each.start, each.end)) == [(-1s, 0s)]
  expect to_srt(early) fails :negative_time(0)
  expect to_webvtt(early) fails :negative_time(0)

  (start, end) = each((-1us, 1s), (0s, -1us))
  expect to_srt([caption([["a"]]), caption([["b"]], start, end)]) fails :negative_time(1)
  expect to_webvtt([caption([["a"]]), caption([["b"]], start, end)]) fails :negative_time(1)
}

test "a caption with a line break within a line is refused" {
  line_break = each("\n", "\u{b}", "\u{c}", "\r", "\u{85}", "\u{2028}", "\u{2029}")
  good = caption([["a"]])
  expect to_srt([good, caption([["a"], ["b{line_break}c"]])]) fails :has_line_break(1)
  expect to_webvtt([good, caption([["a"], ["b{line_break}c"]])]) fails :has_line_break(1)
  expect to_srt([caption([[line_break]]), caption([["a"]], -1s)]) fails :has_line_break(0)
  expect to_webvtt([caption([[line_break]]), caption([["a"]], -1s)]) fails :has_line_break(0)
  expect to_srt([good, caption([["a", "b"]])], space: line_break) fails :has_line_break(1)
  expect to_webvtt([good, caption([["a", "b"]])], space: line_break) fails :has_line_break(1)
}

test "a refusal says which caption to look at" {
  expect "{captions.Unwritable.negative_time(3)}" == "the caption at index 3 is timed before zero"
  expect "{captions.Unwritable.has_line_break(3)}"
    == "the caption at index 3 has a line break within a line"
}

// Text is built from these, so that it often looks like the format's own marks.
table Piece   | text: Str {
  letter      | "a"
  ampersand   | "&"
  escape      | "&lt;"
  escape_tail | "amp;"
  less        | "<"
  greater     | ">"
  dashes      | "--"
  space       | " "
  wide_space  | "\u{3000}"
  comment     | "NOTE"
  times       | "00:00:01.000 --> 00:00:02.000"
}

type Time = Duration where it >= 0s

data Sketch { start: Time, end: Time, lines: List<List<List<Piece>>>, has_dashes: Bool }

fn spell(pieces: [Piece]) -> Text { pieces.map(piece => piece.text).join("") }

test "a WebVTT file reads back as the same captions" (sketches: List<Sketch>, space: List<Piece>) {
  expect_to_read_back(
    sketches.map(sketch => {
      caption(
        sketch.lines.map(line => line.map(spell)),
        sketch.start,
        sketch.end,
        sketch.has_dashes,
      )
    }),
    spell(space),
  )
}

// WebVTT can't carry U+0000. NOTES.md has that as an exception to rule 13.
test "every character up to U+FFFF reads back, if it isn't a line break" {
  for code in 1..=0xffff {
    c = Char.of(u32(code)) else continue
    if not "\n\u{b}\u{c}\r\u{85}\u{2028}\u{2029}".contains("{c}") {
      expect_to_read_back([caption([["{c}"], ["{c}a{c}"]])], " ")
    }
  }
}

fn expect_to_read_back(written: [Caption], space: Str) {
  expect read_webvtt(to_webvtt(written, space)) == written.map(each => Cue {
    start: each.start.round_down(1ms),
    end: each.end.round_down(1ms),
    lines: each.lines.map(line => {
      if line.text(space).chars.all(c => c.is_space()) { "\u{a0}" } else { line.text(space) }
    }),
  })
}

data Cue { start: Duration, end: Duration, lines: List<Text> }

// Reads as the WebVTT standard does: any line with an arrow begins a cue, and an empty one ends it.
fn read_webvtt(file: Str) -> List<Cue> {
  lines = file.replace("\r\n", "\n").replace("\r", "\n").lines().map(line => Text(line))
  expect lines[0] == "WEBVTT" and lines[1] == ""

  var cues = List<Cue>(), is_in_cue = false
  for line in lines[2..] {
    if line.cut_text("-->") is (start, some(end)) {
      cues.push(Cue { start: read_time(start.trim()), end: read_time(end.trim()), lines: [] })
      is_in_cue = true
    } else if line.is_empty() {
      is_in_cue = false
    } else if is_in_cue {
      cues[cues.size - 1].lines.push(read_text(line))
    }
  }

  cues
}

fn read_time(text: Str) -> Duration {
  (clock, fraction) = text.cut('.')
  [hours, minutes, seconds] = clock.split(':').list() else panic("not a time: {text}")
  milliseconds = fraction else panic("not a time: {text}")
  expect hours.size >= 2 and minutes.size == 2 and seconds.size == 2 and milliseconds.size == 3
  expect number(minutes) < 60 and number(seconds) < 60
  1h * number(hours) + 1m * number(minutes) + 1s * number(seconds) + 1ms * number(milliseconds)
}

fn number(digits: Str) -> Int { Int(digits.to_u64() else panic("not a number: {digits}")) }

// A reader would take any other "<" or "&" for the start of a tag or a character reference.
fn read_text(line: Str) -> Text {
  expect not line.has('<')

  parts = line.split('&').list()
  var text = Text(parts[0])
  for part in parts[1..] {
    text.add(match part.cut(';') {
      ("amp", some(rest)) => "&{rest}"
      ("lt", some(rest)) => "<{rest}"
      ("gt", some(rest)) => ">{rest}"
      else => panic("not an escape: &{part}")
    })
  }

  text
}
