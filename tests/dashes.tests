// Checks the dashes that show where the speaker changes.

import captions { Caption, Limits, Line, Video, Word, break_words, to_srt, to_webvtt }
import ./helpers/model { fits }
import ./helpers/samples { pal, quick_answers, say }
import ./helpers/scenes {
  Footage, Said, Settings, cuts_of, limits_of, long_scene, video_of, words_of,
}
import ./helpers/showings { showings, texts }

const dashes = Limits { has_dashes: true }

test "a caption with two speakers gets dashes, if they're asked for" {
  timed = break_words(quick_answers(), [], dashes, pal)
  expect to_srt(timed)
    == "1\n00:00:00,000 --> 00:00:01,320\n- Yes.\n- No.\n\n2\n00:00:05,000 --> 00:00:06,000\nWelcome.\n\n"
  expect not timed.any(c => c.is_too_fast or c.is_too_brief or c.is_too_wide or c.is_too_close)
  expect break_words(quick_answers(), video: pal)[0].text() == "Yes.\nNo."
}

test "a change of speaker between captions gets no dash" {
  expect showings(break_words(quick_answers(), [], Limits { ..dashes, max_lines: 1 }))
    == [("Yes.", 0s, 400ms, [:too_brief]), ("No.", 400ms, 1300ms, []), ("Welcome.", 5s, 6s, [])]
}

test "a speaker who comes back gets another dash" {
  words = [
    Word("Yes.", 0s, 200ms, "Ann"),
    Word("No.", 200ms, 400ms, "Bo"),
    Word("Yes!", 400ms, 600ms, "Ann"),
  ]

  expect showings(break_words(words, [], Limits { ..dashes, max_lines: 3 }))
    == [("- Yes.\n- No.\n- Yes!", 0s, 1100ms, [])]
}

test "a speaker's second line gets no dash" {
  words = [Word("Well?", 0s, 100ms, "Bo")]
    + say("We climbed the tower together, and there it was waiting.", from: 100ms, speaker: "Ann")
  limits = Limits { ..dashes, max_lines: 3 }
  lines: List<Text> = ["- Well?", "- We climbed the tower together,", "and there it was waiting."]
  expect showings(break_words(words, [], limits)) == [(lines.join("\n"), 0s, 4600ms, [])]
  expect break_words(words, [], limits)[0].lines.map(line => line.text()) == lines
}

test "a dash takes no time to read" {
  words = [Word("Yes.", 0s, 100ms, "Ann"), Word("No.", 100ms, 200ms, "Bo")]
  slow = Limits { characters_per_second: 8, linger: 0s }
  expect showings(break_words(words, [], Limits { ..slow, has_dashes: true }))
    == [("- Yes.\n- No.", 0s, 1s, [])]
  expect showings(break_words(words, [], slow)) == [("Yes.\nNo.", 0s, 1s, [])]
}

test "a line that begins with a hyphen gets a dash too" {
  words = [
    Word("R&D?", 0s, 200ms, "Ann"),
    Word("-5", 200ms, 500ms, "Bo"),
    Word("now.", 500ms, 800ms, "Bo"),
  ]

  timed = break_words(words, [], dashes)
  expect showings(break_words(words, [], dashes)) == [("- R&D?\n- -5 now.", 0s, 1300ms, [])]
  expect to_webvtt(timed) == "WEBVTT\n\n00:00:00.000 --> 00:00:01.300\n- R&amp;D?\n- -5 now.\n\n"
  expect timed[0].text(space: "") == "- R&D?\n- -5now."
}

test "a blank line gets a dash too" {
  words = [Word("", 0s, 200ms, "Ann"), Word("No.", 200ms, 500ms, "Bo")]
  expect to_srt(break_words(words, [], dashes)) == "1\n00:00:00,000 --> 00:00:01,000\n- \n- No.\n\n"
}

test "the breaks move if a line has no room for its dash" {
  words = say("Have you thought about closing?", pace: 200ms, speaker: "Ann")
    + say("Every day.", from: 1s, pace: 200ms, speaker: "Bo")
  expect texts(break_words(words, [], Limits { ..dashes, line_width: 33 }))
    == ["- Have you thought about closing?\n- Every day."]
  expect texts(break_words(words, [], Limits { ..dashes, line_width: 32 }))
    == ["Have you thought about closing?", "Every day."]
}

test "a word that only fits without a dash doesn't share a caption" {
  expect showings(break_words(quick_answers()[..2], [], Limits { ..dashes, line_width: 5 }))
    == [("Yes.", 0s, 400ms, [:too_brief]), ("No.", 400ms, 1300ms, [])]
}

test "a word that's too wide anyway gets its dash, and is flagged" {
  words = [Word("Absolutely.", 0s, 200ms, "Ann"), Word("No.", 200ms, 500ms, "Bo")]
  expect showings(break_words(words, [], Limits { ..dashes, line_width: 5 }))
    == [("- Absolutely.\n- No.", 0s, 1s, [:too_wide])]
}

test "dashes that fit change nothing else in a crowded scene" (
  script: List<Said>,
  cuts: List<u8>,
  settings: Settings,
) {
  expect_only_dashes(words_of(script), cuts_of(cuts), limits_of(settings), none)
}

test "dashes that fit change nothing else in a long video" (seed: u64, footage: Footage) {
  set_time_limit(120s)
  scene = long_scene(seed)
  expect_only_dashes(scene.words, scene.cuts, scene.limits, video_of(footage, scene.words))
}

fn expect_only_dashes(words: [Word], cuts: [Duration], limits: Limits, video: Video?) {
  plain = break_words(words, cuts, Limits { ..limits, has_dashes: false }, video)
  expect plain
    == break_words(words, cuts, Limits { ..limits, has_dashes: false, dash_width: 0 }, video)

  by_hand = plain.map(add_dashes)
  would_overflow = by_hand.any(caption => caption.lines.any(line => {
    fits(Line { ..line, has_dash: false }, limits) and not fits(line, limits)
  }))

  dashed = break_words(words, cuts, Limits { ..limits, has_dashes: true }, video)
  expect (dashed == by_hand) == not would_overflow
}

// What a subtitler would do.
fn add_dashes(caption: Caption) -> Caption {
  var lines = caption.lines
  for at in 1..lines.size {
    if lines[at].speaker != lines[at - 1].speaker {
      lines[0].has_dash = true
      lines[at].has_dash = true
    }
  }

  Caption { ..caption, lines }
}
