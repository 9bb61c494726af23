// Checks that a pause favors a break, above all between two sentences.

import captions { Limits, Line, Video, Word, break_words }
import ../src/sharing { share_time }
import ../src/timeline { Timeline }
import ./helpers/model { fits, words_in }
import ./helpers/samples { say }
import ./helpers/scenes {
  Footage, Said, Settings, begins_sentence, interview, limits_of, long_scene, video_of, words_of,
}
import ./helpers/showings { showings, texts }

test "with no punctuation, the break falls at a pause" {
  words = say("aa bb") + say("cc dd ee ff", from: 1200ms)
  expect texts(break_words(words, [], Limits { line_width: 14, max_lines: 1 }))
    == ["aa bb", "cc dd ee ff"]
}

test "with no punctuation, a line breaks at a pause too" {
  words = say("aa bb") + say("cc dd ee ff", from: 1s)
  expect texts(break_words(words, [], Limits { line_width: 14 })) == ["aa bb\ncc dd ee ff"]
}

test "a caption doesn't stay up through a long silence" {
  expect texts(break_words(say("and the winner is") + say("nobody", from: 4s)))
    == ["and the winner is", "nobody"]
}

fn whodunit(pause: Duration, speakers: [Text] = ["Ann", "Bo", "Cy"]) -> List<Word> {
  say("Who did it?", speaker: speakers[0])
    + say("The butler did.", from: 1200ms + pause, speaker: speakers[1])
    + say("I knew it.", from: 2400ms + pause, speaker: speakers[2])
}

test "an answer that follows a pause doesn't come up with its question" {
  expect showings(break_words(whodunit(600ms))) == [
    ("Who did it?", 0s, 1700ms, []),
    ("The butler did.", 1800ms, 3s, []),
    ("I knew it.", 3s, 4700ms, []),
  ]
}

test "sentences that have time get a caption each, after any pause" {
  speakers: List<Text> = each(["Ann", "Bo", "Cy"], ["Ann", "Ann", "Ann"])
  for pause_ms in 0..=2_000 by 10 {
    expect texts(break_words(whodunit(1ms * pause_ms, speakers)))
      == ["Who did it?", "The butler did.", "I knew it."]
  }
}

test "an answer that would be too brief alone still shares a caption across a pause" {
  words = say("Who did it?", speaker: "Ann")
    + [Word("Me.", 1800ms, 2s, "Bo")]
    + say("I knew it all along, from the very first day that you came here.", 2s, speaker: "Cy")
  expect showings(break_words(words))[0] == ("Who did it?\nMe.", 0s, 2s, [])
}

test "in an interview, a caption runs across a pause only if words need the time" (
  seed: u64,
  footage: Footage,
) {
  words = interview(seed)
  expect_breaks_at_pauses(words, Limits {}, none)
  expect_breaks_at_pauses(words, long_scene(seed).limits, video_of(footage, words))
}

test "in a crowded scene, a caption runs across a pause only if words need the time" (
  script: List<Said>,
  settings: Settings,
) {
  expect_breaks_at_pauses(words_of(script), limits_of(settings), none)
}

test "a wide space is no reason to run across a pause" {
  words = say("Me.", pace: 1s) + say("Me.", from: 1100ms, pace: 1s)
  expect_breaks_at_pauses(words, Limits { space_width: each(0..=42) }, none)
}

test "a caption runs across a pause if a brief reply needs it, and a dash wouldn't fit after it" {
  words = [
    Word("So.", 0s, 400ms, "Ann"),
    Word("Never.", 800ms, 1600ms, "Ann"),
    Word("Oh.", 1600ms, 1700ms, "Bo"),
    Word("Enough", 1700ms, 3s, "Cy"),
  ]

  limits = Limits { max_lines: 3, line_width: 6, has_dashes: true }
  expect showings(break_words(words, [], limits))[0] == ("- So.\nNever.\n- Oh.", 0s, 1700ms, [])
  expect_breaks_at_pauses(words, limits, none)
}

// This holds of every pause, so making one longer can't take its break away for any other reason.
fn expect_breaks_at_pauses(said: [Word], limits: Limits, video: Video?) {
  words = share_time(said)
  timeline = Timeline(words, [], limits, video)

  var first = 0
  for caption in break_words(said, [], limits, video) {
    stop = first + words_in(caption).size
    var line_stop = first
    for line in caption.lines {
      line_stop += line.words.size
      for at in max(line_stop - line.words.size, first + 1)..line_stop {
        if not (begins_sentence(words, at) and words[at - 1].end < words[at].start) { continue }

        // A break here would put a dash on the rest of the line, if another speaker follows. With
        // no room for one, it takes a break before that speaker too.
        var bounds: List<Int> = [first, at, stop]
        rest = Line { speaker: line.speaker, words: words[at..line_stop] }
        if fits(rest, limits)
            and not fits(Line { ..rest, has_dash: limits.has_dashes }, limits)
            and words[at..stop].find_where(word => word.speaker != line.speaker) is some(change) {
          bounds.insert(2, at + change)
        }

        expect any n in 1..bounds.size { is_short_of_time(timeline, bounds[n - 1], bounds[n]) }
      }
    }

    first = stop
  }
}

fn is_short_of_time(timeline: Timeline, first: Size, stop: Size) -> Bool {
  timing = timeline.timing(first, stop)
  timing.is_too_fast() or timing.duration() < timeline.limits.min_duration
}
