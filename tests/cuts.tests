// Checks that a cut which a caption has to give up doesn't spoil the breaks.

import captions { Limits, Video, Word, break_words }
import ./helpers/samples { pal, say, storm }
import ./helpers/scenes { begins_sentence, interview }
import ./helpers/showings { showings }

const whole_storm = "When the storm reached the island,\nthe lamp had been dark for a week."

fn storm_and_reply(pace: Duration, reply_at: Duration) -> List<Word> {
  say(storm, 0s, pace, "Ann") + say("Are you sure about that?", reply_at, pace, "Bo")
}

test "a brisk sentence that can't wait for a cut stays whole" {
  expect showings(break_words(storm_and_reply(250ms, 4100ms), [200ms]))
    == [(whole_storm, 0s, 4_058_824us, []), ("Are you sure about that?", 4100ms, 5850ms, [])]
}

test "it stays whole if the reply comes sooner after it, with a video or without" {
  words = storm_and_reply(280ms, 4240ms)
  expect showings(break_words(words, [200ms]))
    == [(whole_storm, 0s, 4240ms, []), ("Are you sure about that?", 4240ms, 6140ms, [])]

  expect showings(break_words(words, [200ms], Limits {}, pal))
    == [(whole_storm, 0s, 4160ms, []), ("Are you sure about that?", 4240ms, 6160ms, [])]
}

test "a cut that would bring the next caption up too soon doesn't join two speakers" {
  words = say("No.", pace: 300ms, speaker: "Ann") + say("Not yet.", 800ms, 300ms, "Bo")
  expect showings(break_words(words, [550ms], Limits { snap: each(0s, 250ms) }))
    == [("No.", 0s, 800ms, []), ("Not yet.", 800ms, 1900ms, [])]
}

test "a sentence that can spare the time still waits for the cut" {
  expect showings(break_words(storm_and_reply(400ms, 7s), [200ms]))[0]
    == (whole_storm, 200ms, 6100ms, [])
}

test "a cut that no caption lands on leaves the captions as they are with no snap" (seed: u64) {
  set_time_limit(120s)
  words = interview(seed)
  video: Video? = if seed % 2 == 0 { Video { ..pal, length: 600s } } else { none }
  for at, word in words {
    if not begins_sentence(words, at) { continue }

    for offset in [-200ms, -80ms, 80ms, 200ms] {
      cut = 40ms * ((word.start + offset).ms() / 40)
      snapped = break_words(words, [cut], Limits {}, video)
      if snapped.any(caption => caption.start == cut) { continue }

      expect snapped == break_words(words, [cut], Limits { snap: 0s }, video)
    }
  }
}
