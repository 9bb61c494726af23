// Checks that captions change on cuts, and give up those that take time which they need.

import captions { Limits, Positive, Video, Word, break_words, to_srt, to_webvtt }
import ./helpers/samples { pal, say, storm }
import ./helpers/scenes { Said, begins_sentence, cuts_of, interview, words_of }
import ./helpers/showings { showings, texts }

test "a cut breaks a caption that would otherwise be whole" {
  words = say("We went upstairs, and there it was.")
  expect texts(break_words(words)) == ["We went upstairs, and there it was."]
  expect break_words(words, [1200ms]).map(caption => (caption.text(), caption.start))
    == [("We went upstairs,", 0s), ("and there it was.", 1200ms)]
}

test "a cut doesn't strand one word of a phrase" {
  expect break_words(say("We went up the stairs."), [400ms]).size == 1
}

test "captions change exactly on a cut that's close to their break" {
  cut = each(1100ms, 1300ms)
  captions = break_words(say("We went upstairs, and there it was."), [cut])
  expect captions.map(caption => (caption.start, caption.end)) == [(0s, cut), (cut, 3300ms)]
}

test "a caption doesn't wait for a cut that comes after its word" {
  captions = break_words([Word("No!", 1s, 1150ms)], [1240ms])
  expect captions.map(caption => (caption.start, caption.end)) == [(1s, 1800ms)]
}

test "a cut before zero makes a caption that no file takes, unless there's a video" {
  words = say("Hello there.", from: 100ms)
  early = break_words(words, [-100ms])
  expect showings(early) == [("Hello there.", -100ms, 1400ms, [])]
  expect to_srt(early) fails :negative_time(0)
  expect to_webvtt(early) fails :negative_time(0)

  framed = break_words(words, [-100ms], video: pal)
  expect showings(framed) == [("Hello there.", 80ms, 1400ms, [])]
  expect to_srt(framed) == "1\n00:00:00,080 --> 00:00:01,400\nHello there.\n\n"
  expect to_webvtt(framed) == "WEBVTT\n\n00:00:00.080 --> 00:00:01.400\nHello there.\n\n"
}

// Bo answers at `next`. With one line to a caption, he can't share Ann's.
fn first_caption(
  ann: [Word],
  next: Duration,
  cuts: [Duration],
  max_lines: Positive = 1,
) -> (Duration, Duration, Bool) {
  reply = "Well, you never asked, did you, in all the years that we lived in that house."
  bo = say(reply, from: next, pace: 350ms, speaker: "Bo")
  caption = break_words(ann + bo, cuts, Limits { max_lines })[0]
  (caption.start, caption.end, caption.is_too_fast)
}

test "a cut doesn't take the time that a caption needs to be read" {
  ann = say("Nobody ever told me anything.", pace: 300ms, speaker: "Ann")
  expect first_caption(ann, 1800ms, [each(240ms, 1600ms)]) == (0s, 1800ms, false)
}

test "a cut doesn't take a caption below the least duration" {
  ann = say("No.", speaker: "Ann")
  expect first_caption(ann, 850ms, [each(200ms, 600ms)]) == (0s, 850ms, false)
}

test "a caption that's short of time takes in more words, if it can then keep its cut" {
  ann = say("Nobody ever told me anything.", pace: 300ms, speaker: "Ann")
  expect first_caption(ann, 1800ms, [240ms], max_lines: 2) == (240ms, 3900ms, false)
  expect first_caption(say("No.", speaker: "Ann"), 850ms, [200ms], max_lines: 2)
    == (200ms, 2950ms, false)
}

test "a caption that's short of time keeps its other cut, if giving up the first is enough" {
  ann = say("Nobody ever told me anything.", pace: 300ms, speaker: "Ann")
  expect first_caption(ann, 2s, [200ms, 1800ms]) == (0s, 1800ms, false)
  expect first_caption(ann, 2s, [94ms, 1800ms]) == (94ms, 1800ms, false)
}

const whole_storm = "When the storm reached the island,\nthe lamp had been dark for a week."

fn storm_and_reply(pace: Duration, reply_at: Duration) -> List<Word> {
  say(storm, 0s, pace, "Ann") + say("Are you sure about that?", reply_at, pace, "Bo")
}

test "a brisk sentence that can't wait for a cut stays whole" {
  expect showings(break_words(storm_and_reply(250ms, 4100ms), [200ms]))
    == [(whole_storm, 0s, 4_058_824us, []), ("Are you sure about that?", 4100ms, 5850ms, [])]
}

test "it stays whole if the reply comes sooner after it, with a video or without" {
  words = storm_and_reply(280ms, 4240ms)
  expect showings(break_words(words, [200ms]))
    == [(whole_storm, 0s, 4240ms, []), ("Are you sure about that?", 4240ms, 6140ms, [])]

  expect showings(break_words(words, [200ms], Limits {}, pal))
    == [(whole_storm, 0s, 4160ms, []), ("Are you sure about that?", 4240ms, 6160ms, [])]
}

test "a cut that would bring the next caption up too soon doesn't join two speakers" {
  words = say("No.", pace: 300ms, speaker: "Ann") + say("Not yet.", 800ms, 300ms, "Bo")
  expect showings(break_words(words, [550ms], Limits { snap: each(0s, 250ms) }))
    == [("No.", 0s, 800ms, []), ("Not yet.", 800ms, 1900ms, [])]
}

test "a sentence that can spare the time still waits for the cut" {
  expect showings(break_words(storm_and_reply(400ms, 7s), [200ms]))[0]
    == (whole_storm, 200ms, 6100ms, [])
}

test "a cut that no caption lands on leaves the captions as they are with no snap" (seed: u64) {
  set_time_limit(120s)
  words = interview(seed)
  video: Video? = if seed % 2 == 0 { Video { ..pal, length: 600s } } else { none }
  for at, word in words {
    if not begins_sentence(words, at) { continue }

    for offset in [-200ms, -80ms, 80ms, 200ms] {
      cut = 40ms * ((word.start + offset).ms() / 40)
      snapped = break_words(words, [cut], Limits {}, video)
      if snapped.any(caption => caption.start == cut) { continue }

      expect snapped == break_words(words, [cut], Limits { snap: 0s }, video)
    }
  }
}

test "the order of the cuts doesn't matter" (script: List<Said>, cuts: List<u8>) {
  words = words_of(script)
  expect break_words(words, cuts_of(cuts)) == break_words(words, cuts_of(cuts.reversed() + cuts))
}
