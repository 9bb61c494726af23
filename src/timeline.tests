import ../tests/helpers/samples { say }

fn start_and_end(
  words: [Word],
  first: Size,
  stop: Size,
  limits: Limits = Limits {},
) -> (Duration, Duration) {
  timing = Timeline(words, [], limits).timing(first, stop)
  (timing.start, timing.end)
}

test "a caption is up from its first word to its last" {
  expect start_and_end(say("a b c d"), 1, 3) == (400ms, 1200ms)
}

test "a caption lingers in a silence, until the next one at the latest" {
  expect start_and_end(say("a b c") + say("d", from: 9s), 0, 3) == (0s, 1700ms)
  expect start_and_end(say("a b c") + say("d", from: 1300ms), 0, 3) == (0s, 1300ms)
}

test "a brief word stays for the least duration" {
  expect start_and_end(say("No!", pace: 100ms), 0, 1) == (0s, 800ms)
}

test "fast speech takes as much of a silence as it needs to be read" {
  words = say("123456789 123456789 1234567890", pace: 100ms) + say("next", from: 9s)
  expect start_and_end(words, 0, 3, Limits { characters_per_second: 10 }) == (0s, 3s)
}

test "even an empty word that takes no time is shown" {
  expect start_and_end([Word("", 0s, 0s)], 0, 1, Limits { min_duration: 0s, linger: 0s })
    == (0s, 1ms)
}

test "a caption gives way to a speaker who interrupts" {
  expect start_and_end([Word("so", 0s, 2s, "Ann"), Word("no", 1s, 3s, "Bo")], 0, 1) == (0s, 1s)
}

test "a caption waits for a long word that ends after its last one" {
  expect start_and_end([Word("so", 0s, 5s), Word("no", 1s, 2s), Word("go", 5s, 6s)], 0, 2)
    == (0s, 5s)
}

test "words that start together come up a tick apart" {
  words = say("a b c", from: 1s, pace: 0s)
  expect start_and_end(words, 0, 1) == (1s, 1001ms)
    and start_and_end(words, 1, 2) == (1001ms, 1002ms)
}

// Whether a text is too fast for ten characters a second, if the next caption comes at `next`.
fn is_too_fast(text: Str, next: Duration, space_width: Size = 1) -> Bool {
  words = say(text, pace: next / text.words().count()) + say("next", from: next)
  timeline = Timeline(words, [], Limits { characters_per_second: 10, space_width })
  timeline.timing(0, words.size - 1).is_too_fast()
}

test "a caption at exactly the reading speed isn't too fast" {
  expect not is_too_fast("abcd efghi", 1s)
  expect is_too_fast("abcd efghi", 1s - 1us)
}

test "reading counts the characters that a viewer sees" {
  expect not is_too_fast("cafe\u{301}", 400ms)
  expect not is_too_fast("字幕 です", 400ms, space_width: 0)
  expect is_too_fast("字幕 です", 400ms)
}

// The end of a caption of all the words, and the number of cuts that it crosses.
fn ending(words: [Word], cuts: [Duration]) -> (Duration, Int) {
  timing = Timeline(words, cuts, Limits { characters_per_second: 10 }).timing(0, words.size)
  (timing.end, timing.cuts_crossed)
}

test "a caption doesn't linger past a cut" {
  expect ending(say("a b c"), [1500ms, 1300ms]) == (1300ms, 0)
  expect ending(say("a b c"), [0s, 1200ms]) == (1200ms, 0)
  expect ending(say("a b c"), [9s]) == (1700ms, 0)
}

test "a caption stays past a cut while it's said or read" {
  expect ending(say("a b c"), [700ms, 1100ms, 700ms]) == (1700ms, 2)
  expect ending(say("123456789 1234567890"), [1s]) == (2s, 1)
  expect ending(say("a"), [500ms]) == (900ms, 1)
}

test "a caption crosses the cuts that are given up" {
  timeline = Timeline(say("first second", pace: 1s), [150ms, 799ms], Limits {})
  timing = timeline.timing(0, 1, GivenUp { own: true, next: true })
  expect (timing.start, timing.end, timing.cuts_crossed) == (0s, 1s, 2)
}
