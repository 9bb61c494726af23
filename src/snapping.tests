import ../tests/helpers/samples { say }

test "the nearest word moves onto a cut, from either side" {
  expect all_cues(say("a b c"), [500ms], 250ms) == [0s, 500ms, 800ms]
  expect all_cues(say("a b c"), [610ms], 250ms) == [0s, 400ms, 610ms]
}

test "of two words that are as near and as good, the earlier moves" {
  expect all_cues(say("x y z"), [600ms], 250ms) == [0s, 600ms, 800ms]
}

test "the first word is preferred to any other, since it always begins a caption" {
  expect all_cues(say("Go. Now"), [240ms], 250ms) == [240ms, 400ms]
}

test "a word moves no further than the snap" {
  words = say("a b", from: 1s, pace: 1s)
  expect all_cues(words, [750ms, 2250ms], 250ms) == [750ms, 2250ms]
  expect all_cues(words, [749ms, 2251ms], 250ms) == [1s, 2s]
}

test "a word moves later only while it's still being said" {
  words = [Word("No!", 1s, 1150ms)]
  expect all_cues(words, [1149ms], 250ms) == [1149ms]
  expect all_cues(words, [1150ms], 250ms) == [1s]
}

test "a word that's over leaves the cut to the next one" {
  words = say("Go.") + say("I will", from: 400ms, pace: 100ms)
  expect all_cues(words, [550ms], 250ms) == [0s, 400ms, 550ms]
}

test "the start of a sentence is preferred to a nearer word" {
  words = say("Go.") + say("I will", from: 400ms, pace: 100ms)
  expect all_cues(words, [490ms], 250ms) == [0s, 490ms, 500ms]
}

test "a word doesn't overtake another to reach a cut" {
  expect all_cues(say("so we go. Now", pace: 200ms), [390ms], 250ms) == [0s, 200ms, 390ms, 600ms]
}

test "a word that's still being said doesn't overtake one that interrupts it" {
  words = [Word("So", 1s, 2s, "Ann"), Word("no", 1050ms, 1080ms, "Bo")]
  expect all_cues(words, [1100ms], 250ms) == [1s, 1050ms]
}

test "a word can move up to a tick before the next" {
  words = [Word("So", 1s, 2s), Word("no", 1050ms, 2s)]
  expect all_cues(words, [1049ms], 250ms) == [1049ms, 1050ms]
  expect all_cues(words, [1049001us], 250ms) == [1s, 1049001us]
}

test "of words that start together, only the first can move earlier, and the last later" {
  words = [Word("a", 1s, 2s), Word("b", 1s, 2s), Word("c", 1s, 2s)]
  expect all_cues(words, [900ms], 250ms) == [900ms, 1001ms, 1002ms]
  expect all_cues(words, [1100ms], 250ms) == [1s, 1001ms, 1100ms]
}

test "two words don't move onto cuts that are less than a tick apart" {
  words = say("a b", from: 1s)
  expect all_cues(words, [1199500us, 1200400us], 200ms) == [1199500us, 1400ms]
  expect all_cues(words, [1199500us, 1200500us], 200ms) == [1199500us, 1200500us]
}

test "a word that two cuts pick moves to the later one" {
  expect all_cues(say("a", from: 1s), [950ms, 1200ms], 250ms) == [1200ms]
  expect all_cues([Word("a", 1s, 1s)], [950ms, 1s], 250ms) == [1s]
}
