import ./transcript { longest_time }

fn starts(words: [Word]) -> List<Duration> { share_time(words).map(word => word.start) }

test "a share goes by the characters that a viewer sees, plus one" {
  words = ["cafe\u{301}", "", "字幕", "a"].map(text => Word(text, 1s, 2100ms))
  expect starts(words) == [1s, 1500ms, 1600ms, 1900ms]
}

test "it's the delay that's rounded down, and not the time" {
  words = ["a", "b", "c"].map(text => Word(text, -1500us, 500us))
  expect starts(words) == [-1500us, -1500us, -500us]
}

test "the time isn't rounded before it's shared" {
  expect starts([Word("abc", 0s, 1250us), Word("", 0s, 1250us)]) == [0s, 1ms]
}

test "words that start a microsecond apart share nothing" {
  expect starts([Word("a", 0s, 1s), Word("b", 1us, 1s)]) == [0s, 1us]
}

test "the longest time can be shared with a long word" {
  words = List.filled(2, Word("a".repeat(1_000), -longest_time, longest_time))
  expect starts(words) == [-longest_time, 0s]
}
