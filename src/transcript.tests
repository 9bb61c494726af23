import unicode

test "a word's width is measured in columns" {
  expect Word("café", 0s, 1s).width == 4
  expect Word("字幕", 0s, 1s).width == 4
}

test "words may overlap, tie, take no time or come before zero" {
  expect check_words([]) succeeds
  expect check_words([Word("a", -1s, 2s), Word("b", 1s, 1s), Word("c", 1s, 3s)]) succeeds
}

test "the first bad word is named" {
  good = Word("good", 1s, 2s)
  expect check_words([good, Word("b", 3s, 2s), Word("c", 0s, 1s)]) fails :ends_before_start(1)
  expect check_words([good, good, Word("c", 999ms, 3s)]) fails :out_of_order(2)
  expect check_words([good, Word("b", 2s, longest_time + 1us)]) fails :out_of_range(1)
  expect check_words([Word("a", -longest_time - 1us, 0s)]) fails :out_of_range(0)
  expect check_words([Word(each("a\nb", "a\r"), 0s, 1s)]) fails :has_line_break(0)
}

test "a transcript is refused at the word that makes it too long" {
  words = [Word("café", 0s, 1s), Word("", 1s, 2s), Word("ok", 2s, 3s)]
  expect check_words(words, most_bytes: 10) succeeds
  expect check_words(words, most_bytes: 9) fails :too_long(2)
  expect check_words(words, most_bytes: 6) fails :too_long(1)
}

test "a problem says which word to look at" {
  expect "{Problem.ends_before_start(3)}" == "the word at index 3 ends before it starts"
  expect "{Problem.out_of_order(3)}" == "the word at index 3 starts before the one ahead of it"
  expect "{Problem.out_of_range(3)}"
    == "the word at index 3 is timed more than 1,000 years from zero"
  expect "{Problem.has_line_break(3)}" == "the word at index 3 has a line break in it"
  expect "{Problem.too_long(3)}" == "the word at index 3 takes the transcript past 30 GB of text"
  expect "{Problem.before_video(3)}" == "the word at index 3 starts before the video does"
  expect "{Problem.after_video(3)}" == "the word at index 3 can't come up before the video ends"
}

test "a word that holds a line separator or a vertical tab is refused" {
  expect check_words([Word(each("a\u{2028}b", "a\u{b}b"), 0s, 1s)]) fails :has_line_break(0)
}

test "of all characters, just those that Unicode says end a line are refused" {
  for code in 0..=0x10ffff {
    c = Char.of(u32(code)) else continue
    ends_line = match unicode.category(c) {
      :line_separator | :paragraph_separator => true
      :control => c != '\t' and unicode.trim("{c}").is_empty()
      else => false
    }

    words = [Word("a{c}b", 0s, 1s)]
    if ends_line {
      expect check_words(words) fails :has_line_break(0)
    } else {
      expect check_words(words) succeeds
    }
  }
}
