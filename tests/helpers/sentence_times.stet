// This isn't a .tests file, since the script in test/ couldn't import one.

import captions { Word }

// Gives each word the times of its whole sentence.
pub fn timed_by_sentence(words: [Word]) -> List<Word> {
  var timed = List<Word>()
  for at, last in words {
    if not last.text.ends_with(".") and at + 1 < words.size { continue }

    sentence = words[timed.size..=at]
    for word in sentence {
      timed.push(Word { ..word, start: sentence[0].start, end: last.end })
    }
  }

  timed
}
