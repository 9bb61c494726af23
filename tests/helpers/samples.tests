// Transcripts for the tests.

import ../../src/transcript { Word }

pub const storm = "When the storm reached the island, the lamp had been dark for a week."

// Times a text's words one after another, with no pauses.
pub fn say(
  text: Str,
  from: Duration = 0s,
  pace: Duration = 400ms,
  speaker: Str = "",
) -> List<Word> {
  var words = List<Word>()
  for spelling in text.words() {
    start = from + pace * words.size
    words.push(Word(spelling, start, start + pace, speaker))
  }

  words
}
