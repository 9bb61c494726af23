// Captions a short scene, and prints each caption with its times.

import captions { Limits, Word }

// A real program would get its times from a speech recognizer. These go by each word's length.
fn say(edit words: List<Word>, speaker: Str, from: Duration, per_letter: Duration, text: Str) {
  var start = from
  for spelling in text.words() {
    end = start + per_letter * (spelling.size + 1)
    words.push(Word(spelling, start, end, speaker))
    start = end
  }
}

fn scene() -> List<Word> {
  var words = List<Word>()
  say(
    edit words,
    "Keeper",
    1s,
    65ms,
    "When the storm reached the island, the lamp had been dark for a week.",
  )
  say(
    edit words,
    "Keeper",
    5800ms,
    65ms,
    "I climbed the tower with a can of oil in one hand and a box of wet matches in the other.",
  )
  say(edit words, "Child", 12500ms, 60ms, "Alone?")
  say(edit words, "Keeper", 12950ms, 60ms, "Dr. Lee came too.")
  say(
    edit words,
    "Radio",
    16s,
    40ms,
    "Gale warning for all northern waters, increasing severe gale nine later.",
  )
  say(
    edit words,
    "Keeper",
    19s,
    70ms,
    "Turn that thing off, and I'll tell you what we saw from the top.",
  )
  words
}

fn main() {
  cuts = [3200ms, 11900ms, 15900ms]
  for caption in captions.break_words(scene(), cuts, Limits { line_width: 40 }) {
    fast = if caption.is_too_fast { " (too fast)" } else { "" }
    brief = if caption.is_too_brief { " (too brief)" } else { "" }
    Console.print("{caption.start} to {caption.end}{fast}{brief}")
    for line in caption.lines { Console.print("  {line.speaker.pad_end(6)} | {line.text()}") }
  }
}
