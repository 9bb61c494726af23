// Checks that a pause between two sentences favors a caption break there.

import captions { Word, break_words }
import ../src/samples { say }
import ./showings { shown }

fn whodunit(pause: Duration, speakers: [Text] = ["Ann", "Bo", "Cy"]) -> List<Word> {
  say("Who did it?", speaker: speakers[0])
    + say("The butler did.", from: 1200ms + pause, speaker: speakers[1])
    + say("I knew it.", from: 2400ms + pause, speaker: speakers[2])
}

test "an answer that follows a pause doesn't come up with its question" {
  expect shown(break_words(whodunit(600ms))) == [
    ("Who did it?", 0s, 1700ms, []),
    ("The butler did.", 1800ms, 3s, []),
    ("I knew it.", 3s, 4700ms, []),
  ]
}

test "sentences that have time get a caption each, after any pause" {
  speakers: List<Text> = each(["Ann", "Bo", "Cy"], ["Ann", "Ann", "Ann"])
  for pause_ms in 0..=2_000 by 10 {
    expect break_words(whodunit(1ms * pause_ms, speakers)).map(caption => caption.text())
      == ["Who did it?", "The butler did.", "I knew it."]
  }
}

test "an answer that would be too brief alone still shares a caption across a pause" {
  words = say("Who did it?", speaker: "Ann")
    + [Word("Me.", 1800ms, 2s, "Bo")]
    + say("I knew it all along, from the very first day that you came here.", 2s, speaker: "Cy")
  expect shown(break_words(words))[0] == ("Who did it?\nMe.", 0s, 2s, [])
}
