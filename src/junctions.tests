import ../tests/helpers/scenes { Closing, Opening }

table Stem | text: Str {
  plain    | "cat"
  name     | "Lee"
  article  | "the"
  opener   | "and"
  title    | "Dr"
  initials | "U.S"
}

data Marked { openings: List<Opening>, stem: Stem, closings: List<Closing>, is_guest: Bool }

test "setting a word's marks apart only adds junctions that are attached" (script: List<Marked>) {
  var whole = List<Word>(), apart = List<Word>(), last_pieces = Set<Int>()
  for word in script {
    speaker = if word.is_guest { "guest" } else { "host" }
    pieces =
      word.openings.map(mark => mark.text) + [word.stem.text] + word.closings.map(mark => mark.text)
    whole.push(Word(pieces.map(piece => piece.trim()).join(""), 0s, 0s, speaker))
    for piece in pieces { apart.push(Word(piece, 0s, 0s, speaker)) }
    last_pieces.add(apart.size - 1)
  }

  var between_words = List<Junction>()
  for at, junction in junctions_after(apart, Limits {}) {
    if last_pieces.has(at) {
      between_words.push(junction)
    } else {
      expect junction.costs == break_costs(:attached, 0s, 0s, Limits {})
    }
  }

  expect between_words == junctions_after(whole, Limits {})
}
