import ../tests/helpers/scenes { Closing, Opening }

// What a caption costs if it takes two seconds to read.
fn cost_if_shown_for(duration: Duration) -> Int {
  timing = Timing { start: 0s, end: duration, characters: 34, reading_time: 2s, cuts_crossed: 0 }
  caption_cost(timing, Limits {})
}

test "two captions share a shortage of time, so that neither is very rushed" {
  expect 2 * cost_if_shown_for(1400ms) < cost_if_shown_for(1900ms) + cost_if_shown_for(900ms)
}

table Stem | text: Str {
  plain    | "cat"
  name     | "Lee"
  article  | "the"
  opener   | "and"
  title    | "Dr"
  initials | "U.S"
}

data Marked { openings: List<Opening>, stem: Stem, closings: List<Closing>, is_guest: Bool }

test "setting a word's marks apart only adds gaps that hold together" (script: List<Marked>) {
  var whole = List<Word>(), apart = List<Word>(), last_pieces = Set<Int>()
  for word in script {
    speaker = if word.is_guest { "guest" } else { "host" }
    pieces =
      word.openings.map(mark => mark.text) + [word.stem.text] + word.closings.map(mark => mark.text)
    whole.push(Word(pieces.map(piece => piece.trim()).join(""), 0s, 0s, speaker))
    for piece in pieces { apart.push(Word(piece, 0s, 0s, speaker)) }
    last_pieces.add(apart.size - 1)
  }

  var between_words = List<Gap>()
  for at, gap in gaps_after(apart, Limits {}) {
    if last_pieces.has(at) {
      between_words.push(gap)
    } else {
      expect gap == Gap { ..gap_at(:attached), is_held: gap.is_held }
    }
  }

  expect between_words == gaps_after(whole, Limits {})
}

test "after a pause, two sentences cost less as two captions than as one, at any widths" {
  for line_width in 1..=60 {
    for space_width in 0..=line_width {
      limits = Limits { line_width, space_width }
      gap = gap_with(1us, 0s, :sentence_end, limits)
      expect each_caption + gap.caption_break < gap.line_break
      for a in 0..=line_width - space_width {
        for b in 0..=line_width - space_width - a {
          expect each_caption + gap.caption_break + line_cost(a, limits) + line_cost(b, limits)
            < gap.no_break + line_cost(a + space_width + b, limits)
        }
      }
    }
  }
}
