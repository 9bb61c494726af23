fn between(before: Str, after: Str) -> Boundary {
  boundary_before([Word(before, 0s, 1s), Word(after, 1s, 2s)], 1)
}

test between {
  "black", "cat"     => :mid_phrase
  "The", "cat"       => :after_lead_in
  "and", "if"        => :after_lead_in
  "cats", "and"      => :before_opener
  "for.", "Then"     => :sentence_end
  "3.5", "Volts"     => :mid_phrase
  "dogs'", "bowls"   => :mid_phrase
  "", "Then"         => :mid_phrase
  "well,", "I"       => :clause_end
  "but—", "I"        => :clause_end
  "but--", "I"       => :clause_end
  "etc.", "and"      => :clause_end
  "では、", "次"     => :clause_end
  "over.", "Then"    => :sentence_end
  " over. ", " Then" => :sentence_end
  "over?\")", "Then" => :sentence_end
  "vorbei.“", "Dann" => :sentence_end
  "です。」", "次"   => :sentence_end
  "Dr.", "Lee"       => :attached
  "MS.", "Then"      => :sentence_end
  "MS.", "I"         => :sentence_end
  "ms.", "Then"      => :sentence_end
  "quoi", "?"        => :attached
  "fini.", "»"       => :attached
}

test "a new speaker outranks any punctuation" {
  expect boundary_before([Word("Dr.", 0s, 1s, "Ann"), Word("Lee", 1s, 2s, "Bo")], 1) == :new_speaker
}

test "a word is read with its marks, on either side of a boundary" {
  words = ["asked", "for", ".", "»", "Then"].map(text => Word(text, 0s, 0s))
  expect [1, 2, 3, 4].map(at => boundary_before(words, at))
    == [:mid_phrase, :attached, :attached, :sentence_end]
}

test "a mark isn't read as part of another speaker's word" {
  words = [Word("over.", 0s, 1s, "Ann"), Word(")", 1s, 1s, "Bo"), Word("Then", 1s, 2s, "Bo")]
  expect boundary_before(words, 2) == :mid_phrase
}

// Every word that the module knows, and some that it doesn't.
fn spellings() -> List<Text> {
  titles + lead_ins.keys() + openers.keys() + ["cat", "well,", "over.", "quoi?", "です。"]
}

const opening_marks: List<Text> = [
  "\"", "'", "“", "‘", "„", "«", "(", "[", "「", "¿", "-", "—", "(\"",
]

test "the marks that open a word don't change the boundary after it" {
  next = each("Lee", "and")
  for spelling in spellings() {
    for mark in opening_marks {
      expect between(mark + spelling, next) == between(spelling, next)
    }
  }
}

test "a word keeps its boundary in a transcript that's all capitals" {
  for spelling in spellings() {
    expect between(spelling.upper_ascii(), "LEE") == between(spelling, "Lee")
  }
}
