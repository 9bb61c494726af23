fn between(before: Str, after: Str) -> Boundary {
  boundary_before([Word(before, 0s, 1s), Word(after, 1s, 2s)], 1)
}

test between {
  "black", "cat"     => :mid_phrase
  "The", "cat"       => :after_lead_in
  "and", "if"        => :after_lead_in
  "cats", "and"      => :before_opener
  "for.", "Then"     => :sentence_end
  "3.5", "Volts"     => :mid_phrase
  "dogs'", "bowls"   => :mid_phrase
  "", "Then"         => :mid_phrase
  "well,", "I"       => :clause_end
  "but—", "I"        => :clause_end
  "but--", "I"       => :clause_end
  "etc.", "and"      => :clause_end
  "では、", "次"     => :clause_end
  "over.", "Then"    => :sentence_end
  " over. ", " Then" => :sentence_end
  "over?\")", "Then" => :sentence_end
  "vorbei.“", "Dann" => :sentence_end
  "です。」", "次"   => :sentence_end
  "Dr.", "Lee"       => :attached
  "MS.", "Then"      => :sentence_end
  "MS.", "I"         => :sentence_end
  "ms.", "Then"      => :sentence_end
  "St.", "Louis"     => :mid_phrase
  "ST.", "Louis"     => :mid_phrase
  "U.S.", "and"      => :before_opener
  "A.", "Milne"      => :after_lead_in
  "st.", "Then"      => :sentence_end
  "1ST.", "Then"     => :sentence_end
  "USA.", "Then"     => :sentence_end
  "U.SA.", "Then"    => :sentence_end
  "Ph.D.", "Then"    => :sentence_end
  "I.", "Then"       => :sentence_end
  "“I.", "Then"      => :sentence_end
  "U.S.,", "then"    => :clause_end
  "U.S.”", "Then"    => :sentence_end
  "St.)", "Then"     => :sentence_end
  "J..", "Then"      => :sentence_end
  "quoi", "?"        => :attached
  "fini.", "»"       => :attached
}

test "a new speaker outranks any punctuation" {
  expect boundary_before([Word("Dr.", 0s, 1s, "Ann"), Word("Lee", 1s, 2s, "Bo")], 1) == :new_speaker
}

test "a word is read with its marks, on either side of a boundary" {
  words = ["asked", "for", ".", "»", "Then"].map(text => Word(text, 0s, 0s))
  expect [1, 2, 3, 4].map(at => boundary_before(words, at))
    == [:mid_phrase, :attached, :attached, :sentence_end]
}

test "a mark isn't read as part of another speaker's word" {
  words = [Word("over.", 0s, 1s, "Ann"), Word(")", 1s, 1s, "Bo"), Word("Then", 1s, 2s, "Bo")]
  expect boundary_before(words, 2) == :mid_phrase
}

// Every word that the module knows, and some that it doesn't.
fn spellings() -> List<Text> {
  others: List<Text> = ["cat", "well,", "over.", "quoi?", "です。", "St.", "U.S.", "I."]
  titles + lead_ins.keys() + openers.keys() + others
}

const opening_marks: List<Text> = [
  "\"", "'", "“", "‘", "„", "«", "(", "[", "「", "¿", "-", "—", "(\"",
]

test "the marks that open a word don't change the boundary after it" {
  next = each("Lee", "and")
  for spelling in spellings() {
    for mark in opening_marks {
      expect between(mark + spelling, next) == between(spelling, next)
    }
  }
}

test "a word keeps its boundary in a transcript that's all capitals" {
  for spelling in spellings() {
    expect between(spelling.upper_ascii(), "LEE") == between(spelling, "Lee")
  }
}

table Capital | text: Str {
  article     | "A"
  pronoun     | "I"
  plain       | "J"
  accented    | "É"
  combined    | "I\u{301}"
  greek       | "Ω"
  cyrillic    | "Ж"
}

test "the boundary after any initials is judged as if they had no last period" (
  first: Capital,
  rest: List<Capital>,
) {
  letters = ([first] + rest).map(letter => letter.text).join(".")
  for mark in opening_marks + [""] {
    expect between("{mark}{letters}.", "Lee")
      == if letters == "I" { :sentence_end } else { between(mark + letters, "Lee") }

    for next in ["and", "army"] {
      expect between("{mark}{letters}.", next)
        == if letters == "I" { :clause_end } else { between(mark + letters, next) }
    }
  }
}

test "of all characters, just the capital letters other than I are initials" {
  for code in 0..=0x10ffff {
    c = Char.of(u32(code)) else continue
    kind = unicode.category(c)
    if kind is :unassigned | :private_use { continue }

    is_initial = kind.label is "Lu" | "Lt" and c != 'I'
    expect (between("{c}.", "Lee") != :sentence_end) == is_initial
  }
}
