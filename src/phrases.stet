// Reads from punctuation, small words and speakers how strongly two neighboring words are divided.

import unicode
import ./transcript { Word }

// The cases go from the worst place for a break to the best.
pub type Boundary =
  // The two belong together, as a title and a name do, or a word and a mark that's set apart. That
  // only makes it a poor place for a break. It's marks.stet that forbids one.
  | attached
  | after_lead_in
  | mid_phrase
  | before_opener
  | clause_end
  | sentence_end
  | new_speaker

// A period after one of these doesn't end a sentence.
const titles: List<Text> = ["Mr.", "Mrs.", "Ms.", "Dr.", "Prof."]

// A long sentence may have no punctuation to break at, so these English words stand in for it. Both
// kinds belong with the word after them, and an opener usually begins a phrase as well.
const lead_ins: Set<Text> = Set.of(["a", "an", "the", "my", "your", "our", "their", "i", "of"])

const openers: Set<Text> = Set.of([
  "and", "but", "or", "because", "although", "unless", "when", "while", "which", "if",
  "at", "for", "from", "in", "into", "to", "with",
])

// The boundary just before words[at]. The first word has a new speaker.
pub fn boundary_before(words: [Word], at: Size) -> Boundary {
  require at < words.size

  if is_new_speaker(words, at) { return :new_speaker }
  if is_joined_by_mark(words, at) { return :attached }

  var before = at - 1
  while is_trailing(words, before) { before -= 1 }
  boundary_between(spelling_at(words, before), spelling_at(words, at))
}

// Whether words[at] trails the word before it, or follows an opening mark that's set apart.
pub fn is_joined_by_mark(words: [Word], at: Size) -> Bool {
  require at < words.size

  if is_new_speaker(words, at) { return false }
  if is_trailing(words, at) { return true }

  var before = at - 1
  while unicode.trim(words[before].text).is_empty() {
    if is_new_speaker(words, before) { return false }
    before -= 1
  }

  unicode.trim(words[before].text).chars.all(is_opening_mark)
}

fn is_new_speaker(words: [Word], at: Size) -> Bool {
  at == 0 or words[at - 1].speaker != words[at].speaker
}

// Whether words[at] is only a blank, or marks that are set apart from the word before it.
pub fn is_trailing(words: [Word], at: Size) -> Bool {
  not is_new_speaker(words, at) and unicode.trim(words[at].text).chars.all(is_trailing_mark)
}

// A word's text, with any marks that trail it joined on.
fn spelling_at(words: [Word], at: Size) -> Text {
  var spelling = Text(unicode.trim(words[at].text))
  for next in at + 1..words.size {
    if not is_trailing(words, next) { break }
    spelling.add(unicode.trim(words[next].text))
  }

  spelling
}

fn boundary_between(spelling: Str, next: Str) -> Boundary {
  (_, bare) = unicode.split_prefix_where(spelling, unicode.is_punctuation_or_symbol)
  if is_title(bare, next) { return :attached }
  if bare.strip_suffix(".") is some(stem) and is_short_for_name(stem) {
    return boundary_by_words(stem, next)
  }

  (rest, _) = unicode.split_suffix_where(spelling, is_quote_or_closer)
  last = rest.chars.last() else return :mid_phrase
  if is_sentence_mark(last) {
    // A small letter shows that the sentence goes on, as it does after "etc." or a quoted question.
    goes_on = next.chars.first() is some(letter) and unicode.is_lower(letter)
    return if goes_on { :clause_end } else { :sentence_end }
  }

  if is_clause_mark(last) or rest.ends_with("--") { return :clause_end }
  boundary_by_words(bare, next)
}

// The boundary where no punctuation marks one.
fn boundary_by_words(word: Str, next: Str) -> Boundary {
  lowered = word.lower_ascii()
  if lead_ins.has(lowered) or openers.has(lowered) { return :after_lead_in }
  if openers.has(next.lower_ascii()) { :before_opener } else { :mid_phrase }
}

// "MS." can end a sentence, so a title in capitals counts only if the next word could be a name in
// capitals: it has no small letter from a to z, and isn't one ASCII character, as "I" is. A number
// passes that test too, so "MS." is a title before "20", though not before "5".
fn is_title(spelling: Str, next: Str) -> Bool {
  title = titles.first_where(each => each.equals_no_case_ascii(spelling)) else return false
  spelling == title
    or (spelling == title.upper_ascii() and next.size > 1 and next == next.upper_ascii())
}

// Whether a period after `stem` makes "St." or initials, which are more often in a name than at the
// end of a sentence. It's the other way around for "I.".
fn is_short_for_name(stem: Str) -> Bool {
  stem is "St" | "ST" or (stem != "I" and stem.split('.').all(is_one_capital))
}

// A capital may be followed by its accents. `unicode.is_upper` would take in numerals such as Ⅷ.
fn is_one_capital(text: Str) -> Bool {
  text.chars.first() is some(letter)
    and unicode.category(letter) is :uppercase_letter | :titlecase_letter
    and unicode.grapheme_count(text) == 1
}

fn is_sentence_mark(c: Char) -> Bool {
  c is '.' | '?' | '!' | '…' | '。' | '？' | '！' | '؟' | '۔' | '।' | '॥' | '։' | '።'
}

fn is_clause_mark(c: Char) -> Bool {
  c is ',' | ';' | ':' | '–' | '—' | '、' | '，' | '；' | '：' | '،' | '؛'
}

// Languages differ on which way a closing quotation mark faces, so any of them may end a word.
fn is_quote_or_closer(c: Char) -> Bool {
  c is '"' | '\''
    or unicode.category(c) is :initial_punctuation | :final_punctuation | :close_punctuation
}

fn is_opening_mark(c: Char) -> Bool {
  c is '¿' | '¡' or unicode.category(c) is :initial_punctuation | :open_punctuation
}

fn is_trailing_mark(c: Char) -> Bool {
  is_sentence_mark(c)
    or is_clause_mark(c)
    or unicode.category(c) is :final_punctuation | :close_punctuation
}
