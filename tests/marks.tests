// Checks that a mark that's set apart stays on its word's line.

import captions { Limits, Line, Video, Word, break_words }
import ./helpers/model { fits, shared_starts }
import ./helpers/samples { pal, say, wide_lines }
import ./helpers/scenes { Closing, Footage, Opening, Settings, cuts_of, limits_of, video_of }
import ./helpers/showings { showings, texts, word_counts }

test "a sentence still ends a caption if its closing quotation mark is set apart" {
  words = say("« C'est fini. » Nous avons marché longtemps le long de la côte sans rien trouver.")
  expect texts(break_words(words))[0] == "« C'est fini. »"
}

test "a sentence still ends a caption if a blank word follows it" {
  rest = say("We walked for miles along the shore and found nothing at all.", from: 2400ms)
  words = say("The tide was out that day.") + [Word("", 2400ms, 2400ms)] + rest
  expect texts(break_words(words))[0] == "The tide was out that day. "
}

test "a line doesn't end with an opening mark that's set apart" {
  words = say("Il répète le mot « liberté » sans fin.")
  expect texts(break_words(words, [], Limits { line_width: 24 }))
    == ["Il répète le mot\n« liberté » sans fin."]
}

fn question(mark: Word) -> List<Word> { say("Are you sure about that one") + [mark] }

test "a closing mark that's timed with the next word stays with its own" {
  expect showings(break_words(question(Word("?", 3600ms, 3600ms)) + say("Yes I am.", from: 3600ms)))
    == [("Are you sure about that one ?", 0s, 3601ms, []), ("Yes I am.", 3601ms, 5300ms, [])]
}

test "a late closing mark isn't a caption by itself" {
  expect showings(break_words(question(Word("?", 3900ms, 3980ms)) + say("Yes I am.", from: 6s)))
    == [("Are you sure about that one ?", 0s, 4480ms, []), ("Yes I am.", 6s, 7700ms, [])]
}

test "an early opening mark isn't a caption by itself" {
  expect showings(break_words([Word("«", 0s, 0s)] + say("Bonjour tout le monde.", from: 1500ms)))
    == [("« Bonjour tout le monde.", 0s, 3600ms, [])]
}

test "the span can force a mark from its word" {
  expect showings(break_words(question(Word("?", 9s, 9080ms))))
    == [("Are you sure about that one", 0s, 2900ms, []), ("?", 9s, 9800ms, [])]
}

test "a sentence is split, if only its last word is within the span of its mark" {
  expect texts(break_words(question(Word("?", 8s, 8s)))) == ["Are you sure about that", "one ?"]
}

test "the width or a new speaker can force a mark from its word" {
  words = [Word("one", 0s, 1s, "Ann"), Word("?", 3s, 4s, "Ann")]
  expect texts(break_words(words, [], Limits { line_width: 5 })) == ["one ?"]
  expect texts(break_words(words, [], Limits { line_width: 4 })) == ["one", "?"]
  expect texts(break_words([words[0], Word("?", 3s, 4s, "Bo")])) == ["one", "?"]
}

test "the limit of 200 words can force a mark from its word" {
  expect word_counts(break_words(say("la" + " ?".repeat(200)), [], wide_lines)) == [200, 1]
}

test "a mark that's out of reach doesn't take a nearer one with it" {
  expect texts(break_words([Word("Oui", 0s, 1s), Word("?", 5s, 5s), Word("»", 7s, 7s)]))
    == ["Oui ?", "»"]
  expect texts(break_words([Word("(", 0s, 0s), Word("«", 2s, 2s), Word("Oui", 7s, 8s)]))
    == ["(", "« Oui"]
}

test "a caption doesn't stay up through a long silence for having a mark after it" {
  words = say("and the winner is") + [Word(",", 4s, 4s)] + say("nobody", from: 4s)
  expect texts(break_words(words)) == ["and the winner is ,", "nobody"]
}

test "a long pause can still part a title from its name" {
  expect texts(break_words(say("We asked Dr.") + say("Lee to come by.", from: 4s)))
    == ["We asked Dr.", "Lee to come by."]
}

test "a blank word that fills a silence keeps its caption up" {
  words = [Word("Hello.", 0s, 400ms), Word("", 400ms, 60s), Word("Bye.", 60s, 60_400ms)]
  expect showings(break_words(words)) == [("Hello. ", 0s, 60s, []), ("Bye.", 60s, 60_900ms, [])]
}

test "a mark at the very end of a video is refused, like any other word" {
  apart = say("Good night", from: 59_200ms) + [Word(".", 60s, 60s)]
  expect break_words(apart, video: pal) fails :after_video(2)
  expect showings(break_words(say("Good night.", from: 59_200ms), video: pal))
    == [("Good night.", 59_200ms, 60s, [])]
}

test "a mark with no speaker is taken for another person's" {
  words = say("Are you sure about that", speaker: "Ann")
    + [Word("?", 2s, 2s)]
    + say("Yes I am.", from: 2s, speaker: "Bo")
  expect showings(break_words(words, [], Limits { has_dashes: true }))
    == [("- Are you sure about that\n- ?", 0s, 2001ms, []), ("Yes I am.", 2001ms, 3700ms, [])]
}

table Stem | text: Str {
  short    | "a"
  name     | "Lee"
  title    | "Dr."
  long     | "extraordinary"
}

// Each piece comes so many quarters of a second after the one before it starts.
type Wait = Int where 0 <= it <= 12
type Few<T> = List<T> where it.size <= 3

data Marked {
  openings: Few<(Opening, Wait)>,
  stem: (Stem, Wait),
  closings: Few<(Closing, Wait)>,
  is_guest: Bool,
}

test "no pause, cut or hurry parts a mark from its word, if the limits let them share a line" (
  script: List<Marked>,
  cuts: List<u8>,
  settings: Settings,
  footage: Footage?,
) {
  var words = List<Word>(), start = 0s, groups = List<(Int, Int, Int)>()
  for marked in script {
    pieces = marked.openings.map(((mark, wait)) => (mark.text, wait))
      + [(marked.stem.0.text, marked.stem.1)]
      + marked.closings.map(((mark, wait)) => (mark.text, wait))
    groups.push((words.size, words.size + marked.openings.size, words.size + pieces.size))
    for (text, wait) in pieces {
      start += 250ms * wait
      words.push(Word(text, start, start + 200ms, if marked.is_guest { "guest" } else { "host" }))
    }
  }

  video: Video? = footage.map(some_footage => video_of(some_footage, words))
  starts = shared_starts(words)
  for limits in [Limits {}, limits_of(settings)] {
    var line_of = List<Int>()
    for caption in break_words(words, cuts_of(cuts), limits, video) {
      for line in caption.lines { line_of.grow_by(line.words.size, line_of.size) }
    }

    // A closing mark stays if it fits, and an opening one if it fits along with those.
    for (first, stem, stop) in groups {
      var last = stem
      for at in stem + 1..stop {
        if fit_on_a_line(words, starts, stem, at, limits) { last = at }
      }

      expect line_of[last] == line_of[stem]
      for at in first..stem {
        if fit_on_a_line(words, starts, at, last, limits) { expect line_of[at] == line_of[stem] }
      }
    }
  }
}

fn fit_on_a_line(words: [Word], starts: [Duration], first: Int, last: Int, limits: Limits) -> Bool {
  fits(Line { speaker: "", words: words[first..=last] }, limits)
    and starts[last] - starts[first] <= limits.max_span
}
