// Shares out the time of words that start together, so that each of them can be seen.

import unicode
import ./transcript { Word, is_transcript }

// Returns the words with each one's start moved to where its share begins.
pub fn share_time(words: [Word]) -> List<Word> {
  proved require is_transcript(words)

  var timed = copy words, first = 0
  while first < words.size {
    stop = end_of_tie(words, first)
    for n, delay in delays_of(words[first..stop], time_to_share(words, first, stop)) {
      timed[first + n].start += delay
    }

    first = stop
  }

  timed
}

// The index just past the words that start with words[first].
fn end_of_tie(words: [Word], first: Size) -> Size {
  var stop = first + 1
  while stop < words.size and words[stop].start == words[first].start { stop += 1 }
  stop
}

// It runs until one of the tied words ends, or the next word starts.
fn time_to_share(words: [Word], first: Size, stop: Size) -> Duration {
  var until = words[first].end
  for word in words[first..stop] { until = min(until, word.end) }
  if words.get(stop) is some(next) { until = min(until, next.start) }
  until - words[first].start
}

// How long each word waits for its share of `time`.
fn delays_of(tied: [Word], time: Duration) -> List<Duration> {
  all_parts = tied.sum(word => parts_of(word))

  var delays = List<Duration>(), parts_ahead = 0
  for word in tied {
    delays.push(1ms * Int(i128(time.micros()) * parts_ahead / all_parts / 1_000))
    parts_ahead += parts_of(word)
  }

  delays
}

fn parts_of(word: Word) -> Int { unicode.grapheme_count(word.text) + 1 }
