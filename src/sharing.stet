// Shares out the time of words that start together, so that each of them can be seen.

import unicode
import ./transcript { Word, is_transcript, longest_text, text_size }

// Returns the words with each one's start moved to where its share begins.
pub fn share_time(words: [Word]) -> List<Word> {
  proved require is_transcript(words)
  claim never panics
  claim terminates
  claim is_transcript(result) and differ_only_in_starts(result, words)
  claim every at in 0..words.size { is_harmless_start(words, at, result[at].start) }

  // Words that start together take their time in order, in proportion to their characters plus one.
  claim every first in 0..words.size {
    every stop in first + 1..=words.size {
      if is_tie(words, first, stop) { have_shares(result, words, first, stop) }
    }
  }

  var timed = copy words, first = 0
  while first < words.size {
    invariant first == 0 or first == words.size or words[first - 1].start < words[first].start
    invariant every at in first..words.size { timed[at].start == words[at].start }
    invariant every at in 0..first { is_harmless_start(words, at, timed[at].start) }
    invariant every at in 1..words.size { timed[at - 1].start <= timed[at].start }
    invariant every from in 0..first {
      every to in from + 1..=words.size {
        if is_tie(words, from, to) { to <= first and have_shares(timed, words, from, to) }
      }
    }

    decreases words.size - first

    stop = end_of_tie(words, first)
    delays = delays_of(words[first..stop], time_to_share(words, first, stop))
    spec before = timed
    for n, delay in delays {
      invariant every at in 0..words.size {
        timed[at].start
          == if first <= at < first + n {
            words[first].start + delays[at - first]
          } else {
            before[at].start
          }
      }

      timed[first + n].start += delay
    }

    first = stop
  }

  timed
}

// The index just past the words that start with words[first].
fn end_of_tie(words: [Word], first: Size) -> Size {
  proved require first < words.size
  claim first < result <= words.size
  claim every at in first..result { words[at].start == words[first].start }
  claim result == words.size or words[result].start != words[first].start

  var stop = first + 1
  while stop < words.size and words[stop].start == words[first].start { stop += 1 }
  stop
}

// It runs until one of the tied words ends, or the next word starts.
fn time_to_share(words: [Word], first: Size, stop: Size) -> Duration {
  proved require is_transcript(words) and is_tie(words, first, stop)
  claim 0s <= result and is_time_to_share(words, first, stop, result)

  var until = words[first].end
  for word in words[first..stop] { until = min(until, word.end) }
  if words.get(stop) is some(next) { until = min(until, next.start) }
  until - words[first].start
}

// How long each word waits for its share of `time`.
fn delays_of(tied: [Word], time: Duration) -> List<Duration> {
  proved require text_size(tied) <= longest_text and time >= 0s
  claim result.size == tied.size
  claim every at, delay in result { is_delay_for(tied, at, time, delay) }
  claim every delay in result { delay == 0s or 0s < delay < time }
  claim every at in 1..result.size { result[at - 1] <= result[at] }
  claim if tied.size > 0 { result[0] == 0s }

  all_parts = tied.sum(word => parts_of(word))

  var delays = List<Duration>(), parts_ahead = 0
  for at, word in tied {
    invariant delays.size == at and parts_ahead == parts_in(tied[..at])
    invariant every n, delay in delays { is_delay_for(tied, n, time, delay) }

    delays.push(1ms * Int(i128(time.micros()) * parts_ahead / all_parts / 1_000))
    parts_ahead += parts_of(word)
  }

  delays
}

fn parts_of(word: Word) -> Int { unicode.grapheme_count(word.text) + 1 }

pub spec fn differ_only_in_starts(timed: [Word], words: [Word]) -> Bool {
  timed.size == words.size
    and every at, word in words { timed[at] == Word { ..word, start: timed[at].start } }
}

// A word is delayed only if it starts with the one before it, and then only to a time when it's
// still being said, and no later word is due.
pub spec fn is_harmless_start(words: [Word], at: Int, start: Duration) -> Bool {
  0 <= at < words.size
    and (start == words[at].start
      or (at > 0
        and words[at - 1].start == words[at].start
        and words[at].start < start < words[at].end
        and every word in words { not (words[at].start < word.start <= start) }))
}

// Whether the words from `first` up to `stop` are all those that start at some one time.
spec fn is_tie(words: [Word], first: Int, stop: Int) -> Bool {
  0 <= first < stop <= words.size
    and (every at in first..stop { words[at].start == words[first].start })
    and (first == 0 or words[first - 1].start != words[first].start)
    and (stop == words.size or words[stop].start != words[first].start)
}

spec fn have_shares(timed: [Word], words: [Word], first: Int, stop: Int) -> Bool {
  0 <= first < stop <= words.size and timed.size == words.size and every time: Duration {
    if is_time_to_share(words, first, stop, time) {
      every at in first..stop {
        is_delay_for(words[first..stop], at - first, time, timed[at].start - words[at].start)
      }
    }
  }
}

spec fn is_time_to_share(words: [Word], first: Int, stop: Int, time: Duration) -> Bool {
  0 <= first < stop <= words.size and {
    until = words[first].start + time
    (every at in first..stop { until <= words[at].end })
      and (stop == words.size or until <= words[stop].start)
      and (words.get(stop)?.start == until or any at in first..stop { until == words[at].end })
  }
}

spec fn is_delay_for(tied: [Word], at: Int, time: Duration, delay: Duration) -> Bool {
  0 <= at < tied.size
    and delay.micros() == time.micros() * parts_in(tied[..at]) / parts_in(tied) / 1_000 * 1_000
}

spec fn parts_in(words: [Word]) -> Int {
  claim result >= words.size
  claim result <= text_size(words)

  words.sum(word => unicode.grapheme_count(word.text) + 1)
}
