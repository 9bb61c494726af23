// Decides when a caption would come up, for each word that it could begin with. A caption that
// changes just before or after a cut seems to flash, so it changes on the cut.

import ./phrases { Boundary, boundary_between }
import ./transcript { Interval, Word }

// The step of the usual caption formats. A caption that's shown for less would vanish from them.
pub const tick = 1ms

// Returns each word's turn, with one word near each cut moved onto that cut.
pub fn snapped_starts(words: [Word], cuts: [Duration], snap: Interval) -> List<Duration> {
  turns = turns_of(words)
  var starts = copy turns
  for cut in cuts {
    if word_to_snap(words, turns, starts, cut, snap) is some(at) { starts[at] = cut }
  }

  starts
}

// A word's turn comes when it starts, but at least a tick after the turn of the word before it.
fn turns_of(words: [Word]) -> List<Duration> {
  var turns = List<Duration>()
  for word in words {
    turns.push(if turns.last() is some(last) { max(word.start, last + tick) } else { word.start })
  }

  turns
}

// Picks the word in reach that would best begin a caption, and of equals, the nearest.
fn word_to_snap(
  words: [Word],
  turns: [Duration],
  starts: [Duration],
  cut: Duration,
  snap: Interval,
) -> Size? {
  // Only the words on either side of the cut can reach it without overtaking another.
  after = turns.partition_point(turn => turn < cut)

  var best: Size? = none, best_rank = (0, 0s)
  for at in max(after - 1, 0)..min(after + 1, words.size) {
    if not can_come_up_on(words[at], cut, snap) { continue }
    if not (has_room(turns, at, cut) and has_room(starts, at, cut)) { continue }

    boundary = if at == 0 {
      Boundary.new_speaker
    } else {
      boundary_between(words[at - 1], words[at])
    }

    rank = (Int(boundary), -(words[at].start - cut).abs())
    if best is none or rank > best_rank { (best, best_rank) = (at, rank) }
  }

  best
}

// A caption can wait for a cut only while its first word is still being said.
fn can_come_up_on(word: Word, cut: Duration, snap: Interval) -> Bool {
  (word.start - cut).abs() <= snap and (cut <= word.start or cut < word.end)
}

// Whether times[at] could move to the cut and stay a tick from both of its neighbors.
fn has_room(times: [Duration], at: Size, cut: Duration) -> Bool {
  (at == 0 or times[at - 1] + tick <= cut) and (at + 1 == times.size or cut + tick <= times[at + 1])
}
