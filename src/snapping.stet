// A caption that changes just before or after a cut seems to flash, so it changes on the cut.

import ./phrases { Boundary, boundary_between }
import ./transcript { Interval, Word }

// Returns when each word starts, with one word near each cut moved onto that cut.
pub fn snapped_starts(words: [Word], cuts: [Duration], snap: Interval) -> List<Duration> {
  claim result.size == words.size
  claim every at, word in words { is_near(result[at], word.start, snap) }

  var starts = words.map(word => word.start)
  for cut in cuts {
    if word_to_snap(words, cut, snap) is some(at) { starts[at] = cut }
  }

  starts
}

// Picks the word in reach that would best begin a caption, and of equals, the nearest.
fn word_to_snap(words: [Word], cut: Duration, snap: Interval) -> Size? {
  claim if result is some(at) { at < words.size and is_near(cut, words[at].start, snap) }

  var best: Size? = none, best_rank = (0, 0s)
  for at in words.partition_point(word => word.start < cut - snap)..words.size {
    distance = (words[at].start - cut).abs()
    if distance > snap { break }

    // Its caption would come up only after it had been said.
    if words[at].start < cut and words[at].end <= cut { continue }

    boundary = if at == 0 {
      Boundary.new_speaker
    } else {
      boundary_between(words[at - 1], words[at])
    }

    rank = (Int(boundary), -distance)
    if best is none or rank > best_rank { (best, best_rank) = (at, rank) }

    // A later word could only reach the cut by overtaking this one.
    if words[at].start >= cut { break }
  }

  best
}

pub spec fn is_near(a: Duration, b: Duration, snap: Duration) -> Bool {
  -snap.micros() <= a.micros() - b.micros() <= snap.micros()
}
