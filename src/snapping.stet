// Decides when a caption would come up, for each word that it could begin with. A caption that
// changes just before or after a cut seems to flash, so it changes on the cut.

import ./phrases { boundary_before }
import ./transcript { Interval, Problem, Word, is_transcript, longest_time }
import ./video { Video }

// The step of the usual caption formats. A caption that's shown for less would vanish from them.
pub const tick = 1ms

// Fails at the first word that can't come up during the video.
pub fn check_turns(words: [Word], video: Video) fails Problem {
  proved require is_transcript(words)

  end = video.end()
  for at, turn in turns_of(words, video) {
    if words[at].start < 0s { fail :before_video(at) }
    if turn >= end { fail :after_video(at) }
  }
}

// Returns each word's turn, with one word near each cut moved onto that cut. With a video, the cuts
// have to be on its frames, and then times that are a tick apart are a whole frame apart.
pub fn snapped_starts(
  words: [Word],
  cuts: [Duration],
  snap: Interval,
  video: Video? = none,
) -> List<Duration> {
  proved require is_transcript(words)
  claim are_cues(result, words, cuts, snap, video)

  turns = turns_of(words, video)
  var starts = copy turns
  for cut in cuts {
    invariant are_cues(starts, words, cuts, snap, video)

    if word_to_snap(words, turns, starts, cut, snap) is some(at) { starts[at] = cut }
  }

  starts
}

// A word's turn comes when it starts, but at least a tick after the turn of the word before it.
// With a video, it's the frame in which the word starts, but at least a frame after that turn.
pub fn turns_of(words: [Word], video: Video?) -> List<Duration> {
  proved require is_transcript(words)
  claim result.size == words.size and every at, turn in result { turn == turn_of(words, at, video) }
  claim every turn in result {
    turn.micros() <= longest_time.micros() + words.size * tick.micros()
  }

  claim are_in_step(result, result)

  var turns = List<Duration>()
  for word in words {
    due = step_at(word.start, video)
    turns.push(if turns.last() is some(last) { max(due, step_after(last, video)) } else { due })
  }

  turns
}

fn step_at(time: Duration, video: Video?) -> Duration {
  rate = video?.rate else return time
  rate.start_of(rate.frame_at(time))
}

fn step_after(time: Duration, video: Video?) -> Duration {
  rate = video?.rate else return time + tick
  rate.start_of(rate.frame_at(time) + 1)
}

// Picks the word in reach that would best begin a caption, and of equals, the nearest.
fn word_to_snap(
  words: [Word],
  turns: [Duration],
  starts: [Duration],
  cut: Duration,
  snap: Interval,
) -> Size? {
  require turns.size == words.size, starts.size == words.size
  claim if result is some(at) {
    at < words.size
      and is_cut_for(words[at], cut, snap)
      and has_room(turns, at, cut)
      and has_room(starts, at, cut)
  }

  // Only the words on either side of the cut can reach it without overtaking another.
  after = turns.partition_point(turn => turn < cut)

  var best: Size? = none, best_rank = (0, 0s)
  for at in max(after - 1, 0)..min(after + 1, words.size) {
    if not can_come_up_on(words[at], cut, snap) { continue }
    if not (has_room(turns, at, cut) and has_room(starts, at, cut)) { continue }

    rank = (Int(boundary_before(words, at)), -(words[at].start - cut).abs())
    if best is none or rank > best_rank { (best, best_rank) = (at, rank) }
  }

  best
}

// A caption can wait for a cut only while its first word is still being said.
fn can_come_up_on(word: Word, cut: Duration, snap: Interval) -> Bool {
  (word.start - cut).abs() <= snap and (cut <= word.start or cut < word.end)
}

// Whether times[at] could move to the cut and stay a tick from both of its neighbors.
fn has_room(times: [Duration], at: Size, cut: Duration) -> Bool {
  require at < times.size

  (at == 0 or times[at - 1] + tick <= cut) and (at + 1 == times.size or cut + tick <= times[at + 1])
}

pub spec fn turn_of(words: [Word], at: Int, video: Video?) -> Duration {
  require 0 <= at < words.size
  claim if video is none { result >= words[at].start }

  // A tie delays only the words that it crowds, since each turn is counted from some word's start.
  claim video is not none or any earlier in 0..=at {
    result.micros() <= words[earlier].start.micros() + (at - earlier) * 1_000
  }

  claim if video is none and every n in 1..=at { words[n - 1].start + 1ms <= words[n].start } {
    result == words[at].start
  }

  due = step_at(words[at].start, video)
  if at == 0 { due } else { max(due, step_after(turn_of(words, at - 1, video), video)) }
}

pub spec fn is_cut_for(word: Word, cut: Duration, snap: Duration) -> Bool {
  word.start - snap <= cut <= word.start + snap and (cut <= word.start or cut < word.end)
}

// Each cue is its word's turn or a cut close by, and stays between its neighbors' turns and cues.
pub spec fn are_cues(
  cues: [Duration],
  words: [Word],
  cuts: [Duration],
  snap: Duration,
  video: Video?,
) -> Bool {
  turns = range_list(0, words.size).map(at => turn_of(words, at, video))
  cues.size == words.size
    and are_in_step(cues, cues)
    and are_in_step(cues, turns)
    and are_in_step(turns, cues)
    and every at, cue in cues {
      cue.micros() <= 2 * longest_time.micros() + words.size * tick.micros()
        and (cue == turns[at] or (cuts.has(cue) and is_cut_for(words[at], cue, snap)))
    }
}

// Whether each time in `a` is a tick or more before all that come after its position in `b`.
pub spec fn are_in_step(a: [Duration], b: [Duration]) -> Bool {
  a.size == b.size and every later in 0..b.size {
    every earlier in 0..later { a[earlier].micros() + tick.micros() <= b[later].micros() }
  }
}
