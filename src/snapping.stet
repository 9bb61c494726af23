// Decides when a caption would come up, for each word that it could begin with. A caption that
// changes just before or after a cut seems to flash, so it changes on the cut.

import ./phrases { boundary_before }
import ./transcript { Interval, Problem, Word, is_transcript, longest_time }
import ./video { Frame, Rate, Video }

// The step of the usual caption formats. A caption that's shown for less would vanish from them.
pub const tick = 1ms

// Fails at the first word that can't come up during the video.
pub fn check_turns(words: [Word], video: Video) fails Problem {
  proved require is_transcript(words)
  claim succeeds == fits_video(words, video)

  frame_count = video.frame_count()
  for at, turn in all_turn_frames(words, video.rate) {
    if words[at].start < 0s { fail :before_video(at) }
    if turn >= frame_count { fail :after_video(at) }
  }
}

// Returns each word's cue. That's its turn, except that one word near each cut moves onto that cut.
// With a video, the cuts have to be on its frames, and then times that are a tick apart are a whole
// frame apart.
pub fn all_cues(
  words: [Word],
  cuts: [Duration],
  snap: Interval,
  video: Video? = none,
) -> List<Duration> {
  proved require is_transcript(words) and fits_video(words, video)
  claim are_cues(result, words, cuts, snap, video)

  turns = all_turns(words, video)
  var cues = copy turns
  for cut in cuts {
    invariant are_cues(cues, words, cuts, snap, video)

    if word_to_snap(words, turns, cues, cut, snap) is some(at) { cues[at] = cut }
  }

  cues
}

// Returns each word's turn, which is when its caption would come up if there were no cuts.
pub fn all_turns(words: [Word], video: Video?) -> List<Duration> {
  proved require is_transcript(words) and fits_video(words, video)
  claim result.size == words.size and every at, turn in result { turn == turn_at(words, at, video) }
  claim every turn in result {
    turn.micros() <= 2 * longest_time.micros() + words.size * tick.micros()
  }

  claim are_in_step(result, result)
  claim if video is some(the_video) {
    every turn in result { the_video.has_frame_at(turn) }
  }

  rate = video?.rate else return all_turns_without_video(words)
  all_turn_frames(words, rate).map(frame => rate.start_of(frame))
}

// A word's turn comes when it starts, but at least a tick after the turn of the word before it.
fn all_turns_without_video(words: [Word]) -> List<Duration> {
  proved require is_transcript(words)
  claim result.size == words.size
    and every at, turn in result { turn == turn_without_video(words, at) }
  claim every turn in result {
    turn.micros() <= longest_time.micros() + words.size * tick.micros()
  }

  claim are_in_step(result, result)

  var turns = List<Duration>()
  for word in words {
    turns.push(if turns.last() is some(last) { max(word.start, last + tick) } else { word.start })
  }

  turns
}

// With a video, a word's turn is the frame in which it starts, but at least a frame after the turn
// of the word before it.
fn all_turn_frames(words: [Word], rate: Rate) -> List<Frame> {
  claim result.size == words.size
  claim every at, turn in result { turn == turn_frame(words, at, rate) }
  claim every later in 0..result.size {
    every earlier in 0..later { result[earlier] < result[later] }
  }

  var turns = List<Frame>()
  for word in words {
    invariant every turn in turns { turn <= (1 << 49) + turns.size }

    frame = rate.frame_at(word.start)
    turns.push(if turns.last() is some(last) { max(frame, last + 1) } else { frame })
  }

  turns
}

// Picks the word in reach that would best begin a caption, and of equals, the nearest.
fn word_to_snap(
  words: [Word],
  turns: [Duration],
  cues: [Duration],
  cut: Duration,
  snap: Interval,
) -> Size? {
  require turns.size == words.size, cues.size == words.size
  claim if result is some(at) {
    at < words.size
      and is_cut_for(words[at], cut, snap)
      and has_room(turns, at, cut)
      and has_room(cues, at, cut)
  }

  // Only the words on either side of the cut can reach it without overtaking another.
  after = turns.partition_point(turn => turn < cut)

  var best: Size? = none, best_rank = (0, 0s)
  for at in max(after - 1, 0)..min(after + 1, words.size) {
    if not can_come_up_on(words[at], cut, snap) { continue }
    if not (has_room(turns, at, cut) and has_room(cues, at, cut)) { continue }

    rank = (Int(boundary_before(words, at)), -(words[at].start - cut).abs())
    if best is none or rank > best_rank { (best, best_rank) = (at, rank) }
  }

  best
}

// A caption can wait for a cut only while its first word is still being said.
fn can_come_up_on(word: Word, cut: Duration, snap: Interval) -> Bool {
  (word.start - cut).abs() <= snap and (cut <= word.start or cut < word.end)
}

// Whether times[at] could move to the cut and stay a tick from both of its neighbors.
fn has_room(times: [Duration], at: Size, cut: Duration) -> Bool {
  require at < times.size

  (at == 0 or times[at - 1] + tick <= cut) and (at + 1 == times.size or cut + tick <= times[at + 1])
}

// The claims define one word's turn with the next three functions. The code's `all_` functions are
// proved to agree with them.

pub spec fn turn_without_video(words: [Word], at: Int) -> Duration {
  require 0 <= at < words.size
  claim result >= words[at].start

  // A tie delays only the words that it crowds, since each turn is counted from some word's start.
  claim any earlier in 0..=at {
    result.micros() <= words[earlier].start.micros() + (at - earlier) * 1_000
  }

  claim if every n in 1..=at { words[n - 1].start + 1ms <= words[n].start } {
    result == words[at].start
  }

  if at == 0 {
    words[0].start
  } else {
    max(words[at].start, turn_without_video(words, at - 1) + 1ms)
  }
}

pub spec fn turn_frame(words: [Word], at: Int, rate: Rate) -> Int {
  require 0 <= at < words.size
  claim result >= rate.frame_of(words[at].start)

  frame = rate.frame_of(words[at].start)
  if at == 0 { frame } else { max(frame, turn_frame(words, at - 1, rate) + 1) }
}

// A word's turn, with a video or without.
pub spec fn turn_at(words: [Word], at: Int, video: Video?) -> Duration {
  opaque

  require 0 <= at < words.size
  claim if video is none { result == turn_without_video(words, at) }

  rate = video?.rate else return turn_without_video(words, at)
  rate.time_of(turn_frame(words, at, rate))
}

// Whether no word starts before the video, and each has its turn before the video's end.
pub spec fn fits_video(words: [Word], video: Video?) -> Bool {
  if video is some(the_video) {
    every at in 0..words.size {
      words[at].start >= 0s
        and turn_frame(words, at, the_video.rate) < the_video.rate.frame_near(the_video.length)
    }
  }
}

pub spec fn is_cut_for(word: Word, cut: Duration, snap: Duration) -> Bool {
  word.start - snap <= cut <= word.start + snap and (cut <= word.start or cut < word.end)
}

// A word starts before the frame of its turn is over, so it's never shown only before it's said.
pub proof fn starts_by_its_turn(words: [Word], at: Int, video: Video?, time: Duration) {
  require 0 <= at < words.size, turn_at(words, at, video) < time
  require if video is some(the_video) { the_video.rate.is_frame_start(time) }
  claim words[at].start < time
}

// Each cue is its word's turn or a cut close by, and stays between its neighbors' turns and cues.
pub spec fn are_cues(
  cues: [Duration],
  words: [Word],
  cuts: [Duration],
  snap: Duration,
  video: Video?,
) -> Bool {
  turns = range_list(0, words.size).map(at => turn_at(words, at, video))
  cues.size == words.size
    and are_in_step(cues, cues)
    and are_in_step(cues, turns)
    and are_in_step(turns, cues)
    and are_in_step(turns, turns)
    and every at, cue in cues {
      max(cue, turns[at]).micros() <= 2 * longest_time.micros() + words.size * tick.micros()
        and (cue == turns[at] or (cuts.has(cue) and is_cut_for(words[at], cue, snap)))
    }
}

// Whether each time in `a` is a tick or more before all that come after its position in `b`.
pub spec fn are_in_step(a: [Duration], b: [Duration]) -> Bool {
  a.size == b.size and every later in 0..b.size {
    every earlier in 0..later { a[earlier].micros() + tick.micros() <= b[later].micros() }
  }
}
