// Decides when a run of words would be on screen as one caption, and whether it can be read there.

import unicode
import ./snapping { snapped_starts }
import ./transcript { Limits, Word }

// The step of the usual caption formats. A caption that's shown for less would vanish from them.
const tick = 1ms

pub type Timeline {
  // For each word, when a caption that begins with it comes up. Each is later than the one before,
  // even if words start together, so captions can't overlap wherever the breaks fall.
  cues: List<Duration>,
  cuts: List<Duration>,  // These are in order, with no repeats.
  word_ends: List<Duration>,
  word_characters: List<Size>,
  limits: Limits,
}

// The reading time is rounded up, so a caption is over the reading speed exactly when it's shown
// for less.
pub data Timing {
  start: Duration,
  end: Duration,
  characters: Int,
  reading_time: Duration,
  cuts_crossed: Int,
}

pub fn Timing.duration(self) -> Duration { @end - @start }
pub fn Timing.is_too_fast(self) -> Bool { @duration() < @reading_time }

pub fn Timeline.new(words: [Word], cuts: [Duration], limits: Limits) -> Timeline {
  var sorted_cuts = cuts.sorted()
  sorted_cuts.dedup()

  var cues = List<Duration>()
  for start in snapped_starts(words, sorted_cuts, limits.snap) {
    cues.push(if cues.last() is some(previous) { max(start, previous + tick) } else { start })
  }

  Timeline {
    cues,
    cuts: sorted_cuts,
    word_ends: words.map(word => word.end),
    word_characters: words.map(word => Size(unicode.grapheme_count(word.text))),
    limits,
  }
}

// Times a caption of the words from `first` up to `stop`. It doesn't depend on the other breaks.
pub fn Timeline.timing(self, first: Size, stop: Size) -> Timing {
  require first < stop <= @cues.size

  start = @cues[first]
  var speech_end = @word_ends[first]
  for word_end in @word_ends[first..stop] { speech_end = max(speech_end, word_end) }

  characters = @characters(first, stop)
  reading_time = 1us * (characters * 1_000_000).ceil_div(@limits.characters_per_second)
  read_by = start + max(reading_time, max(@limits.min_duration, tick))

  // A cut ends the lingering, but not the speech or the time that it takes to read.
  var end = max(read_by, speech_end + @limits.linger)
  if @cuts.get(@cuts_before(max(read_by, speech_end))) is some(cut) { end = min(end, cut) }
  if @cues.get(stop) is some(next) { end = min(end, next) }

  cuts_crossed = @cuts_before(end) - @cuts.partition_point(cut => cut <= start)
  Timing { start, end, characters, reading_time, cuts_crossed }
}

fn Timeline.cuts_before(self, time: Duration) -> Size { @cuts.partition_point(cut => cut < time) }

fn Timeline.characters(self, first: Size, stop: Size) -> Int {
  spaces = if @limits.space_width > 0 { stop - first - 1 } else { 0 }
  @word_characters[first..stop].sum() + spaces
}
