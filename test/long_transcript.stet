// Captions a day of made-up talk, and then transcripts whose times or limits are far from usual.
// Those that have a video are also written as files.
//
// These inputs are too large for the tests in tests/. This is a program, which
// `stet test --scripts` builds and runs because it's in test/.

import captions { Limits, Rate, Video, Word }
import random
import ../tests/helpers/sentence_times { timed_by_sentence }

const spellings: List<Text> = [
  "the", "and", "harbor", "we", "saw", "well,", "nothing", "of", "it.", "Boats",
]

fn talk(word_count: Size) -> List<Word> {
  var rng = random.new(1), words = List<Word>(), start = 0s, speaker = 0
  for _ in 0..word_count {
    if rng.below(30) == 0 { speaker += 1 }
    if rng.below(12) == 0 { start += 1ms * rng.below(1500) }

    end = start + 1ms * (100 + rng.below(400))
    words.push(Word(spellings[rng.below(spellings.size)], start, end, "speaker {speaker % 3}"))
    start = end
  }

  words
}

fn run(name: Str, words: [Word], cuts: [Duration], limits: Limits, video: Video? = none) {
  began = Clock.monotonic()
  result = captions.break_words(words, cuts, limits, video)
  files: List<Text> = if video is none {
    []
  } else {
    [captions.to_srt(result), captions.to_webvtt(result)]
  }

  took = Clock.monotonic() - began

  if result.flat_map(caption => caption.lines.flat_map(line => line.words)) != words {
    panic("{name}: the words changed")
  }

  for at in 1..result.size {
    if result[at - 1].end > result[at].start { panic("{name}: caption {at} overlaps") }
  }

  for at, caption in result {
    is_shared = caption.lines.any(line => line.speaker != caption.lines[0].speaker)
    if caption.text().starts_with("- ") != (limits.has_dashes and is_shared) {
      panic("{name}: caption {at} has the wrong dashes")
    }
  }

  if files.any(file => file.count(" --> ") != result.size) { panic("{name}: a caption is missing") }

  flagged = result.count(caption => caption.is_too_fast)
  Console.print("{name}: {words.size} words, {result.size} captions, {flagged} too fast, {took}")
}

// Wrapping is left to the player, so only the sentences end the captions.
fn run_wide_lines() {
  storm = "When the storm reached the island, the lamp had been dark for a week."
  var words = List<Word>()
  for text in "{storm} ".repeat(360).words() {
    words.push(Word(text, 400ms * words.size, 400ms * (words.size + 1)))
  }

  began = Clock.monotonic()
  result = captions.break_words(words, [], Limits { line_width: 1_000_000, max_span: 1h })
  took = Clock.monotonic() - began

  if result.size != 360 or result.any(caption => caption.text() != storm) {
    panic("wide lines: the captions aren't the sentences")
  }

  // This is far more than it needs, to allow for a slow machine.
  if took > 20s { panic("wide lines: half an hour of talk took {took}") }
  Console.print("wide lines: {words.size} words, {took}")
}

fn main() {
  run_wide_lines()

  day = talk(240_000)
  cuts = List.filled_by(20_000, n => 4321ms * n)
  run("a day", day, cuts, Limits {})
  run("a day by the sentence", timed_by_sentence(day), cuts, Limits {})
  run("a day as one sentence", day.map(word => Word(word.text, 0s, 24h)), cuts, Limits {})
  run("no limits on lines", day[..50_000], cuts, Limits { max_lines: 1 << 56, line_width: 1 << 56 })
  run("all at once", day[..50_000].map(word => Word(word.text, 0s, 0s)), cuts, Limits {})

  unlimited = Limits { max_lines: 1 << 56, line_width: 1 << 56, max_span: 24h * 365_000 }
  run("no limits at all", day[..2_000], cuts, unlimited)

  ntsc = Video { rate: Rate { frames: 30_000, seconds: 1_001 }, length: 25h }
  run("a day of video", day, cuts, Limits {}, ntsc)

  dashes = Limits { has_dashes: true }
  run("a day of video with dashes", day, cuts, dashes, ntsc)

  var quarrel = copy day
  for at in 0..quarrel.size { quarrel[at].speaker = "speaker {at / 3 % 2}" }
  run("a day's quarrel with dashes", quarrel, cuts, dashes, ntsc)
  run("no limits on lines, with dashes", day[..50_000], cuts, Limits {
    ..dashes,
    max_lines: 1 << 56,
    line_width: 1 << 56,
    dash_width: 1 << 55,
  })

  // Every number here is as large as it may be, and the rate is just under 240.
  extreme = Video {
    rate: Rate { frames: 1 << 56, seconds: (1 << 56) / 240 + 1 },
    length: 24h * 365_000,
    gap: 1 << 56,
    hold: 24h * 365_000,
  }

  run("the largest video", day, cuts, Limits {}, extreme)
}
