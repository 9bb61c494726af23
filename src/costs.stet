// The package's taste. Every preference is a cost on one scale, and the search finds the captions
// with the lowest total. No cost allows or forbids a break. The one rule that depends on these
// numbers is that a pause favors a caption break, and its claim and tests will say if tuning them
// breaks it.

import ./phrases { Boundary }
import ./timeline { Timing }
import ./transcript { Limits }

// What one choice costs. The range is far wider than any weight needs. Totals are kept in an i128,
// so that no number of them can overflow.
pub const most_cost = 1 << 60
pub type Cost = Int where 0 <= it <= most_cost

// Each change of caption makes the viewer look away from the picture.
const each_caption = 300

// Viewers start reading again when the picture changes under a caption.
const each_cut_crossed = 1_800

// What a caption costs for its time on screen, wherever its lines break.
pub fn caption_cost(timing: Timing, limits: Limits) -> Cost {
  proved require timing.is_valid()

  brief = percent_short(timing.duration(), limits.min_duration)
  var cost = each_caption + timing.cuts_crossed * each_cut_crossed + brief * brief

  // This is charged for each character. If it were for each caption, speech that's too fast anyway
  // would be crammed into as few as possible. Squaring shares a shortage of time among captions.
  if timing.is_too_fast() {
    rushed = percent_short(timing.duration(), timing.reading_time)
    cost += timing.characters * (30 + rushed * rushed / 60)
  }

  cost
}

fn percent_short(duration: Duration, wanted: Duration) -> Int {
  proved require duration > 0s
  claim 0 <= result <= 100

  if duration >= wanted { return 0 }
  Int(i128((wanted - duration).micros()) * 100 / i128(wanted.micros()))
}

// Squaring the unused width makes even lines cheaper than a long one and a short one.
pub fn line_cost(width: Size, limits: Limits) -> Cost {
  unused_percent = max(limits.line_width - width, 0) * 100 / limits.line_width
  unused_percent * unused_percent / 16
}

// What each of the three choices costs between two words.
pub data BreakCosts { no_break: Cost, line_break: Cost, caption_break: Cost }

// A line never runs on past a new speaker, so that row has no use for `no_break`.
//
// `:attached` is mostly for a title and its name. A mark that fits on its word's line can't be
// parted from it at any cost, so that row only prices the breaks among marks that don't all fit.
table usual_costs(boundary: Boundary) -> BreakCosts {
  :attached      => BreakCosts { no_break: 0, line_break: 3_000, caption_break: 6_000 }
  :after_lead_in => BreakCosts { no_break: 0, line_break: 900, caption_break: 2_200 }
  :mid_phrase    => BreakCosts { no_break: 0, line_break: 500, caption_break: 1_500 }
  :before_opener => BreakCosts { no_break: 0, line_break: 300, caption_break: 900 }
  :clause_end    => BreakCosts { no_break: 50, line_break: 100, caption_break: 300 }
  :sentence_end  => BreakCosts { no_break: 1_000, line_break: 700, caption_break: 0 }
  :new_speaker   => BreakCosts { no_break: 0, line_break: 1_200, caption_break: 0 }
}

// A pause of this length makes a break as good as the end of a sentence does.
const full_pause_ms = 600

// `pause` is the time between the two words. `wait` is the silence that a caption would sit through
// to have them both. It's the same, unless the first is a closing mark that follows a longer one.
pub fn break_costs(
  boundary: Boundary,
  pause: Duration,
  wait: Duration,
  limits: Limits,
) -> BreakCosts {
  paused = costs_after_pause(boundary, pause, limits)
  waiting = waiting_cost(wait)
  BreakCosts {
    ..paused,
    no_break: paused.no_break + waiting,
    line_break: paused.line_break + waiting,
  }
}

fn costs_after_pause(boundary: Boundary, pause: Duration, limits: Limits) -> BreakCosts {
  usual = usual_costs(boundary)
  if pause <= 0s { return usual }

  // After a speaker or a sentence, a caption break is free already. A cheaper line break would only
  // take its place.
  match boundary {
    :new_speaker => usual
    // A very wide space fills out a line, which is no reason to run on past a pause.
    :sentence_end => BreakCosts {
      ..usual,
      no_break: max(usual.no_break, most_to_split_line(limits) + 1),
    }
    else => BreakCosts {
      ..usual,
      line_break: discounted(usual.line_break, pause),
      caption_break: discounted(usual.caption_break, pause),
    }
  }
}

fn discounted(cost: Cost, pause: Duration) -> Cost {
  cost * max(full_pause_ms - pause.ms(), 0) / full_pause_ms
}

// A caption that stays up through a long silence shows words well before they're said.
fn waiting_cost(wait: Duration) -> Cost { max(wait.ms() - full_pause_ms, 0) * 2 }

// What it costs to make two captions of one line, at worst, which is when it's only a space.
fn most_to_split_line(limits: Limits) -> Int {
  each_caption + 2 * line_cost(0, limits) - line_cost(limits.space_width, limits)
}

// At any boundary, a longer pause never makes a caption break dearer next to the other two choices.
pub proof fn pauses_favor_breaks(
  shorter: Duration,
  longer: Duration,
  earlier_wait: Duration,
  boundary: Boundary,
  limits: Limits,
) {
  require shorter <= longer

  spec short = break_costs(boundary, shorter, max(earlier_wait, shorter), limits)
  spec long = break_costs(boundary, longer, max(earlier_wait, longer), limits)
  claim long.caption_break - long.line_break <= short.caption_break - short.line_break
  claim long.caption_break - long.no_break <= short.caption_break - short.no_break
}
