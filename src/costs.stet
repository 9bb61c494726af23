// The package's taste. Every preference is a cost on one scale, on which 1,000 is about as bad as
// breaking in the middle of a phrase, and the search finds the captions with the lowest total.

import ./transcript { Limits }

// Each change of caption makes the viewer look away from the picture.
pub const each_caption = 300

// Squaring the unused width makes even lines cheaper than a long one and a short one.
pub fn line_cost(width: Size, limits: Limits) -> Int {
  unused_percent = max(limits.line_width - width, 0) * 100 / limits.line_width
  unused_percent * unused_percent / 10
}
