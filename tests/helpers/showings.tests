// Puts captions in a form that an example can spell out.

import captions { Caption }

pub type Flag = too_fast | too_brief | too_wide | too_close | too_late

// Each caption's text, start, end and flags.
pub fn showings(captions: [Caption]) -> List<(Text, Duration, Duration, List<Flag>)> {
  captions.map(caption => (caption.text(), caption.start, caption.end, flags_of(caption)))
}

pub fn texts(captions: [Caption]) -> List<Text> { captions.map(caption => caption.text()) }

pub fn times_and_flags(captions: [Caption]) -> List<(Duration, Duration, List<Flag>)> {
  captions.map(caption => (caption.start, caption.end, flags_of(caption)))
}

pub fn flags_of(caption: Caption) -> List<Flag> {
  Flag.all.filter(flag => match flag {
    :too_fast => caption.is_too_fast
    :too_brief => caption.is_too_brief
    :too_wide => caption.is_too_wide
    :too_close => caption.is_too_close
    :too_late => caption.is_too_late
  })
}

pub fn word_counts(captions: [Caption]) -> List<Int> {
  captions.map(caption => caption.lines.sum(line => line.words.size))
}
