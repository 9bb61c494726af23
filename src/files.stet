// Writes captions as the text of a caption file.

part of captions

// Why a list of captions can't be written. Each case holds the caption's index.
pub type Unwritable = negative_time(Size) | has_line_break(Size)

Unwritable is Shown {
  fn text(self) -> Text {
    match self {
      :negative_time(at) => "the caption at index {at} is timed before zero"
      :has_line_break(at) => "the caption at index {at} has a line break within a line"
    }
  }
}

// Writes an SRT file, with `space` between words. SRT has no escapes, so a player may misread text
// such as "<b>" or "-->".
pub fn to_srt(captions: [Caption], space: Str = " ") -> Text fails Unwritable {
  claim never panics
  claim terminates
  claim succeeds == every caption in captions { is_writable(caption, space) }

  var file = ""
  for at, caption in captions {
    lines = lines_to_write(caption, at, space)
    file.add("{at + 1}\n{timestamp(caption.start, ",")} --> {timestamp(caption.end, ",")}\n")
    for line in lines { file.add("{line}\n") }
    file.add("\n")
  }

  file
}

// Writes a WebVTT file, with `space` between words.
pub fn to_webvtt(captions: [Caption], space: Str = " ") -> Text fails Unwritable {
  claim never panics
  claim terminates
  claim succeeds == every caption in captions { is_writable(caption, space) }

  var file = "WEBVTT\n\n"
  for at, caption in captions {
    lines = lines_to_write(caption, at, space)
    file.add("{timestamp(caption.start, ".")} --> {timestamp(caption.end, ".")}\n")
    for line in lines { file.add("{escape(line)}\n") }
    file.add("\n")
  }

  file
}

// The ampersands go first, so that those of the other escapes are left alone.
fn escape(text: Str) -> Text {
  // No text can be taken for a tag, or for the arrow that begins another caption.
  claim not result.bytes.has('<') and not result.bytes.has('>')

  text.replace("&", "&amp;").replace("<", "&lt;").replace(">", "&gt;")
}

// The text of each of the caption's lines. A refusal names the caption by `at`.
fn lines_to_write(caption: Caption, at: Size, space: Str) -> List<Text> fails Unwritable {
  claim succeeds == is_writable(caption, space)
  claim if succeeds {
    result.size == caption.lines.size and every text in result { not text.is_empty() }
  }

  if caption.start < 0s or caption.end < 0s { fail :negative_time(at) }

  var lines = List<Text>()
  for line in caption.lines {
    text = line.text(space)
    if text.chars.any(transcript.ends_line) { fail :has_line_break(at) }

    // A blank line would end the caption early.
    lines.push(if unicode.trim(text).is_empty() { "\u{a0}" } else { text })
  }

  lines
}

fn timestamp(time: Duration, decimal_mark: Str) -> Text {
  seconds = time.seconds()
  clock = [seconds / 3_600, seconds / 60 % 60, seconds % 60].map(number => number.zero_pad(2))
  "{clock.join(":")}{decimal_mark}{(time.ms() % 1_000).zero_pad(3)}"
}

pub spec fn is_writable(caption: Caption, space: Str) -> Bool {
  caption.start >= 0s
    and caption.end >= 0s
    and every line in caption.lines { not line.text(space).chars.any(transcript.ends_line) }
}
