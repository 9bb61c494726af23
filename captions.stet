// Groups timed words into short on-screen captions.

pub module

import ./src/transcript

pub type Word = transcript.Word
pub type Limits = transcript.Limits
pub type Positive = transcript.Positive
pub type Interval = transcript.Interval
pub type Problem = transcript.Problem
