// Tells the search where it may break, and what it pays there. The first is the rule in marks.stet,
// and the second is the taste in costs.stet.

import ./costs { BreakCosts, break_costs }
import ./marks { allowed_breaks, can_end_line, tears_marks }
import ./phrases { boundary_before, is_trailing }
import ./transcript { Limits, Word, is_transcript }

// The place between a word and the next.
pub data Junction { can_break: Bool, costs: BreakCosts }

const after_last_word = Junction {
  can_break: true,
  costs: BreakCosts { no_break: 0, line_break: 0, caption_break: 0 },
}

// Item n is the junction after word n.
pub fn junctions_after(words: [Word], limits: Limits) -> List<Junction> {
  proved require is_transcript(words)
  claim protect_marks(result, words, limits)
  claim every at in 0..words.size {
    can_end_line(result.map(junction => junction.can_break), words, at, limits)
  }

  var junctions = List<Junction>(), wait = 0s
  allowed = allowed_breaks(words, limits)
  for at, can_break in allowed {
    invariant junctions.map(junction => junction.can_break) == allowed[..at]

    next = words.get(at + 1) else {
      junctions.push(after_last_word)
      break
    }

    pause = next.start - words[at].end
    wait = max(wait, pause)
    boundary = boundary_before(words, at + 1)
    junctions.push(Junction { can_break, costs: break_costs(boundary, pause, wait, limits) })

    // A caption can't end in the silence before a closing mark, so that still counts after the
    // mark.
    if can_break or not is_trailing(words, at + 1) { wait = 0s }
  }

  junctions
}

// Whether no junction allows a break that would part a word and its marks for no reason.
pub spec fn protect_marks(junctions: [Junction], words: [Word], limits: Limits) -> Bool {
  junctions.size == words.size and every at, junction in junctions {
    not (junction.can_break and tears_marks(words, at + 1, limits))
  }
}
