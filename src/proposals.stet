// Lines that someone would like to set, and what each of them would cross.
import ./lines { Line, lines_cross }
import ./seabed { Laid }

pub data Proposal { name: Text, line: Line }

pub spec fn is_clear(proposal: Proposal, water: [Laid]) -> Bool {
  every laid in water { not lines_cross(proposal.line, laid.string.line) }
}

// Returns the strings that a proposal would cross. It's clear if there are none.
pub fn strings_crossed(proposal: Proposal, water: [Laid]) -> List<Size> {
  claim every string: Size {
    result.has(string)
      == (string < water.size and lines_cross(proposal.line, water[string].string.line))
  }

  claim result.all_distinct(string => string)
  claim result.is_empty() == is_clear(proposal, water)

  var crossed = List<Size>()
  for string, laid in water {
    if proposal.line.crosses(laid.string.line) { crossed.push(string) }
  }

  crossed
}

// Returns the other proposals that one crosses. Two lines can each be clear, and still not be clear
// together.
pub fn rivals(proposals: [Proposal], position: Size) -> List<Size> {
  proved require position < proposals.size
  claim every other: Size {
    result.has(other)
      == (other < proposals.size
        and other != position
        and lines_cross(proposals[position].line, proposals[other].line))
  }

  claim result.all_distinct(other => other)

  var met = List<Size>()
  for other, rival in proposals {
    if other != position and proposals[position].line.crosses(rival.line) { met.push(other) }
  }

  met
}

// The harm: of two members who plan to set across each other, only one is told.
pub proof fn both_rivals_are_told(proposals: [Proposal], one: Size, other: Size) {
  require one < proposals.size, other < proposals.size
  claim rivals(proposals, one).has(other) == rivals(proposals, other).has(one)

  lines.crossing_is_mutual(proposals[one].line, proposals[other].line)
}
