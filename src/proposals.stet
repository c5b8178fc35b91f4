// Lines that someone would like to set, and what each of them would cross.
import ./lines { Line, lines_cross }
import ./seabed { Laid }

pub data Proposal { name: Text, line: Line }

// Returns the strings that a proposal would cross. It's clear if there are none.
pub fn strings_crossed(proposal: Proposal, water: [Laid]) -> List<Size> {
  claim every string: Size {
    result.has(string)
      == (string < water.size and lines_cross(proposal.line, water[string].string.line))
  }

  var crossed = List<Size>()
  for string, laid in water {
    if proposal.line.crosses(laid.string.line) { crossed.push(string) }
  }

  crossed
}

// Returns the names of the other proposals that one crosses. Two lines can each be clear, and still
// not be clear together.
pub fn rivals(proposals: [Proposal], position: Size) -> List<Text> {
  var names = List<Text>()
  for other, rival in proposals {
    if other != position and proposals[position].line.crosses(rival.line) { names.push(rival.name) }
  }

  names
}
