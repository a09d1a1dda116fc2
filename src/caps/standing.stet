// The caps that the campaigns have now. In a list of caps, one that's stuck has 0.
import ../money { Amount }
import ../statement { Line }
import ./terms { can_still_spend, still_to_spend }

pub fn standing_cap(line: Line) -> Amount { line.state?.cap else 0 }

pub fn standing_caps(lines: [Line]) -> List<Amount> {
  claim result.size == lines.size
  claim every at, line in lines {
    result[at] == if line.is_stuck { 0 } else { line.state?.cap else 0 }
  }

  claim result.sum() == lines.sum(line => if line.is_stuck { 0 } else { line.state?.cap else 0 })

  without_stuck(lines, lines.map(standing_cap))
}

pub fn unspent_cap(line: Line) -> Amount {
  claim result == can_still_spend(line)

  max(standing_cap(line) - line.spending.today, 0)
}

pub fn unspent_caps(lines: [Line]) -> Amount {
  claim result == still_to_spend(lines)

  lines.sum(line => if line.is_stuck { 0 } else { unspent_cap(line) })
}

// Its cap has to be cut, whatever the others' are, and can be.
pub fn is_above_ceiling(line: Line) -> Bool {
  not line.is_stuck and line.ceiling is some(ceiling) and standing_cap(line) > ceiling
}

pub fn without_stuck(lines: [Line], caps: [Amount]) -> List<Amount> {
  claim if caps.size == lines.size { result.sum() <= caps.sum() }

  List.filled_by(lines.size, at => if lines[at].is_stuck { 0 } else { caps[at] })
}
